// A named column of figures, and what the editor has declared them to be.
import ./amounts { Places }
import ./calendars { Calendar }
import ./cells { Cell }
import ./schedules { Schedule, is_closed_throughout, span_for }
import ./spans { Span }
import ./timelines { Timeline }

pub type Kind = total | average | snapshot

pub data Declaration { name: Text, kind: Kind, schedule: Schedule = :every_day }

pub data Series {
  name: Text,
  kind: Kind,
  file: Text,
  calendar: Calendar,
  places: Places,
  timeline: Timeline,
  schedule: Schedule = :every_day,
  left_out: Int = 0,  // The file has this many more figures, whose periods have no working day.
}

// A series is only ever recast as the kind that it was declared to be, and only over the
// period's working days.
pub spec fn is_cell_for(cell: Cell, series: Series, period: Span) -> Bool {
  figures = series.timeline.figures
  span = span_for(series.schedule, period) else return cell == :missing(0)
  match series.kind {
    :total => cells.is_total(cell, figures, span)
    :average => cells.is_average(cell, figures, span)
    :snapshot => cells.is_snapshot(cell, figures, span)
  }
}

pub spec fn has_value_for(series: Series, period: Span) -> Bool {
  span = span_for(series.schedule, period) else return false
  match series.kind {
    :total | :average => cells.is_covered(series.timeline.figures, span)
    :snapshot => cells.has_reading_on_each_side(series.timeline.figures, span.end)
  }
}

pub fn Series.cell(self, period: Span) -> Cell {
  claim is_cell_for(result, self, period)
  claim (result is not :missing(_)) == has_value_for(self, period)

  // A snapshot is never summed, so no cell is above all of its readings, or below them all.
  claim if @kind is :snapshot and result.value() is some(value) {
    (any figure in @timeline.figures { figure.value <= value })
      and (any figure in @timeline.figures { figure.value >= value })
  }

  span = @schedule.span_of(period) else return :missing(0)
  match @kind {
    :total => cells.total(@timeline, span)
    :average => cells.average(@timeline, span)
    :snapshot => cells.snapshot(@timeline, span)
  }
}

// A row of closed days gets no value, of any kind.
pub proof fn closed_days_get_nothing(series: Series, period: Span) {
  require is_closed_throughout(series.schedule, period.start, period.end)
  claim series.cell(period) is :missing(_)

  // Closed days take no room, so the row has no span.
  schedules.closed_days_take_no_room(series.schedule, period.start, period.end)
}

// Adding closed days to the ends of a row changes neither its value, its status nor its sources.
pub proof fn closed_days_change_nothing(series: Series, period: Span, wider: Span) {
  require wider.start <= period.start, period.end <= wider.end
  require is_closed_throughout(series.schedule, wider.start, period.start)
  require is_closed_throughout(series.schedule, period.end, wider.end)
  claim series.cell(wider) == series.cell(period)

  // The start doesn't move.
  schedules.closed_days_take_no_room(series.schedule, wider.start, period.start)

  // Nor does the end, so both rows have the same span.
  schedules.closed_days_take_no_room(series.schedule, period.end, wider.end)
}
