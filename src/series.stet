// A named column of figures, and what the editor has declared them to be.
import ./amounts { Places }
import ./calendars { Calendar }
import ./cells { Cell }
import ./spans { Span }
import ./timelines { Timeline }

pub type Kind = total | average | snapshot

pub data Series {
  name: Text,
  kind: Kind,
  file: Text,
  calendar: Calendar,
  places: Places,
  timeline: Timeline,
}

// A series is only ever recast as the kind that it was declared to be.
pub spec fn is_cell_for(cell: Cell, series: Series, period: Span) -> Bool {
  figures = series.timeline.figures
  match series.kind {
    :total => cells.is_total(cell, figures, period)
    :average => cells.is_average(cell, figures, period)
    :snapshot => cells.is_snapshot(cell, figures, period)
  }
}

pub spec fn has_value_for(series: Series, period: Span) -> Bool {
  match series.kind {
    :total | :average => cells.is_covered(series.timeline.figures, period)
    :snapshot => cells.has_reading_on_each_side(series.timeline.figures, period.end)
  }
}

pub fn Series.cell(self, period: Span) -> Cell {
  claim is_cell_for(result, self, period)
  claim (result is not :missing(_)) == has_value_for(self, period)

  // A snapshot is never summed, so no cell is above all of its readings, or below them all.
  claim if @kind is :snapshot and result.value() is some(value) {
    (any figure in @timeline.figures { figure.value <= value })
      and (any figure in @timeline.figures { figure.value >= value })
  }

  match @kind {
    :total => cells.total(@timeline, period)
    :average => cells.average(@timeline, period)
    :snapshot => cells.snapshot(@timeline, period)
  }
}
