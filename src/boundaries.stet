// Finds the dates at which every series can be cut without splitting any of its periods.
import ./cells { Cell }
import ./positions { Position }
import ./schedules { position_of, runs_on }
import ./series { Series, is_cell_for }
import ./spans { Boundary, Span, end_of_time, is_rising }

// A total's or an average's boundaries are where its periods start or end. A snapshot's are its
// readings, and the start of its first period. Dates with only closed days between them have one
// position, so they're all boundaries if one is.
pub spec fn is_boundary_of(series: Series, boundary: Boundary) -> Bool {
  position = position_of(series.schedule, boundary)
  any at, figure in series.timeline.figures {
    figure.span.end == position
      or (figure.span.start == position and (series.kind is not :snapshot or at == 0))
  }
}

// Of the boundaries that have only closed days between them, just the last is kept. An ordinary
// series runs every day, so with one of those they're all kept.
pub spec fn is_shared(all_series: [Series], boundary: Boundary) -> Bool {
  all_series.size > 0
    and (every one in all_series { is_boundary_of(one, boundary) })
    and (boundary == end_of_time or any one in all_series { runs_on(one.schedule, boundary) })
}

spec fn splits_nothing(series: Series, boundary: Boundary) -> Bool {
  position = position_of(series.schedule, boundary)
  every figure in series.timeline.figures { not (figure.span.start < position < figure.span.end) }
}

// A period that runs from one of a series' boundaries to another is never an estimate.
pub proof fn nothing_is_estimated(series: Series, period: Span, cell: Cell) {
  require is_boundary_of(series, period.start), is_boundary_of(series, period.end)
  require is_cell_for(cell, series, period)
  claim cell is not :estimate(_, _, _)
}

// Returns the boundaries that all of the series have, in order.
pub fn shared_by(all_series: [Series]) -> List<Boundary> {
  // Every shared boundary is found, once, and nothing else is.
  claim every boundary: Boundary { result.has(boundary) == is_shared(all_series, boundary) }
  claim is_rising(result)

  // No source period has working days on both sides of a shared boundary.
  claim every boundary in result {
    every one in all_series { splits_nothing(one, boundary) }
  }

  first = all_series.first() else return []
  var edges = List<Position>()
  spec figures = first.timeline.figures
  for at, figure in first.timeline.figures {
    invariant if at == 0 { edges.is_empty() } else { edges.last() == figures[at - 1].span.end }
    invariant every i in 0..at {
      edges.has(figures[i].span.start) and edges.has(figures[i].span.end)
    }

    if edges.last() != figure.span.start { edges.push(figure.span.start) }
    edges.push(figure.span.end)
  }

  first.schedule.boundaries_at(edges).filter(boundary => {
    all_series.all(one => has_boundary(one, boundary))
      and (boundary == end_of_time or all_series.any(one => one.schedule.is_open(boundary)))
  })
}

fn has_boundary(series: Series, boundary: Boundary) -> Bool {
  claim result == is_boundary_of(series, boundary)
  claim if result { splits_nothing(series, boundary) }

  position = series.schedule.position(boundary)
  next = series.timeline.figures.partition_point(figure => figure.span.end < position)
  figure = series.timeline.figures.get(next) else return false

  // A snapshot has no reading where a period starts. Its very first start still counts, since no
  // shared period can end there.
  starts_count = series.kind is not :snapshot or next == 0
  figure.span.end == position or (figure.span.start == position and starts_count)
}
