// Finds the dates at which every series can be cut without splitting any of its periods.
import ./cells { Cell }
import ./series { Series, is_cell_for }
import ./spans { Boundary, Span }

// A total's or an average's boundaries are where its periods start or end. A snapshot's are its
// readings, and the start of its first period.
pub spec fn is_boundary_of(series: Series, boundary: Int) -> Bool {
  any at, figure in series.timeline.figures {
    figure.span.end == boundary
      or (figure.span.start == boundary and (series.kind is not :snapshot or at == 0))
  }
}

pub spec fn is_shared(all_series: [Series], boundary: Int) -> Bool {
  all_series.size > 0 and every one in all_series { is_boundary_of(one, boundary) }
}

pub spec fn is_rising(boundaries: [Boundary]) -> Bool {
  every j in 0..boundaries.size {
    every i in 0..j { boundaries[i] < boundaries[j] }
  }
}

// A period that runs from one of a series' boundaries to another is never an estimate.
pub proof fn nothing_is_estimated(series: Series, period: Span, cell: Cell) {
  require is_boundary_of(series, period.start), is_boundary_of(series, period.end)
  require is_cell_for(cell, series, period)
  claim cell is not :estimate(_, _)
}

// Returns the boundaries that all of the series have, in order.
pub fn shared_by(all_series: [Series]) -> List<Boundary> {
  // Every shared boundary is found, once, and nothing else is.
  claim every boundary: Boundary { result.has(boundary) == is_shared(all_series, boundary) }
  claim is_rising(result)

  // No shared boundary falls inside a source period.
  claim every boundary in result {
    every one in all_series {
      every figure in one.timeline.figures { not (figure.span.start < boundary < figure.span.end) }
    }
  }

  first = all_series.first() else return []
  var edges = List<Boundary>()
  spec figures = first.timeline.figures
  for at, figure in first.timeline.figures {
    invariant if at == 0 { edges.is_empty() } else { edges.last() == figures[at - 1].span.end }
    invariant every i in 0..at {
      edges.has(figures[i].span.start) and edges.has(figures[i].span.end)
    }

    if edges.last() != figure.span.start { edges.push(figure.span.start) }
    edges.push(figure.span.end)
  }

  edges.filter(edge => all_series.all(one => has_boundary(one, edge)))
}

fn has_boundary(series: Series, boundary: Boundary) -> Bool {
  claim result == is_boundary_of(series, boundary)
  claim if result {
    every figure in series.timeline.figures { not (figure.span.start < boundary < figure.span.end) }
  }

  next = series.timeline.figures.partition_point(figure => figure.span.end < boundary)
  figure = series.timeline.figures.get(next) else return false

  // A snapshot has no reading where a period starts. Its very first start still counts, since no
  // shared period can end there.
  starts_count = series.kind is not :snapshot or next == 0
  figure.span.end == boundary or (figure.span.start == boundary and starts_count)
}
