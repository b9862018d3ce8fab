// Finds the dates at which every series can be cut without splitting any of its periods.
import ./series { Series }
import ./spans { Boundary }

// Returns the boundaries that all of the series have, in order.
pub fn shared_by(all_series: [Series]) -> List<Boundary> {
  // No shared boundary falls inside a source period.
  claim every boundary in result {
    every one in all_series {
      every figure in one.timeline.figures { not (figure.span.start < boundary < figure.span.end) }
    }
  }

  first = all_series.first() else return []
  var edges = List<Boundary>()
  for figure in first.timeline.figures {
    if edges.last() != figure.span.start { edges.push(figure.span.start) }
    edges.push(figure.span.end)
  }

  edges.filter(edge => all_series.all(one => has_boundary(one, edge)))
}

fn has_boundary(series: Series, boundary: Boundary) -> Bool {
  claim if result {
    every figure in series.timeline.figures { not (figure.span.start < boundary < figure.span.end) }
  }

  next = series.timeline.figures.partition_point(figure => figure.span.end < boundary)
  figure = series.timeline.figures.get(next) else return false

  // A snapshot has no reading where a period starts. Its very first start still counts, since no
  // shared period can end there.
  starts_count = series.kind is not :snapshot or next == 0
  figure.span.end == boundary or (figure.span.start == boundary and starts_count)
}
