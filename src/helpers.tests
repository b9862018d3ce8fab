// Short ways to write spans and timelines in tests.
import ./spans { Boundary, Span }
import ./timelines { Figure, Timeline, Units }

pub fn span(start: Boundary, end: Boundary) -> Span { Span { start, end } }

pub fn figure(start: Boundary, end: Boundary, value: Units) -> Figure {
  Figure { span: span(start, end), value }
}
