// The lemmas that the claims in targets.stet need.
part of targets

// The dates only take periods off the two ends, so they open no gap.
proof fn window_keeps_a_run(periods: [Span], window: Window) {
  require are_in_order(periods)

  spec kept = periods.filter(period => is_in_window(period, window))
  claim are_in_order(kept)
  claim if have_no_gap(periods) { have_no_gap(kept) }

  if periods.size > 0 { window_keeps_a_run(periods[..periods.size - 1], window) }
}

proof fn trimming_keeps_the_filled(periods: [Span], first: Int, last: Int, all_series: [Series]) {
  require 0 <= first <= last < periods.size
  require every at, period in periods {
    if is_filled(period, all_series) { first <= at <= last }
  }

  claim every period in periods {
    if is_filled(period, all_series) { periods[first..last + 1].has(period) }
  }
}
