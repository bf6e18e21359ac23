// Lemmas for the claims in ranking.stet.
part of ranking

// `entry` is at index `at` among the days that `longer` has after the span.
proof fn a_day_ahead_adds_its_cost(
  entry: Entry,
  at: Int,
  span: Span,
  longer: Span,
  terms: Terms,
  relief: Relief,
) {
  spec entries = clock_rules.last_clock(terms, longer, relief)
  spec tariff = clock_rules.last_tariff(terms, span)

  require longer.first == span.first, longer.gate_out == span.gate_out
  require 0 <= at < longer.last - span.last <= entries.size
  require entry == entries[entries.size - (longer.last - span.last) + at]

  claim entry.day == span.last + at + 1
  claim growth_by(entry.day, span, terms, relief)
    == growth_by(span.last + at, span, terms, relief) + charges.cost(entry, tariff)

  spec before = Span { ..span, last: span.last + at }
  spec after = Span { ..span, last: entry.day }
  clock_rules.later_days_add_their_cost(terms, before, after, relief)
  clock_rules.later_days_add_their_cost(terms, after, longer, relief)
}
