// Lemmas for the claims in clock_rules.stet. Those that are `pub` serve ranking.stet too.
part of clock_rules

spec fn counted(entries: [Entry]) -> Int { entries.count(entry => entry.counts()) }

proof fn right_is_fair(entries: [Entry], tariff: Tariff, relief: Relief) {
  require are_right(entries, tariff, relief, 0)
  claim is_fair(entries, tariff)

  prove every n in 0..=entries.size {
    free_count(entries[..n]) == min(counted(entries[..n]), tariff.free_days)
      and free_count(entries[..n]) + charged_count(entries[..n]) == counted(entries[..n])
  }
}

// With more relief a clock counts no more days, and what's owed depends only on that count.
proof fn costs_no_more(a: [Entry], b: [Entry], tariff: Tariff, more: Relief, less: Relief) {
  require covers(more, less), are_right(a, tariff, more, 0), are_right(b, tariff, less, 0)
  require a.size == b.size, every i in 0..a.size { a[i].day == b[i].day }
  claim total_cost(a, tariff) <= total_cost(b, tariff)

  counts_no_more(a, b, tariff, more, less, a.size)
  cost_follows_count(a, tariff, more, a.size)
  cost_follows_count(b, tariff, less, b.size)
}

proof fn counts_no_more(
  a: [Entry],
  b: [Entry],
  tariff: Tariff,
  more: Relief,
  less: Relief,
  n: Int,
) {
  require covers(more, less), are_right(a, tariff, more, 0), are_right(b, tariff, less, 0)
  require a.size == b.size, every i in 0..a.size { a[i].day == b[i].day }
  require 0 <= n <= a.size
  decreases n
  claim counted(a[..n]) <= counted(b[..n])

  if n > 0 { counts_no_more(a, b, tariff, more, less, n - 1) }
}

// What's owed, in hundredths, once a clock has counted this many days.
spec fn owed(tariff: Tariff, days: Int) -> Int {
  decreases days

  if days <= tariff.free_days { return 0 }
  index = tariff.tiers.find_last_where(tier => tier.from_day <= days - tariff.free_days) else 0
  owed(tariff, days - 1) + tariff.tiers[index].rate.units
}

proof fn cost_follows_count(entries: [Entry], tariff: Tariff, relief: Relief, n: Int) {
  require are_right(entries, tariff, relief, 0), 0 <= n <= entries.size
  decreases n
  claim total_cost(entries[..n], tariff) == owed(tariff, counted(entries[..n]))

  if n > 0 { cost_follows_count(entries, tariff, relief, n - 1) }
}

// The days of the clock that the container is on at the end of the span.
pub spec fn last_clock(terms: Terms, span: Span, relief: Relief) -> [Entry] {
  days = timeline.run(terms, span, relief)
  if span.gate_out is none { days.inside } else { days.outside }
}

pub spec fn last_tariff(terms: Terms, span: Span) -> Tariff {
  terms.tariff(if span.gate_out is none { :inside } else { :outside })
}

// Later days leave the earlier ones as they were, so they add just their own cost.
pub proof fn later_days_add_their_cost(terms: Terms, span: Span, longer: Span, relief: Relief) {
  require longer.first == span.first, longer.gate_out == span.gate_out, longer.last >= span.last

  spec before = last_clock(terms, span, relief)
  spec after = last_clock(terms, longer, relief)
  spec tariff = last_tariff(terms, span)
  claim after.size == before.size + longer.last - span.last and after[..before.size] == before
  claim charges.span_cost(terms, longer, relief)
    == charges.span_cost(terms, span, relief) + total_cost(after[before.size..], tariff)

  spec a = timeline.run(terms, span, relief)
  spec b = timeline.run(terms, longer, relief)
  if span.gate_out is none {
    starts_the_same(a.inside, b.inside, tariff, relief, 0, a.inside.size)
  } else {
    prove a.inside.size == b.inside.size
    starts_the_same(a.inside, b.inside, terms.tariff(:inside), relief, 0, a.inside.size)
    starts_the_same(
      a.outside,
      b.outside,
      tariff,
      relief,
      timeline.carried_over(terms, a.inside),
      a.outside.size,
    )
  }

  prove after == before + after[before.size..]
}

// There's only one right status for each day.
proof fn starts_the_same(
  a: [Entry],
  b: [Entry],
  tariff: Tariff,
  relief: Relief,
  start: Int,
  n: Int,
) {
  require are_right(a, tariff, relief, start), are_right(b, tariff, relief, start)
  require 0 <= n <= a.size <= b.size, every i in 0..a.size { a[i].day == b[i].day }
  decreases n
  claim a[..n] == b[..n]

  if n > 0 { starts_the_same(a, b, tariff, relief, start, n - 1) }
}
