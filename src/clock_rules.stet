// The rules that are proved of one trip's clocks, for any terms, days and relief. The proofs in
// pricing_rules.stet and ranking.stet build on this module.
import ./charges { total_cost }
import ./clock { Entry, are_right }
import ./ledger { Span, Terms }
import ./relief { Day, Relief }
import ./tariff { Tariff }

pub proof fn refused_days_are_never_charged(terms: Terms, span: Span, relief: Relief) {
  spec days = ledger.run(terms, span, relief)
  claim every entry in days.inside + days.outside {
    if relief.refusals.has(entry.day) { entry.status == :excused(:return_refused) }
  }
}

// Nobody pays before they've had all their free days, and only the days that they paid for move
// them up the tiers.
spec fn is_fair(entries: [Entry], tariff: Tariff) -> Bool {
  every i, entry in entries {
    if entry.status is :charged(tier) {
      free_count(entries[..i]) == tariff.free_days
        and tariff.is_in_tier(charged_count(entries[..i]) + 1, tier)
    }
  }
}

spec fn free_count(entries: [Entry]) -> Int { entries.count(entry => entry.status is :free) }

spec fn charged_count(entries: [Entry]) -> Int {
  entries.count(entry => entry.status is :charged(_))
}

spec fn counted(entries: [Entry]) -> Int { entries.count(entry => entry.counts()) }

pub proof fn only_charged_days_advance_the_tier(terms: Terms, span: Span, relief: Relief) {
  spec days = ledger.run(terms, span, relief)
  claim match terms.free_time {
    :shared(tariff) => is_fair(days.inside + days.outside, tariff)
    :separate(both) => is_fair(days.inside, both.inside) and is_fair(days.outside, both.outside)
  }

  match terms.free_time {
    :shared(tariff) => {
      right_is_fair(days.inside + days.outside, tariff, relief)  // They act as one long clock.
    }
    :separate(both) => {
      right_is_fair(days.inside, both.inside, relief)  // Each clock is fair by itself.
      right_is_fair(days.outside, both.outside, relief)
    }
  }
}

proof fn right_is_fair(entries: [Entry], tariff: Tariff, relief: Relief) {
  require are_right(entries, tariff, relief, 0)
  claim is_fair(entries, tariff)

  prove every n in 0..=entries.size {
    free_count(entries[..n]) == min(counted(entries[..n]), tariff.free_days)
      and free_count(entries[..n]) + charged_count(entries[..n]) == counted(entries[..n])
  }
}

// Says whether `more` has every refusal, held day, closed day and excused discharge that `less`
// has.
pub spec fn covers(more: Relief, less: Relief) -> Bool {
  every day: Day {
    (if less.refusals.has(day) { more.refusals.has(day) })
      and (if less.has_hold_on(day) { more.has_hold_on(day) })
      and (if less.calendar.closes(day) { more.calendar.closes(day) })
      and (if less.excused_discharge == day { more.excused_discharge == day })
  }
}

pub proof fn relief_never_raises_a_bill(terms: Terms, span: Span, more: Relief, less: Relief) {
  require covers(more, less)
  claim charges.price(terms, span, more).total <= charges.price(terms, span, less).total

  spec a = ledger.run(terms, span, more)
  spec b = ledger.run(terms, span, less)
  spec inside = terms.tariff(:inside)
  spec outside = terms.tariff(:outside)
  match terms.free_time {
    :shared(tariff) => {
      costs_no_more(a.inside + a.outside, b.inside + b.outside, tariff, more, less)
    }
    :separate(_) => {
      costs_no_more(a.inside, b.inside, inside, more, less)
      costs_no_more(a.outside, b.outside, outside, more, less)
    }
  }
}

// With more relief a clock counts no more days, and what's owed depends only on that count.
proof fn costs_no_more(a: [Entry], b: [Entry], tariff: Tariff, more: Relief, less: Relief) {
  require covers(more, less), are_right(a, tariff, more, 0), are_right(b, tariff, less, 0)
  require a.size == b.size, every i in 0..a.size { a[i].day == b[i].day }
  claim total_cost(a, tariff) <= total_cost(b, tariff)

  counts_no_more(a, b, tariff, more, less, a.size)
  cost_follows_count(a, tariff, more, a.size)
  cost_follows_count(b, tariff, less, b.size)
}

proof fn counts_no_more(
  a: [Entry],
  b: [Entry],
  tariff: Tariff,
  more: Relief,
  less: Relief,
  n: Int,
) {
  require covers(more, less), are_right(a, tariff, more, 0), are_right(b, tariff, less, 0)
  require a.size == b.size, every i in 0..a.size { a[i].day == b[i].day }
  require 0 <= n <= a.size
  decreases n
  claim counted(a[..n]) <= counted(b[..n])

  if n > 0 { counts_no_more(a, b, tariff, more, less, n - 1) }
}

// What's owed, in hundredths, once a clock has counted this many days.
spec fn owed(tariff: Tariff, days: Int) -> Int {
  decreases days

  if days <= tariff.free_days { return 0 }
  index = tariff.tiers.find_last_where(tier => tier.from_day <= days - tariff.free_days) else 0
  owed(tariff, days - 1) + tariff.tiers[index].rate.units
}

proof fn cost_follows_count(entries: [Entry], tariff: Tariff, relief: Relief, n: Int) {
  require are_right(entries, tariff, relief, 0), 0 <= n <= entries.size
  decreases n
  claim total_cost(entries[..n], tariff) == owed(tariff, counted(entries[..n]))

  if n > 0 { cost_follows_count(entries, tariff, relief, n - 1) }
}

pub proof fn another_day_adds_one_rate_at_most(
  terms: Terms,
  span: Span,
  longer: Span,
  relief: Relief,
) {
  require longer.first == span.first, longer.gate_out == span.gate_out, longer.last == span.last + 1

  spec added = charges.price(terms, longer, relief).total.units
    - charges.price(terms, span, relief).total.units
  spec tariff = terms.tariff(if span.gate_out is none { :inside } else { :outside })
  claim added == 0 or any tier in tariff.tiers { added == tier.rate.units }

  later_days_add_their_cost(terms, span, longer, relief)
}

// The days of the clock that the container is on at the end of the span.
pub spec fn last_clock(terms: Terms, span: Span, relief: Relief) -> [Entry] {
  days = ledger.run(terms, span, relief)
  if span.gate_out is none { days.inside } else { days.outside }
}

pub spec fn last_tariff(terms: Terms, span: Span) -> Tariff {
  terms.tariff(if span.gate_out is none { :inside } else { :outside })
}

// Later days leave the earlier ones as they were, so they add just their own cost.
pub proof fn later_days_add_their_cost(terms: Terms, span: Span, longer: Span, relief: Relief) {
  require longer.first == span.first, longer.gate_out == span.gate_out, longer.last >= span.last

  spec before = last_clock(terms, span, relief)
  spec after = last_clock(terms, longer, relief)
  spec tariff = last_tariff(terms, span)
  claim after.size == before.size + longer.last - span.last and after[..before.size] == before
  claim charges.span_cost(terms, longer, relief)
    == charges.span_cost(terms, span, relief) + total_cost(after[before.size..], tariff)

  spec a = ledger.run(terms, span, relief)
  spec b = ledger.run(terms, longer, relief)
  if span.gate_out is none {
    starts_the_same(a.inside, b.inside, tariff, relief, 0, a.inside.size)
  } else {
    prove a.inside.size == b.inside.size
    starts_the_same(a.inside, b.inside, terms.tariff(:inside), relief, 0, a.inside.size)
    starts_the_same(
      a.outside,
      b.outside,
      tariff,
      relief,
      ledger.carried_over(terms, a.inside),
      a.outside.size,
    )
  }

  prove after == before + after[before.size..]
}

// There's only one right status for each day.
proof fn starts_the_same(
  a: [Entry],
  b: [Entry],
  tariff: Tariff,
  relief: Relief,
  start: Int,
  n: Int,
) {
  require are_right(a, tariff, relief, start), are_right(b, tariff, relief, start)
  require 0 <= n <= a.size <= b.size, every i in 0..a.size { a[i].day == b[i].day }
  decreases n
  claim a[..n] == b[..n]

  if n > 0 { starts_the_same(a, b, tariff, relief, start, n - 1) }
}
