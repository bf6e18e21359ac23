// The rules that are proved of one trip's clocks, for any terms, days and relief. The proofs in
// pricing_rules.stet and ranking.stet build on this module.
part proofs/clock_rules

import ./charges { total_cost }
import ./clock { Entry, are_right }
import ./dates { Day }
import ./relief { Relief }
import ./tariff { Tariff }
import ./terms { Terms }
import ./timeline { Span }

// `every_refusal_is_honored` is only about the days that `days` shows. This also covers those that
// `rank` looks ahead to, which leave out any later gate-out or return on record.
pub proof fn refused_days_are_never_charged(terms: Terms, span: Span, relief: Relief) {
  spec days = timeline.run(terms, span, relief)
  claim every entry in days.inside + days.outside {
    if relief.refusals.has(entry.day) { entry.status == :excused(:return_refused) }
  }
}

// Nobody pays before they've had all their free days, and only the days that they paid for move
// them up the tiers.
spec fn is_fair(entries: [Entry], tariff: Tariff) -> Bool {
  every i, entry in entries {
    if entry.status is :charged(tier) {
      free_count(entries[..i]) == tariff.free_days
        and tariff.is_in_tier(charged_count(entries[..i]) + 1, tier)
    }
  }
}

spec fn free_count(entries: [Entry]) -> Int { entries.count(entry => entry.status is :free) }

spec fn charged_count(entries: [Entry]) -> Int {
  entries.count(entry => entry.status is :charged(_))
}

pub proof fn only_charged_days_advance_the_tier(terms: Terms, span: Span, relief: Relief) {
  spec days = timeline.run(terms, span, relief)
  claim match terms.free_time {
    :shared(tariff) => is_fair(days.inside + days.outside, tariff)
    :separate(both) => is_fair(days.inside, both.inside) and is_fair(days.outside, both.outside)
  }

  match terms.free_time {
    :shared(tariff) => {
      right_is_fair(days.inside + days.outside, tariff, relief)  // They act as one long clock.
    }
    :separate(both) => {
      right_is_fair(days.inside, both.inside, relief)  // Each clock is fair by itself.
      right_is_fair(days.outside, both.outside, relief)
    }
  }
}

// Says whether `more` has every refusal, held day, closed day and excused discharge that `less`
// has.
pub spec fn covers(more: Relief, less: Relief) -> Bool {
  every day: Day {
    (if less.refusals.has(day) { more.refusals.has(day) })
      and (if less.has_hold_on(day) { more.has_hold_on(day) })
      and (if less.calendar.closes(day) { more.calendar.closes(day) })
      and (if less.excused_discharge == day { more.excused_discharge == day })
  }
}

pub proof fn relief_never_raises_a_bill(terms: Terms, span: Span, more: Relief, less: Relief) {
  require covers(more, less)
  claim charges.price(terms, span, more).total <= charges.price(terms, span, less).total

  spec a = timeline.run(terms, span, more)
  spec b = timeline.run(terms, span, less)
  spec inside = terms.tariff(:inside)
  spec outside = terms.tariff(:outside)
  match terms.free_time {
    :shared(tariff) => {
      costs_no_more(a.inside + a.outside, b.inside + b.outside, tariff, more, less)
    }
    :separate(_) => {
      costs_no_more(a.inside, b.inside, inside, more, less)
      costs_no_more(a.outside, b.outside, outside, more, less)
    }
  }
}

pub proof fn another_day_adds_one_rate_at_most(
  terms: Terms,
  span: Span,
  longer: Span,
  relief: Relief,
) {
  require longer.first == span.first, longer.gate_out == span.gate_out, longer.last == span.last + 1

  spec added = charges.price(terms, longer, relief).total.units
    - charges.price(terms, span, relief).total.units
  spec tariff = terms.tariff(if span.gate_out is none { :inside } else { :outside })
  claim added == 0 or any tier in tariff.tiers { added == tier.rate.units }

  later_days_add_their_cost(terms, span, longer, relief)
}
