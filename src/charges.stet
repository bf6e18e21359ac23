// Adds up a container's days into charges by tier.
import ./clock { Entry }
import ./dates { earliest_day, latest_day }
import ./relief { Relief }
import ./tariff { Money, Rate, Tariff, highest_rate }
import ./terms { Terms }
import ./timeline { Span }

// The days that one clock charged in one tier. Tiers are numbered from 1.
pub data Line { tier: Int, rate: Rate, days: Int, amount: Money }

// `lines` leaves out the tiers that have no days.
pub data ClockCharges {
  free_days: Int,
  excused_days: Int,
  charged_days: Int,
  lines: List<Line>,
  amount: Money,
}

pub data Charges { inside: ClockCharges, outside: ClockCharges, total: Money }

pub spec fn ClockCharges.days(self) -> Int { @free_days + @excused_days + @charged_days }

// What a day costs, in hundredths.
pub spec fn cost(entry: Entry, tariff: Tariff) -> Int {
  if entry.status is :charged(index) and tariff.tiers.get(index) is some(tier) {
    tier.rate.units
  } else {
    0
  }
}

pub spec fn total_cost(entries: [Entry], tariff: Tariff) -> Int {
  entries.sum(entry => cost(entry, tariff))
}

// What a whole span costs, in hundredths.
pub spec fn span_cost(terms: Terms, span: Span, relief: Relief) -> Int {
  days = timeline.run(terms, span, relief)
  total_cost(days.inside, terms.tariff(:inside)) + total_cost(days.outside, terms.tariff(:outside))
}

// Says whether `charges` is a true summary of these days.
internal spec fn ClockCharges.sums_up(self, entries: [Entry], tariff: Tariff) -> Bool {
  @free_days == entries.count(entry => entry.status is :free)
    and @excused_days == entries.count(entry => entry.status is :excused(_))
    and @charged_days == entries.count(entry => entry.status is :charged(_))
    and @amount.units == total_cost(entries, tariff)
    and @lines.sum(line => line.days) == @charged_days
    and @lines.sum(line => line.amount.units) == @amount.units
    and (every line in @lines { line.days > 0 and line.sums_up(entries, tariff) })
    and every i in 1..@lines.size { @lines[i - 1].tier < @lines[i].tier }
}

internal spec fn Line.sums_up(self, entries: [Entry], tariff: Tariff) -> Bool {
  1 <= @tier <= tariff.tiers.size
    and @rate == tariff.tiers[@tier - 1].rate
    and @days == entries.count(entry => entry.status is :charged(index) and index == @tier - 1)
    and @amount.units == @rate.units * @days
}

pub fn price(terms: Terms, span: Span, relief: Relief) -> Charges {
  claim never panics
  claim result.inside.days() + result.outside.days() == span.last - span.first + 1
  claim result.inside.sums_up(timeline.run(terms, span, relief).inside, terms.tariff(:inside))
  claim result.outside.sums_up(timeline.run(terms, span, relief).outside, terms.tariff(:outside))
  claim result.total == result.inside.amount + result.outside.amount and result.total >= 0
  claim result.total.units == span_cost(terms, span, relief)

  days = timeline.run(terms, span, relief)
  inside = add_up(days.inside, terms.tariff(:inside))
  outside = add_up(days.outside, terms.tariff(:outside))
  Charges { total: inside.amount + outside.amount, inside, outside }
}

fn add_up(entries: [Entry], tariff: Tariff) -> ClockCharges {
  proved require entries.size <= latest_day - earliest_day + 1
  proved require every entry in entries {
    if entry.status is :charged(index) { index < tariff.tiers.size }
  }

  claim 0 <= result.amount.units <= entries.size * highest_rate.units
  claim result.days() == entries.size
  claim result.sums_up(entries, tariff)

  var free_days = 0, excused_days = 0, charged_days = 0, amount: Money = 0
  var lines = List.filled_by(tariff.tiers.size, index => {
    Line { tier: index + 1, rate: tariff.tiers[index].rate, days: 0, amount: 0 }
  })

  for at, entry in entries {
    invariant lines.size == tariff.tiers.size
    invariant 0 <= amount.units <= at * highest_rate.units
    invariant every i, line in lines { line.tier == i + 1 and line.sums_up(entries[..at], tariff) }
    invariant lines.sum(line => line.days) == charged_days
    invariant lines.sum(line => line.amount.units) == amount.units
    invariant amount.units == total_cost(entries[..at], tariff)

    match entry.status {
      :free => free_days += 1
      :excused(_) => excused_days += 1
      :charged(index) => {
        charged_days += 1
        edit line = lines[index]
        line.days += 1
        line.amount += line.rate
        amount += line.rate
      }
    }
  }

  lines.retain(line => line.days > 0)
  ClockCharges { free_days, excused_days, charged_days, lines, amount }
}
