// Compares the library with a slow, plain model on generated records. The model is written from
// SPEC.md and NOTES.md, and uses only the library's types.
import time { Date }
import ./contract { Contract }
import ./free_days
import ./helpers { date }
import ./ledger { FreeTime, SeparateTariffs, Side, Terms }
import ./movement { Movement }
import ./records { Hold, Records, Refusal }
import ./relief { Calendar, Weekday }
import ./tariff { Money, Tariff, Tier, Treatment }
import ./charges

// Everything happens within a few weeks, so that holds, refusals and closures often meet.
type Offset = Int where 0 <= it <= 24
type Few = Int where 0 <= it <= 5
type Cents = Int where 0 <= it <= 20_000

data TariffSketch {
  free_days: Few,
  first_rate: Cents,
  later_tiers: List<(Few, Cents)>,  // the days skipped since the last tier began, and the rate
  closed_days: Treatment,
  held_days: Treatment,
}

data TermsSketch { inside: TariffSketch, outside: TariffSketch?, gate_out_day: Side }

data TripSketch {
  is_special: Bool,
  discharged: Few,
  exit: (Offset, Offset?)?,  // the days until the gate-out, and from then until the return
  holds: List<(Offset, Few?)>,
  refusals: List<Offset>,
}

data World {
  general: TermsSketch,
  special: TermsSketch,
  closed_weekdays: List<Weekday>,
  closed_dates: List<Offset>,
  trips: List<TripSketch>,
}

// Offset 0 is a Monday.
fn on(offset: Int) -> Date {
  date("2027-01-04").plus_days(offset) else panic("it's in 2027")
}

fn TariffSketch.build(self) -> Tariff {
  var tiers: List<Tier> = [Tier { from_day: 1, rate: Money.units(@first_rate) }]
  for (skipped, cents) in @later_tiers {
    from_day = tiers[tiers.size - 1].from_day + skipped + 1
    tiers.push(Tier { from_day, rate: Money.units(cents) })
  }

  Tariff { free_days: @free_days, tiers, closed_days: @closed_days, held_days: @held_days }
}

fn TermsSketch.build(self, id: Str, customer: Text?) -> Contract {
  inside = @inside.build()
  free_time: FreeTime = match @outside {
    none => :shared(inside)
    some(outside) => :separate(SeparateTariffs { inside, outside: outside.build() })
  }

  terms = Terms { free_time, gate_out_day: @gate_out_day }
  Contract { id, line: "Azure", customer, valid_from: on(0), terms }
}

fn TripSketch.gate_out(self) -> Int? { @discharged + (try @exit).0 }

fn TripSketch.returned(self) -> Int? { (try @gate_out()) + (try (try @exit).1) }

fn World.build(self) -> Records {
  closed_dates = Set.of(@closed_dates.map(offset => on(offset)))
  calendar = Calendar { closed_weekdays: @closed_weekdays, closed_dates }
  var records = Records {
    currency: "USD",
    terminals: Map.of_pairs([("North", calendar)]),
    contracts: [@general.build("general", none), @special.build("special", "Acme")],
    movements: [],
  }

  for index, trip in @trips {
    container = "C{index}"
    records.movements.push(Movement {
      container,
      line: "Azure",
      customer: if trip.is_special { "Acme" } else { "Bolt" },
      terminal: "North",
      equipment: "40HC",
      discharged: on(trip.discharged),
      gate_out: trip.gate_out().map(offset => on(offset)),
      returned: trip.returned().map(offset => on(offset)),
    })

    for offset in trip.refusals {
      records.refusals.push(Refusal { container, date: on(offset) })
    }

    for (placed, length) in trip.holds {
      // A hold that outlasts the return has to have a release, or the records are refused.
      lasts: Int? = if trip.returned() is none {
        length.map(days => Int(days))
      } else {
        length else 99
      }

      released = lasts.map(days => on(placed + days))
      records.holds.push(Hold { container, placed: on(placed), released })
    }
  }

  records
}

// `kind` is "free", "excused" or "charged".
data ModelDay { side: Side, kind: Text, tier: Int = 0, cents: Int = 0 }

// Prices each day up to `last`, knowing only the moves that were made by `today`.
fn World.model(self, trip: TripSketch, today: Int, last: Int) -> List<ModelDay> {
  terms = if trip.is_special { @special } else { @general }
  var days = List<ModelDay>()
  for day in Int(trip.discharged)..=last {
    if trip.returned() is some(returned) and returned <= today and day > returned { break }

    var side = Side.inside
    if trip.gate_out() is some(left) and left <= today {
      if day == left { side = terms.gate_out_day }
      if day > left { side = :outside }
    }

    tariff = if side is :outside and terms.outside is some(own) { own } else { terms.inside }
    earlier = days.filter(past => terms.outside is none or past.side == side)
    has_free_time = earlier.count(past => past.kind == "free") < tariff.free_days
    relieving: List<Treatment> = if has_free_time {
      [:excused, :excused_in_free_time]
    } else {
      [:excused]
    }

    is_closed =
      @closed_weekdays.has(Weekday.all[day % 7]) or @closed_dates.any(closed => closed == day)
    is_held = trip.holds.any(((placed, length)) => placed <= day <= placed + (length else 99))

    if trip.refusals.any(refused => refused == day)
        or (is_closed and relieving.has(tariff.closed_days))
        or (is_held and relieving.has(tariff.held_days)) {
      days.push(ModelDay { side, kind: "excused" })
    } else if has_free_time {
      days.push(ModelDay { side, kind: "free" })
    } else {
      (tier, cents) = tariff.rate_after(earlier.count(past => past.kind == "charged"))
      days.push(ModelDay { side, kind: "charged", tier, cents })
    }
  }

  days
}

// Writes out the tier and rate of every day until the last tier, and looks the day up.
fn TariffSketch.rate_after(self, paid_days: Int) -> (Int, Int) {
  var ladder = List<(Int, Int)>(), step: (Int, Int) = (1, @first_rate)
  for (skipped, cents) in @later_tiers {
    for _ in 0..=skipped { ladder.push(step) }
    step = (step.0 + 1, cents)
  }

  if paid_days < ladder.size { ladder[paid_days] } else { step }
}

fn expect_same(actual: charges.ClockCharges, days: [ModelDay]) {
  charged = days.filter(day => day.kind == "charged")
  expect actual.free_days == days.count(day => day.kind == "free")
  expect actual.excused_days == days.count(day => day.kind == "excused")
  expect actual.charged_days == charged.size
  expect actual.amount.units == days.sum(day => day.cents)
  expect actual.lines.map(line => (line.tier, line.days, line.rate.units, line.amount.units))
    == charged.group_by(day => day.tier).map((tier, group) => {
      (tier, group.size, group[0].cents, group.sum(day => day.cents))
    })
}

test "the statement agrees with the model" (world: World, today: Offset) {
  statement = free_days.charges(world.build(), on(today))

  var billed = 0, cents = 0
  for index, trip in world.trips {
    days = world.model(trip, today, last: today)
    if days.is_empty() { continue }

    bill = statement.bills[billed]
    expect bill.container == "C{index}" and bill.through == on(trip.discharged + days.size - 1)
    expect_same(bill.charges.inside, days.filter(day => day.side is :inside))
    expect_same(bill.charges.outside, days.filter(day => day.side is :outside))
    billed += 1
    cents += days.sum(day => day.cents)
  }

  expect statement.bills.size == billed and statement.total.units == cents
}

test "the ranking agrees with the model" (world: World, today: Offset) {
  var expected = List<(Int, Int, Text, Side)>()
  for index, trip in world.trips {
    if trip.discharged > today or (trip.returned() is some(day) and day <= today) { continue }

    days = world.model(trip, today, last: today + 1)
    next = days[days.size - 1]
    expected.push((-next.cents, next.cents - days.sum(day => day.cents), "C{index}", next.side))
  }

  ranked = free_days.rank(world.build(), on(today)).containers
  expect ranked.map(open => (-open.next_day.units, -open.so_far.units, open.container, open.side))
    == expected.sorted_by(row => (row.0, row.1, row.2))
}

test "a diary agrees with the model" (world: World, today: Offset) {
  records = world.build()
  for index, trip in world.trips.first_items(2) {
    days = free_days.days(records, on(today), "C{index}").days
    for i, day in days { expect day.date == on(trip.discharged + i) }
    expect days.map(day => ModelDay {
      side: day.side,
      kind: day.outcome.name,
      tier: day.tier else 0,
      cents: day.amount.units,
    }) == world.model(trip, today, last: today)
  }
}
