// The items that are owed, which are the days that cost something.
part proofs/owed

import time { Date }
import ./charges
import ./consistency { are_apart }
import ./dates { Day }
import ./diary { PricedDay }
import ./movement { Movement }
import ./tally { Fee, Run }
import ./tariff
import ./timeline
import ./trip { Trip, movements_in }

// Says whether one of the trips, priced through `as_of`, charges just this item.
pub spec fn is_owed(trips: [Trip], as_of: Date, fee: Fee, day: Int) -> Bool {
  any trip in trips { is_owed_for(trip, as_of, fee, day) }
}

pub spec fn is_owed_for(trip: Trip, as_of: Date, fee: Fee, day: Int) -> Bool {
  opaque
  span = trip.movement.span(as_of) else return false
  clocks = timeline.run(trip.contract.terms, span, trip.relief())
  entries = if fee.side is :inside { clocks.inside } else { clocks.outside }

  is_named_by(trip.movement, fee) and fee.rate > 0 and any entry in entries {
    entry.day == day
      and entry.status is :charged(index)
      and fee.tier == index + 1
      and fee.rate.units == charges.cost(entry, trip.contract.terms.tariff(fee.side))
  }
}

// Says whether the fee has the movement's customer and container.
pub spec fn is_named_by(movement: Movement, fee: Fee) -> Bool {
  fee.customer == movement.customer and fee.container == movement.container
}

// Says whether a day of a diary shows this item.
pub spec fn shows(priced: PricedDay, fee: Fee, day: Int) -> Bool {
  priced.date.day_number() == day
    and priced.side == fee.side
    and priced.tier == fee.tier
    and priced.amount == fee.rate
    and priced.amount > 0
}

// What a trip's bill comes to, in hundredths.
pub spec fn cost_of(trip: Trip, as_of: Date) -> Int {
  opaque
  span = trip.movement.span(as_of) else return 0
  charges.span_cost(trip.contract.terms, span, trip.relief())
}

// What a customer's bills add up to, in hundredths.
pub spec fn billed_to(customer: Str, trips: [Trip], as_of: Date) -> Int {
  trips.sum(trip => if trip.movement.customer == customer { cost_of(trip, as_of) } else { 0 })
}

pub fn for_trips(trips: [Trip], as_of: Date) -> List<Run> {
  proved require are_apart(movements_in(trips))
  claim tally.are_single(result)
  claim every fee: Fee {
    every day: Int {
      tally.count(result, fee, day) == Int(is_owed(trips, as_of, fee, day))
    }
  }

  claim every customer: Text {
    tally.amount(result, customer) == billed_to(customer, trips, as_of)
  }

  var runs = List<Run>()
  for at, trip in trips {
    proof one_more_trip(trips, at, as_of)
    runs.append(for_trip(trip, as_of))
  }

  runs
}

fn for_trip(trip: Trip, as_of: Date) -> List<Run> {
  claim tally.are_single(result)
  claim every fee: Fee {
    every day: Int {
      tally.count(result, fee, day) == Int(is_owed_for(trip, as_of, fee, day))
    }
  }

  claim every customer: Text {
    tally.amount(result, customer)
      == if trip.movement.customer == customer { cost_of(trip, as_of) } else { 0 }
  }

  days = diary.for_trip(trip, as_of)
  proof diary_shows_what_is_owed(days, trip, as_of)
  proof diary_adds_up(days, trip, as_of)
  for_days(days, trip.movement)
}

fn for_days(days: [PricedDay], movement: Movement) -> List<Run> {
  proved require every priced in days { has_a_rate(priced) }
  claim never panics
  claim are_for(result, days, movement)

  var runs = List<Run>()
  for priced in days {
    tier = priced.tier else continue
    if priced.amount == 0 { continue }

    day = priced.date.day_number()
    fee = Fee {
      customer: movement.customer,
      container: movement.container,
      side: priced.side,
      tier,
      rate: priced.amount,
    }

    add_day(edit runs, fee, day)
  }

  runs
}

// Netting would join the days too, but only after holding a run for every day of every trip.
fn add_day(edit runs: List<Run>, take fee: Fee, day: Day) {
  proved require every run in runs { run.times == 1 }
  claim every run in runs { run.times == 1 }
  claim every other: Fee {
    every date: Int {
      tally.count(runs, other, date)
        == tally.count(old runs, other, date) + Int(other == old fee and date == day)
    }
  }

  claim every customer: Text {
    tally.amount(runs, customer)
      == tally.amount(old runs, customer)
        + if (old fee).customer == customer { (old fee).rate.units } else { 0 }
  }

  if runs.last() is some(run) and run.last + 1 == day and run.fee == fee {
    runs[runs.size - 1].last = day
  } else {
    runs.push(Run { fee, first: day, last: day, times: 1 })
  }
}
