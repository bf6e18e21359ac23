// Lemmas for the claims in owed.stet.
part of owed

spec fn has_a_rate(priced: PricedDay) -> Bool {
  0 <= priced.amount <= tariff.highest_rate and if priced.tier is none { priced.amount == 0 }
}

spec fn are_for(runs: [Run], days: [PricedDay], movement: Movement) -> Bool {
  (every run in runs { run.times == 1 })
    and (every fee: Fee {
      every day: Int {
        tally.count(runs, fee, day)
          == if is_named_by(movement, fee) {
            days.count(priced => shows(priced, fee, day))
          } else {
            0
          }
      }
    })
    and every customer: Text {
      tally.amount(runs, customer)
        == if movement.customer == customer { days.sum(priced => priced.amount.units) } else { 0 }
    }
}

proof fn diary_shows_what_is_owed(days: [PricedDay], trip: Trip, as_of: Date) {
  require diary.are_for(days, trip, as_of), diary.are_in_order(days)
  claim every priced in days { has_a_rate(priced) }
  claim every fee: Fee {
    every day: Int {
      Int(is_owed_for(trip, as_of, fee, day))
        == if is_named_by(trip.movement, fee) {
          days.count(priced => shows(priced, fee, day))
        } else {
          0
        }
    }
  } by {
    shown_if_owed(days, trip, as_of, fee, day)
  }
}

pub proof fn shown_if_owed(days: [PricedDay], trip: Trip, as_of: Date, fee: Fee, day: Int) {
  require diary.are_for(days, trip, as_of)
  claim is_owed_for(trip, as_of, fee, day)
    == (is_named_by(trip.movement, fee) and any priced in days { shows(priced, fee, day) })
}

pub proof fn owed_during_the_trip(trip: Trip, as_of: Date, fee: Fee, day: Int) {
  claim if is_owed_for(trip, as_of, fee, day) {
    is_named_by(trip.movement, fee)
      and trip.movement.discharged.day_number() <= day <= trip.movement.last_day(as_of).day_number()
  }
}

// Trips of one container share no day, so no item is owed for two of them.
proof fn one_more_trip(trips: [Trip], at: Int, as_of: Date) {
  require are_apart(movements_in(trips)), 0 <= at < trips.size
  claim every fee: Fee {
    every day: Int {
      Int(is_owed(trips[..at + 1], as_of, fee, day))
        == Int(is_owed(trips[..at], as_of, fee, day)) + Int(is_owed_for(trips[at], as_of, fee, day))
    }
  }
}

proof fn diary_adds_up(days: [PricedDay], trip: Trip, as_of: Date) {
  require diary.are_for(days, trip, as_of)
  claim days.sum(priced => priced.amount.units) == cost_of(trip, as_of)

  if trip.movement.span(as_of) is some(span) {
    spec terms = trip.contract.terms
    spec clocks = timeline.run(terms, span, trip.relief())
    spec gate = clocks.inside.size
    prove days[gate..].sum(priced => priced.amount.units)
      == charges.total_cost(clocks.outside, terms.tariff(:outside))
  }
}

pub proof fn one_item_a_day(trips: [Trip], as_of: Date) {
  require are_apart(movements_in(trips))
  claim every a: Fee {
    every b: Fee {
      every day: Int {
        if a.container == b.container
            and is_owed(trips, as_of, a, day)
            and is_owed(trips, as_of, b, day) {
          a == b
        }
      }
    }
  }
}
