// A trip's bill a day at a time, for answering a dispute.
part proofs/diary

import time { Date }
import ./charges { Charges, ClockCharges }
import ./clock { Entry, Excuse }
import ./consistency
import ./tariff { Money, Tariff }
import ./terms { Side }
import ./timeline
import ./trip { Trip, movements_in }

pub type Outcome = free | excused | charged

// An excused day has an `excuse`, and a charged one has a `tier`, which is numbered from 1.
pub data PricedDay {
  date: Date,
  side: Side,
  outcome: Outcome,
  excuse: Excuse? = none,
  tier: Int? = none,
  amount: Money = 0,
}

// Says whether `day` shows this entry of a clock truly.
spec fn PricedDay.shows(self, entry: Entry, side: Side, tariff: Tariff) -> Bool {
  @date.day_number() == entry.day
    and @side == side
    and @amount.units == charges.cost(entry, tariff)
    and match entry.status {
      :free => @outcome is :free and @excuse is none and @tier is none
      :excused(excuse) => @outcome is :excused and @excuse == excuse and @tier is none
      :charged(index) =>
        @outcome is :charged and @excuse is none and @tier is some(tier) and tier == index + 1
    }
}

spec fn show(days: [PricedDay], entries: [Entry], side: Side, tariff: Tariff) -> Bool {
  days.size == entries.size and every i, day in days { day.shows(entries[i], side, tariff) }
}

// Says whether these are the days of the trip so far, just as its clocks have them.
pub spec fn are_for(days: [PricedDay], trip: Trip, as_of: Date) -> Bool {
  span = trip.movement.span(as_of) else return days.is_empty()
  terms = trip.contract.terms
  clocks = timeline.run(terms, span, trip.relief())
  gate = clocks.inside.size

  gate <= days.size
    and show(days[..gate], clocks.inside, :inside, terms.tariff(:inside))
    and show(days[gate..], clocks.outside, :outside, terms.tariff(:outside))
}

// What a diary and a bill have to agree on. `amount` is in hundredths.
pub type Figure = days(Outcome) | amount

pub spec fn Figure.of_days(self, days: [PricedDay]) -> Int {
  match self {
    :days(outcome) => days.count(day => day.outcome == outcome)
    :amount => days.sum(day => day.amount.units)
  }
}

pub spec fn Figure.of_clock(self, clock: ClockCharges) -> Int {
  match self {
    :days(:free) => clock.free_days
    :days(:excused) => clock.excused_days
    :days(:charged) => clock.charged_days
    :amount => clock.amount.units
  }
}

pub spec fn Figure.of_charges(self, charges: Charges) -> Int {
  @of_clock(charges.inside) + @of_clock(charges.outside)
}

pub spec fn Figure.of_trip(self, trip: Trip, as_of: Date) -> Int {
  span = trip.movement.span(as_of) else return 0
  @of_charges(charges.price(trip.contract.terms, span, trip.relief()))
}

// Says whether the trip had this date by `as_of`.
pub spec fn has_date(trip: Trip, date: Date, as_of: Date) -> Bool {
  trip.movement.discharged <= date <= trip.movement.last_day(as_of)
}

pub spec fn are_in_order(days: [PricedDay]) -> Bool {
  every j, later in days {
    every i in 0..j { days[i].date < later.date }
  }
}

pub spec fn PricedDay.is_refused(self) -> Bool {
  @outcome is :excused and @excuse == :return_refused and @amount == 0
}

internal spec fn PricedDay.belongs_to(self, trip: Trip, as_of: Date) -> Bool {
  has_date(trip, @date, as_of)
    and @is_refused() == trip.refusals.has(@date.day_number())
    and if @excuse == :customs_hold { trip.relief().has_hold_on(@date.day_number()) }
}

// Says whether these are all the days of these trips so far, each once and in order of date.
pub spec fn are_for_all(days: [PricedDay], trips: [Trip], as_of: Date) -> Bool {
  are_in_order(days)
    and (every day in days {
      any trip in trips { day.belongs_to(trip, as_of) }
    })
    and every trip in trips { are_for(during(days, trip, as_of), trip, as_of) }
}

pub spec fn between(days: [PricedDay], first: Date, last: Date) -> [PricedDay] {
  days.filter(day => first <= day.date <= last)
}

spec fn during(days: [PricedDay], trip: Trip, as_of: Date) -> [PricedDay] {
  between(days, trip.movement.discharged, trip.movement.last_day(as_of))
}

// Says whether each of the trips ends before all those after it begin.
spec fn follow_each_other(trips: [Trip]) -> Bool {
  every j, later in trips {
    every i in 0..j { consistency.ends_before(trips[i].movement, later.movement) }
  }
}

// Returns the days of one container's trips, which may be in any order.
pub fn for_trips(take trips: List<Trip>, as_of: Date) -> List<PricedDay> {
  proved require consistency.are_apart(movements_in(trips))
  proved require every trip in trips { trip.movement.container == trips[0].movement.container }
  claim are_for_all(result, old trips, as_of)

  trips.sort_by(trip => trip.movement.discharged)
  prove follow_each_other(trips)
  var days = List<PricedDay>()
  for at, trip in trips {
    // A trip's days all come after those of the trips before it, so joining them keeps the order.
    invariant are_for_all(days, trips[..at], as_of)

    more = for_trip(trip, as_of)
    proof one_more_trip(days, more, trips[..at], trip, as_of)
    days.append(more)
  }

  proof order_is_ignored(days, trips, old trips, as_of)
  days
}

pub fn for_trip(trip: Trip, as_of: Date) -> List<PricedDay> {
  claim are_for(result, trip, as_of)
  claim are_in_order(result) and every day in result { day.belongs_to(trip, as_of) } by {
    trip_is_in_order(result, trip, as_of)
  }

  // The day of discharge costs nothing if the terms excuse it, and no other day has that excuse.
  claim every day in result {
    if trip.contract.terms.discharge_day is :excused and day.date == trip.movement.discharged {
      day.outcome is :excused and day.amount == 0
    } else {
      day.excuse != :discharge_day
    }
  }

  claim every figure: Figure { figure.of_days(result) == figure.of_trip(trip, as_of) } by {
    trip_adds_up(result, trip, as_of, figure)
  }

  span = trip.movement.span(as_of) else return []
  terms = trip.contract.terms
  days = timeline.run(terms, span, trip.relief())
  days.inside.map(entry => priced(entry, :inside, terms.tariff(:inside)))
    + days.outside.map(entry => priced(entry, :outside, terms.tariff(:outside)))
}

fn priced(entry: Entry, side: Side, tariff: Tariff) -> PricedDay {
  claim result.shows(entry, side, tariff)

  date = Date.from_day_number(entry.day)
  match entry.status {
    :free => PricedDay { date, side, outcome: :free }
    :excused(excuse) => PricedDay { date, side, outcome: :excused, excuse }
    :charged(index) => {
      PricedDay { date, side, outcome: :charged, tier: index + 1, amount: tariff.tiers[index].rate }
    }
  }
}
