// What each trip owes at the end of a given day.
import time { Date }
import ./charges { Charges }
import ./tariff { Money }
import ./trip { Trip }

// `through` is the last day that was priced. For an open container, it's the day of the statement.
pub data Bill {
  container: Text,
  customer: Text,
  contract: Text,
  discharged: Date,
  through: Date,
  is_open: Bool,
  charges: Charges,
}

pub data TotalTooLarge {}

pub TotalTooLarge is Shown {
  fn text(self) -> Text {
    "the bills add up to more than {Money.units(Int.max_value())}"
  }
}

// Says whether every part of the bill is right.
internal spec fn Bill.is_for(self, trip: Trip, as_of: Date) -> Bool {
  @container == trip.movement.container
    and @customer == trip.movement.customer
    and @contract == trip.contract.id
    and @discharged == trip.movement.discharged
    and @through == trip.movement.last_day(as_of)
    and @is_open == not trip.movement.is_back(as_of)
    and trip.movement.span(as_of) is some(span)
    and charges.price(trip.contract.terms, span, trip.relief()) returns _
    and @charges == charges.price(trip.contract.terms, span, trip.relief())
}

// Says whether the free, excused and charged days add up to the dates that the bill shows.
pub spec fn Bill.has_every_day(self) -> Bool {
  @charges.inside.days() + @charges.outside.days()
    == @through.day_number() - @discharged.day_number() + 1
}

// Returns a bill for each trip that had begun, in order.
pub fn for_trips(trips: [Trip], as_of: Date) -> List<Bill> {
  claim are_for(result, trips, as_of)

  trips.filter_map(trip => for_trip(trip, as_of))
}

// Says whether these are the right bills, one for each trip that had begun and in the same order.
pub spec fn are_for(bills: [Bill], trips: [Trip], as_of: Date) -> Bool {
  begun = trips.filter(trip => trip.movement.has_begun(as_of))
  bills.size == begun.size
    and every i, bill in bills { bill.is_for(begun[i], as_of) and bill.has_every_day() }
}

// Returns none if the container hadn't been discharged yet.
pub fn for_trip(trip: Trip, as_of: Date) -> Bill? {
  claim (result is not none) == trip.movement.has_begun(as_of)
  claim if result is some(bill) { bill.is_for(trip, as_of) and bill.has_every_day() }

  movement = trip.movement
  span = try movement.span(as_of)
  Bill {
    container: movement.container,
    customer: movement.customer,
    contract: trip.contract.id,
    discharged: movement.discharged,
    through: Date.from_day_number(span.last),
    is_open: movement.is_open(as_of),
    charges: charges.price(trip.contract.terms, span, trip.relief()),
  }
}

// What the bills add up to, in hundredths.
pub spec fn amount_of(bills: [Bill]) -> Int { bills.sum(bill => bill.charges.total.units) }

pub fn total(bills: [Bill]) -> Money {
  proved require every bill in bills { bill.charges.total >= 0 }
  claim fails == (amount_of(bills) > Int.max_value())
  claim if succeeds { result.units == amount_of(bills) }

  var sum: Money = 0
  for bill in bills {
    sum = sum.checked_add(bill.charges.total) else fail TotalTooLarge {}
  }

  sum
}
