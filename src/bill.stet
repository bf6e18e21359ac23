// What each trip owes at the end of a given day.
import time { Date }
import ./charges { Charges }
import ./tariff { Money }
import ./trip { Trip }

// `through` is the last day that was priced. For an open container, it's the day of the statement.
pub data Bill {
  container: Text,
  customer: Text,
  contract: Text,
  discharged: Date,
  through: Date,
  is_open: Bool,
  charges: Charges,
}

pub data TotalTooLarge {}

pub TotalTooLarge is Shown {
  fn text(self) -> Text {
    "the bills add up to more than {Money.units(Int.max_value())}"
  }
}

// Returns none if the container hadn't been discharged yet.
pub fn for_trip(trip: Trip, as_of: Date) -> Bill? {
  claim match trip.movement.span(as_of) {
    none => result is none
    some(span) => result is some(bill)
      and bill.container == trip.movement.container
      and bill.customer == trip.movement.customer
      and bill.charges == charges.price(trip.contract.terms, span, trip.relief())
  }

  movement = trip.movement
  span = try movement.span(as_of)
  Bill {
    container: movement.container,
    customer: movement.customer,
    contract: trip.contract.id,
    discharged: movement.discharged,
    through: Date.from_day_number(span.last),
    is_open: movement.is_open(as_of),
    charges: charges.price(trip.contract.terms, span, trip.relief()),
  }
}

pub fn total(bills: [Bill]) -> Money {
  claim if succeeds { result.units == bills.sum(bill => bill.charges.total.units) }

  var sum: Money = 0
  for bill in bills {
    sum = sum.checked_add(bill.charges.total) else fail TotalTooLarge {}
  }

  sum
}
