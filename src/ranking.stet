// Ranks open containers by what another day would cost.
import time { Date }
import ./bill
import ./charges
import ./ledger { Side, Span }
import ./tariff { Money }
import ./trip { Trip }

// The calendar's last date has no next day to price.
pub type Today = Date where it.day_number() < 2_932_896, "must be before 9999-12-31"

// `next_day` is what tomorrow adds to `so_far`, if the container stays where it is.
pub data OpenContainer {
  container: Text,
  customer: Text,
  side: Side,
  so_far: Money,
  next_day: Money,
}

// The dearest next day is first. Ties go to the larger bill, and then by container number.
pub fn rank(trips: [Trip], today: Today) -> List<OpenContainer> {
  claim is_permutation(result, trips.filter_map(trip => if_open(trip, today)))
  claim every i in 1..result.size { result[i - 1].next_day >= result[i].next_day }

  var open = trips.filter_map(trip => if_open(trip, today))
  open.sort_with(
    (a, b) => (b.next_day, b.so_far, a.container[..]) < (a.next_day, a.so_far, b.container[..])
  )
  open
}

fn if_open(trip: Trip, today: Today) -> OpenContainer? {
  claim (result is not none)
    == (trip.movement.span(today) is not none and trip.movement.is_open(today))

  movement = trip.movement
  if not movement.is_open(today) { return none }

  span = try movement.span(today)
  so_far = charges.price(trip.contract.terms, span, trip.relief()).total
  longer = charges.price(trip.contract.terms, Span { ..span, last: span.last + 1 }, trip.relief())
  OpenContainer {
    container: movement.container,
    customer: movement.customer,
    side: if span.gate_out is none { :inside } else { :outside },
    so_far,
    next_day: longer.total - so_far,
  }
}

// Unless the container leaves the terminal tomorrow, the forecast is what tomorrow's bill adds.
pub proof fn forecast_comes_true(trip: Trip, today: Today, tomorrow: Date) {
  require tomorrow.day_number() == today.day_number() + 1
  require not (trip.movement.gate_out is some(left) and left.day_number() == tomorrow.day_number())

  claim if if_open(trip, today) is some(open) {
    bill.for_trip(trip, today) is some(now)
      and bill.for_trip(trip, tomorrow) is some(next)
      and open.container == now.container
      and open.so_far == now.charges.total
      and open.next_day.units == next.charges.total.units - now.charges.total.units
  }
}
