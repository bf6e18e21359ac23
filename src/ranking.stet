// Ranks open containers by what another day would cost.
part proofs/ranking

import time { Date }
import ./charges
import ./clock { Entry }
import ./clock_rules
import ./dates { Day, latest_day }
import ./relief { Relief }
import ./tariff { Money }
import ./terms { Side, Terms }
import ./timeline { Span }
import ./trip { Trip }

const days_ahead = 60  // how far to look for the next charge

// The calendar's last date has no next day to price.
pub type Today = Date where it.day_number() < latest_day, "must be before 9999-12-31"

pub data NextCharge { date: Date, amount: Money }

// If the container stays where it is, `next_day` is what tomorrow adds to `so_far`, and
// `next_charge` is the first of the next 60 days that adds anything.
pub data OpenContainer {
  container: Text,
  customer: Text,
  side: Side,
  so_far: Money,
  next_day: Money,
  next_charge: NextCharge? = none,
}

// Says whether every part of this row is right.
internal spec fn OpenContainer.is_for(self, trip: Trip, today: Today) -> Bool {
  terms = trip.contract.terms
  has_left = trip.movement.gate_out is some(left) and left <= today

  trip.movement.is_under_way(today)
    and @container == trip.movement.container
    and @customer == trip.movement.customer
    and (@side is :outside) == has_left
    and trip.movement.span(today) is some(span)
    and span.last == today.day_number()
    and @so_far == charges.price(terms, span, trip.relief()).total
    and @so_far.units == charges.span_cost(terms, span, trip.relief())
    and @next_day.units == growth_by(span.last + 1, span, terms, trip.relief())
    and is_next_charge(@next_charge, span, terms, trip.relief())
}

// What the days after the span add to its bill by the end of `day`, in hundredths.
internal spec fn growth_by(day: Day, span: Span, terms: Terms, relief: Relief) -> Int {
  opaque
  if day < span.last { return 0 }
  charges.span_cost(terms, Span { ..span, last: day }, relief)
    - charges.span_cost(terms, span, relief)
}

// Says whether the bill stays as it is until the charge's date, and then grows by just its amount.
// With no charge, it has to stay as it is for 60 days.
internal spec fn is_next_charge(
  next: NextCharge?,
  span: Span,
  terms: Terms,
  relief: Relief,
) -> Bool {
  opaque
  match next {
    none => every day: Day {
      if day <= span.last + 60 { growth_by(day, span, terms, relief) == 0 }
    }
    some(charge) => span.last < charge.date.day_number() <= span.last + 60
      and charge.amount > 0
      and growth_by(charge.date.day_number(), span, terms, relief) == charge.amount.units
      and every day: Day {
        if day < charge.date.day_number() { growth_by(day, span, terms, relief) == 0 }
      }
  }
}

// The dearest next day is first. Ties go to the earlier next charge, then to the dearer one, then
// to the larger bill, and then by container number.
pub spec fn are_in_order(rows: [OpenContainer]) -> Bool {
  every i in 1..rows.size { may_precede(rows[i - 1], rows[i]) }
}

spec fn may_precede(a: OpenContainer, b: OpenContainer) -> Bool {
  if a.next_day != b.next_day { return a.next_day > b.next_day }
  if (a.next_charge is none) != (b.next_charge is none) { return b.next_charge is none }
  if a.next_charge is some(first) and b.next_charge is some(second) {
    if first.date != second.date { return first.date < second.date }
    if first.amount != second.amount { return first.amount > second.amount }
  }

  if a.so_far != b.so_far { return a.so_far > b.so_far }
  a.container <= b.container
}

// Says whether these are the right rows, one for each open trip, in any order.
pub spec fn are_for(rows: [OpenContainer], trips: [Trip], today: Today) -> Bool {
  open = trips.filter(trip => trip.movement.is_under_way(today))
  is_permutation(rows.map(row => row.container), open.map(trip => Text(trip.movement.container)))
    and every row in rows {
      any trip in trips { row.is_for(trip, today) }
    }
}

pub fn rank(trips: [Trip], today: Today) -> List<OpenContainer> {
  claim is_permutation(result, trips.filter_map(trip => if_open(trip, today)))
  claim are_for(result, trips, today)
  claim are_in_order(result)

  var open = trips.filter_map(trip => if_open(trip, today))
  spec unsorted = open
  prove unsorted.map(row => row.container)
    == trips
      .filter(trip => trip.movement.is_under_way(today))
      .map(trip => Text(trip.movement.container))
  open.sort_with(comes_before)
  proof permutation_map(open, unsorted, row => row.container)  // Sorting loses no container.
  open
}

fn comes_before(a: OpenContainer, b: OpenContainer) -> Bool {
  (b.next_day, a.charge_day(), b.charge_amount(), b.so_far, a.container[..])
    < (a.next_day, b.charge_day(), a.charge_amount(), a.so_far, b.container[..])
}

// No next charge sorts as a charge of nothing after the end of the calendar.
fn OpenContainer.charge_day(self) -> Int {
  if @next_charge is some(charge) { charge.date.day_number() } else { latest_day + 1 }
}

fn OpenContainer.charge_amount(self) -> Money { @next_charge?.amount else 0 }

internal fn if_open(trip: Trip, today: Today) -> OpenContainer? {
  claim (result is not none) == trip.movement.is_under_way(today)
  claim if result is some(row) { row.is_for(trip, today) }

  movement = trip.movement
  if not movement.is_open(today) { return none }

  span = try movement.span(today)
  next_charge = first_charge_after(span, trip.contract.terms, trip.relief())
  OpenContainer {
    container: movement.container,
    customer: movement.customer,
    side: if span.gate_out is none { :inside } else { :outside },
    so_far: charges.price(trip.contract.terms, span, trip.relief()).total,
    next_day: match next_charge {
      some(charge) if charge.date.day_number() == span.last + 1 => charge.amount
      else => 0
    },
    next_charge,
  }
}

// Runs the clocks on past the end of the span, with the container left where it is.
fn first_charge_after(span: Span, terms: Terms, relief: Relief) -> NextCharge? {
  claim is_next_charge(result, span, terms, relief)

  longer = Span { ..span, last: min(span.last + days_ahead, latest_day) }
  days = timeline.run(terms, longer, relief)
  entries = if span.gate_out is none { days.inside } else { days.outside }
  tariff = terms.tariff(if span.gate_out is none { :inside } else { :outside })
  for at, entry in entries.last_items(longer.last - span.last) {
    invariant every day: Day {
      if day <= span.last + at { growth_by(day, span, terms, relief) == 0 }
    }

    proof a_day_ahead_adds_its_cost(entry, at, span, longer, terms, relief)
    if entry.status is :charged(index) and tariff.tiers[index].rate > 0 {
      return NextCharge { date: Date.from_day_number(entry.day), amount: tariff.tiers[index].rate }
    }
  }

  none
}
