// Lemmas for the claims in pricing_rules.stet.
part of pricing_rules

proof fn bills_follow_movements(bills: [Bill], trips: [Trip], movements: [Movement], as_of: Date) {
  require bill.are_for(bills, trips, as_of)
  require trips.size == movements.size, every i, trip in trips { trip.movement == movements[i] }
  claim are_one_each(bills, begun(movements, as_of), as_of)

  begun_trips(trips, as_of)
}

proof fn begun_trips(trips: [Trip], as_of: Date) {
  claim trips.filter(trip => trip.movement.has_begun(as_of)).map(trip => trip.movement)
    == begun(trips.map(trip => trip.movement), as_of)
}

proof fn bills_are_apart(bills: [Bill], movements: [Movement], as_of: Date) {
  require are_one_each(bills, movements, as_of), are_apart(movements)
  claim share_no_day(bills)
}

proof fn open_trips(trips: [Trip], as_of: Date) {
  spec open = trips.filter(trip => trip.movement.is_under_way(as_of))
  spec movements = trips.map(trip => trip.movement)
  claim open.map(trip => Text(trip.movement.container)) == open_containers(movements, as_of)

  // Without this step, the search is long.
  prove open.map(trip => trip.movement)
    == movements.filter(movement => movement.is_under_way(as_of))
}

proof fn one_open_trip_each(movements: [Movement], as_of: Date) {
  require are_apart(movements), every movement in movements { movement.is_under_way(as_of) }
  claim movements.map(movement => Text(movement.container)).all_distinct(container => container)
}

proof fn stay_apart(movements: [Movement], keep: fn(Movement) -> Bool) {
  require are_apart(movements)
  claim are_apart(movements.filter(keep))
}

proof fn all_add_up(days: [PricedDay], bills: [Bill], trips: [Trip], container: Str, as_of: Date) {
  require bill.are_for(bills, trips, as_of)
  require diary.are_for_all(days, trip.of_container(trips, container), as_of)
  claim add_up(days, bills, container)

  bills_and_trips_pair_up(bills, trips, as_of)
  prove every bill in bills {
    every trip in trips {
      if bill.container == container and bill.is_for(trip, as_of) { add_up_to(days, bill) }
    }
  } by {
    one_adds_up(days, bill, trip, as_of)
  }
}

proof fn one_adds_up(days: [PricedDay], bill: Bill, trip: Trip, as_of: Date) {
  spec own_days = diary.between(days, bill.discharged, bill.through)

  require bill.is_for(trip, as_of), diary.are_for(own_days, trip, as_of)

  claim add_up_to(days, bill)

  diary.trip_adds_up(own_days, trip, as_of, :amount)
  prove every figure: Figure { figure.of_days(own_days) == figure.of_charges(bill.charges) } by {
    diary.trip_adds_up(own_days, trip, as_of, figure)
  }
}

proof fn bills_and_trips_pair_up(bills: [Bill], trips: [Trip], as_of: Date) {
  require bill.are_for(bills, trips, as_of)
  claim every bill in bills {
    any trip in trips { bill.is_for(trip, as_of) }
  }

  claim every trip in trips {
    if trip.movement.has_begun(as_of) {
      any bill in bills { bill.is_for(trip, as_of) }
    }
  }

  spec billed = trips.filter(trip => trip.movement.has_begun(as_of))
  prove every i, trip in billed { bills[i].is_for(trip, as_of) }
}

proof fn has_own_refusals(trip: Trip, movement: Movement, records: Records, date: Date) {
  require trip.is_for(movement, records)
  claim trip.refusals.has(date.day_number()) == was_refused(records, movement.container, date)
}

proof fn has_each_date(days: [PricedDay], trip: Trip, date: Date, as_of: Date) {
  spec own_days = diary.between(days, trip.movement.discharged, trip.movement.last_day(as_of))

  require diary.are_for(own_days, trip, as_of), diary.has_date(trip, date, as_of)

  claim any day in days { day.date == date }

  prove own_days[date.day_number() - trip.movement.discharged.day_number()].date == date
}

proof fn has_real_holds(trip: Trip, movement: Movement, records: Records, date: Date) {
  require consistency.are_consistent(records), trip.is_for(movement, records)
  claim if trip.relief().has_hold_on(date.day_number()) {
    was_held(records, movement.container, date)
  }
}

proof fn covers_one_at_most(hold: Hold, movements: [Movement], as_of: Date) {
  spec billed = begun(movements, as_of)

  require consistency.is_plausible(hold, movements)

  claim every i, a in billed {
    every j, b in billed {
      if consistency.covers_a_day(hold, a) and consistency.covers_a_day(hold, b) { i == j }
    }
  }

  prove billed.count(movement => consistency.covers_a_day(hold, movement)) <= 1
}

spec fn has_more_relief(a: Trip, b: Trip) -> Bool {
  opaque
  a.movement == b.movement
    and a.contract == b.contract
    and clock_rules.covers(a.relief(), b.relief())
}

proof fn gets_more_relief(a: Trip, b: Trip, movement: Movement, more: Records, less: Records) {
  require reports_more(more, less), a.is_for(movement, more), b.is_for(movement, less)
  claim has_more_relief(a, b)

  prove a.contract == b.contract
  prove every day in b.refusals { a.refusals.has(day) }
  prove every hold in b.holds { a.holds.has(hold) }
}

proof fn all_cost_no_more(after: [Bill], before: [Bill], a: [Trip], b: [Trip], as_of: Date) {
  require bill.are_for(after, a, as_of), bill.are_for(before, b, as_of)
  require a.size == b.size, every i in 0..a.size { has_more_relief(a[i], b[i]) }
  claim are_no_larger(after, before)

  spec billed_a = a.filter(trip => trip.movement.has_begun(as_of))
  spec billed_b = b.filter(trip => trip.movement.has_begun(as_of))
  stay_paired(a, b, as_of)
  prove every i in 0..after.size { after[i].charges.total <= before[i].charges.total } by {
    one_costs_no_more(after[i], before[i], billed_a[i], billed_b[i], as_of)
  }
}

proof fn stay_paired(a: [Trip], b: [Trip], as_of: Date) {
  spec billed_a = a.filter(trip => trip.movement.has_begun(as_of))
  spec billed_b = b.filter(trip => trip.movement.has_begun(as_of))

  require a.size == b.size, every i in 0..a.size { has_more_relief(a[i], b[i]) }
  decreases a.size

  claim billed_a.size == billed_b.size
    and every i in 0..billed_a.size { has_more_relief(billed_a[i], billed_b[i]) }

  if a.size > 0 { stay_paired(a[..a.size - 1], b[..b.size - 1], as_of) }
}

proof fn one_costs_no_more(after: Bill, before: Bill, a: Trip, b: Trip, as_of: Date) {
  require after.is_for(a, as_of), before.is_for(b, as_of), has_more_relief(a, b)
  claim after.charges.total <= before.charges.total

  if a.movement.span(as_of) is some(span) {
    clock_rules.relief_never_raises_a_bill(a.contract.terms, span, a.relief(), b.relief())
  }
}

proof fn row_comes_true(
  row: OpenContainer,
  trip: Trip,
  trips: [Trip],
  now: [Bill],
  next: [Bill],
  today: Today,
  tomorrow: Date,
) {
  require tomorrow.day_number() == today.day_number() + 1, trip.movement.gate_out != tomorrow
  require row.is_for(trip, today), any other in trips { identical(other, trip) }
  require bill.are_for(now, trips, today), bill.are_for(next, trips, tomorrow)
  claim comes_true(row, now, next)

  bills_and_trips_pair_up(now, trips, today)
  bills_and_trips_pair_up(next, trips, tomorrow)
}

proof fn row_foretells_a_charge(
  row: OpenContainer,
  trip: Trip,
  trips: [Trip],
  bills: [Bill],
  today: Today,
  tomorrow: Date,
  later: Date,
) {
  require tomorrow.day_number() == today.day_number() + 1, tomorrow <= later
  require not has_move(trip.movement, tomorrow, later)
  require row.is_for(trip, today), any other in trips { identical(other, trip) }
  require bill.are_for(bills, trips, later)
  claim charge_comes_true(row, bills, today, later)

  bills_and_trips_pair_up(bills, trips, later)
  prove every bill in bills {
    if bill.is_for(trip, later) {
      bill.through == later and grows_as_foretold(row, bill, today)
    }
  } by {
    one_grows_as_foretold(row, bill, trip, today, tomorrow, later)
  }
}

proof fn one_grows_as_foretold(
  row: OpenContainer,
  bill: Bill,
  trip: Trip,
  today: Today,
  tomorrow: Date,
  later: Date,
) {
  require tomorrow.day_number() == today.day_number() + 1, tomorrow <= later
  require not has_move(trip.movement, tomorrow, later)
  require row.is_for(trip, today), bill.is_for(trip, later)
  claim bill.through == later and grows_as_foretold(row, bill, today)

  if trip.movement.span(today) is some(span) {
    prove trip.movement.span(later) == Span { ..span, last: later.day_number() }
    prove bill.charges.total.units - row.so_far.units
      == ranking.growth_by(later.day_number(), span, trip.contract.terms, trip.relief())
  }
}
