// Lemmas for the claims in diary.stet.
part of diary

proof fn clock_adds_up(
  days: [PricedDay],
  entries: [Entry],
  side: Side,
  tariff: Tariff,
  clock: ClockCharges,
  figure: Figure,
) {
  require show(days, entries, side, tariff), clock.sums_up(entries, tariff)
  claim figure.of_days(days) == figure.of_clock(clock)

  // Taking one figure at a time keeps the search short.
  match figure {
    :days(:free) => prove figure.of_days(days) == clock.free_days
    :days(:excused) => prove figure.of_days(days) == clock.excused_days
    :days(:charged) => prove figure.of_days(days) == clock.charged_days
    :amount => prove figure.of_days(days) == clock.amount.units
  }
}

pub proof fn trip_adds_up(days: [PricedDay], trip: Trip, as_of: Date, figure: Figure) {
  require are_for(days, trip, as_of)
  claim figure.of_days(days) == figure.of_trip(trip, as_of)

  if trip.movement.span(as_of) is some(span) {
    spec terms = trip.contract.terms
    spec clocks = timeline.run(terms, span, trip.relief())
    spec billed = charges.price(terms, span, trip.relief())
    spec gate = clocks.inside.size
    clock_adds_up(
      days[..gate],
      clocks.inside,
      :inside,
      terms.tariff(:inside),
      billed.inside,
      figure,
    )
    clock_adds_up(
      days[gate..],
      clocks.outside,
      :outside,
      terms.tariff(:outside),
      billed.outside,
      figure,
    )
  }
}

proof fn trip_is_in_order(days: [PricedDay], trip: Trip, as_of: Date) {
  require are_for(days, trip, as_of)
  claim are_in_order(days)
  claim every day in days { day.belongs_to(trip, as_of) }
}

proof fn one_more_trip(
  days: [PricedDay],
  more: [PricedDay],
  trips: [Trip],
  next: Trip,
  as_of: Date,
) {
  require are_for_all(days, trips, as_of), are_for(more, next, as_of)
  require every trip in trips { consistency.ends_before(trip.movement, next.movement) }
  claim are_for_all(days + more, trips + [next], as_of)

  trip_is_in_order(more, next, as_of)
  prove every day in days { day.date < next.movement.discharged }
  prove during(more, next, as_of) == more
  prove during(days + more, next, as_of) == more
  prove every trip in trips {
    during(days + more, trip, as_of) == during(days, trip, as_of)
  } by {
    prove during(more, trip, as_of) == []
  }
}

proof fn order_is_ignored(days: [PricedDay], a: [Trip], b: [Trip], as_of: Date) {
  require are_for_all(days, a, as_of), is_permutation(a, b)
  claim are_for_all(days, b, as_of)
}
