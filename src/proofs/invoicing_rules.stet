// Lemmas for the claims in invoicing_rules.stet.
part of invoicing_rules

spec fn are_for(trips: [Trip], movements: [Movement]) -> Bool {
  trips.size == movements.size and every i, matched in trips { matched.movement == movements[i] }
}

proof fn same_trips(a: Records, b: Records) {
  require identical(a, Records {
    ..b,
    invoices: a.invoices,
    withdrawn_containers: a.withdrawn_containers,
  })

  claim if trip.match_up(a) returns first and trip.match_up(b) returns second {
    identical(first, second)
  }
}

proof fn order_is_ignored(a: [Invoice], b: [Invoice]) {
  require is_permutation(a, b)
  claim every fee: Fee {
    every day: Int { times_invoiced(a, fee, day) == times_invoiced(b, fee, day) }
  }

  claim consistency.have_own_numbers(a) == consistency.have_own_numbers(b)
}

proof fn others_get_nothing(new: [Invoice], customers: List<Text>?) {
  require every issued in new { is_chosen(issued.customer, customers) }
  claim every fee: Fee {
    every day: Int {
      if not is_chosen(fee.customer, customers) { times_invoiced(new, fee, day) == 0 }
    }
  }
}

proof fn stay_good(
  before: Records,
  after: Records,
  new: [Invoice],
  trips: [Trip],
  as_of: Date,
  customers: List<Text>?,
) {
  require copies_in(after, before, new),
    consistency.has_good_invoices(before),
    are_for(trips, before.movements)
  require settlement.are_right(new, before.invoices, trips, as_of, customers),
    every issued in before.invoices { issued.date <= as_of }
  require every issued in new { issued.currency == before.currency }
  claim consistency.has_good_invoices(after)

  order_is_ignored(after.invoices, before.invoices + new)
  others_get_nothing(new, customers)
  prove every issued in new {
    every line in issued.lines {
      consistency.adds_up(line, as_of) and consistency.may_be_invoiced(line.container, before)
    }
  } by {
    line_is_sound(line, issued.customer, new, before, trips, as_of, customers)
  }
}

// A new line's last item is either owed or on record, and both are past days of a known or
// withdrawn container.
proof fn line_is_sound(
  line: InvoiceLine,
  customer: Text,
  new: [Invoice],
  records: Records,
  trips: [Trip],
  as_of: Date,
  customers: List<Text>?,
) {
  spec fee = settlement.fee_of(line, customer)
  spec day = line.last.day_number()

  require settlement.is_longest(line, fee, new),
    is_chosen(customer, customers),
    settlement.settle(records.invoices + new, trips, as_of, customers),
    are_for(trips, records.movements)
  require every issued in records.invoices {
    issued.date <= as_of and consistency.is_sound(issued, records)
  }

  claim consistency.adds_up(line, as_of) and consistency.may_be_invoiced(line.container, records)

  if not owed.is_owed(trips, as_of, fee, day) { is_on_a_line(records.invoices, fee, day) }
}

proof fn is_on_a_line(invoices: [Invoice], fee: Fee, day: Int) {
  require times_invoiced(invoices, fee, day) != 0
  claim any issued in invoices {
    any line in issued.lines { consistency.has_item(line, fee, day) }
  }
}

proof fn owed_if_charged(
  fee: Fee,
  day: Int,
  days: [PricedDay],
  trips: [Trip],
  movements: [Movement],
  as_of: Date,
) {
  require are_for(trips, movements),
    diary.are_for_all(days, trip.of_container(trips, fee.container), as_of)
  claim owed.is_owed(trips, as_of, fee, day) == is_charged(fee, day, days, movements, as_of)

  prove every matched in trips {
    owed.is_owed_for(matched, as_of, fee, day)
      == is_charged(fee, day, days, [matched.movement], as_of)
  } by {
    one_owed_if_charged(fee, day, days, matched, as_of)
  }
}

proof fn one_owed_if_charged(fee: Fee, day: Int, days: [PricedDay], trip: Trip, as_of: Date) {
  spec own_days = diary.between(days, trip.movement.discharged, trip.movement.last_day(as_of))

  require if trip.movement.container == fee.container { diary.are_for(own_days, trip, as_of) }

  claim owed.is_owed_for(trip, as_of, fee, day)
    == is_charged(fee, day, days, [trip.movement], as_of)

  if trip.movement.container == fee.container {
    owed.shown_if_owed(own_days, trip, as_of, fee, day)
  }
}

proof fn bills_add_up(bills: [Bill], trips: [Trip], as_of: Date, customer: Text) {
  require bill.are_for(bills, trips, as_of)
  claim owed.billed_to(customer, trips, as_of)
    == bills.sum(bill => if bill.customer == customer { bill.charges.total.units } else { 0 })

  spec begun = trips.filter(trip => trip.movement.has_begun(as_of))

  prove owed.billed_to(customer, trips, as_of) == owed.billed_to(customer, begun, as_of)
  prove every i, bill in bills {
    bill.customer == begun[i].movement.customer
      and bill.charges.total.units == owed.cost_of(begun[i], as_of)
  }
}
