// The rules that are proved of `invoice`, in terms of the records and the library's other calls.
part proofs/invoicing_rules

import time { Date }
import ./bill { Bill }
import ./consistency { times_invoiced }
import ./dates { Day }
import ./diary { PricedDay }
import ../free_days
import ./invoice { Invoice, InvoiceLine }
import ./movement { Movement }
import ./owed
import ./ranking { Today }
import ./records { Records }
import ./settlement { invoiced_to, is_chosen }
import ./tally { Fee }
import ./trip { Trip }

spec fn differ_only_in_invoices(a: Records, b: Records) -> Bool {
  identical(a, Records { ..b, invoices: a.invoices })
}

// Says whether `after` is `before` with the new invoices copied in, in any order.
spec fn copies_in(after: Records, before: Records, new: [Invoice]) -> Bool {
  differ_only_in_invoices(after, before) and is_permutation(after.invoices, before.invoices + new)
}

pub proof fn new_invoices_are_accepted(
  before: Records,
  after: Records,
  as_of: Date,
  customers: List<Text>?,
) {
  claim if free_days.invoice(before, as_of, customers) returns new
      and copies_in(after, before, new.invoices) {
    trip.can_be_priced(after)
  }

  if free_days.invoice(before, as_of, customers) returns new
      and copies_in(after, before, new.invoices) {
    stay_good(before, after, new.invoices, trip.match_up(before), as_of, customers)
  }
}

pub proof fn invoicing_again_gives_nothing(
  before: Records,
  after: Records,
  as_of: Date,
  customers: List<Text>?,
) {
  claim if free_days.invoice(before, as_of, customers) returns new
      and copies_in(after, before, new.invoices) {
    free_days.invoice(after, as_of, customers).invoices.is_empty()
  }

  if free_days.invoice(before, as_of, customers) returns new
      and copies_in(after, before, new.invoices) {
    new_invoices_are_accepted(before, after, as_of, customers)
    same_trips(after, before)
    order_is_ignored(after.invoices, before.invoices + new.invoices)
    prove every issued in after.invoices { issued.date <= as_of }
    prove settlement.settle(after.invoices, trip.match_up(before), as_of, customers)
  }
}

// Says whether the diary charges just this item, on one of that customer's trips.
spec fn is_charged(
  fee: Fee,
  day: Int,
  days: [PricedDay],
  movements: [Movement],
  as_of: Date,
) -> Bool {
  (any priced in days { owed.shows(priced, fee, day) }) and any movement in movements {
    owed.is_named_by(movement, fee)
      and movement.discharged.day_number() <= day <= movement.last_day(as_of).day_number()
  }
}

// `days` fails only for a container with no movement, which the next claim covers.
pub proof fn each_day_stands_once(
  records: Records,
  as_of: Date,
  customers: List<Text>?,
  fee: Fee,
  day: Int,
) {
  claim if free_days.invoice(records, as_of, customers) returns new
      and is_chosen(fee.customer, customers)
      and free_days.days(records, as_of, fee.container) returns listing {
    times_invoiced(records.invoices + new.invoices, fee, day)
      == Int(is_charged(fee, day, listing.days, records.movements, as_of))
  }

  if free_days.invoice(records, as_of, customers) returns _
      and free_days.days(records, as_of, fee.container) returns listing {
    owed_if_charged(fee, day, listing.days, trip.match_up(records), records.movements, as_of)
  }
}

// So whatever stood for a withdrawn number is credited, once, and nothing is charged to it.
pub proof fn nothing_stands_without_a_movement(
  records: Records,
  as_of: Date,
  customers: List<Text>?,
  fee: Fee,
  day: Day,
) {
  require every movement in records.movements { movement.container != fee.container }
  claim if free_days.invoice(records, as_of, customers) returns new
      and is_chosen(fee.customer, customers) {
    times_invoiced(records.invoices + new.invoices, fee, day) == 0
  }

  if free_days.invoice(records, as_of, customers) returns _ {
    prove every matched in trip.match_up(records) { not owed.is_owed_for(matched, as_of, fee, day) }
  }
}

pub proof fn invoices_add_up_to_the_bills(
  records: Records,
  as_of: Date,
  customers: List<Text>?,
  customer: Text,
) {
  claim if free_days.invoice(records, as_of, customers) returns new
      and is_chosen(customer, customers)
      and free_days.charges(records, as_of) returns statement {
    invoiced_to(customer, records.invoices + new.invoices)
      == statement.bills.sum(bill => if bill.customer == customer {
        bill.charges.total.units
      } else {
        0
      })
  }

  if free_days.invoice(records, as_of, customers) returns _
      and free_days.charges(records, as_of) returns statement {
    bills_add_up(statement.bills, trip.match_up(records), as_of, customer)
  }
}

// No new line undoes another, so an item that's on one never comes to 0 here.
pub proof fn naming_changes_no_item(
  records: Records,
  as_of: Date,
  names: List<Text>,
  fee: Fee,
  day: Int,
) {
  claim if free_days.invoice(records, as_of, names) returns named
      and free_days.invoice(records, as_of) returns everyone {
    times_invoiced(named.invoices, fee, day)
      == if names.has(fee.customer) { times_invoiced(everyone.invoices, fee, day) } else { 0 }
  }

  if free_days.invoice(records, as_of, names) returns named {
    others_get_nothing(named.invoices, names)
  }
}

// Once the new invoices charge a container's day, it doesn't stand invoiced in any other way.
pub proof fn no_day_is_charged_twice(
  records: Records,
  as_of: Date,
  customers: List<Text>?,
  fee: Fee,
  other: Fee,
  day: Day,
) {
  require other != fee, other.container == fee.container
  claim if free_days.invoice(records, as_of, customers) returns new
      and times_invoiced(new.invoices, fee, day) > 0 {
    times_invoiced(records.invoices + new.invoices, fee, day) == 1
      and times_invoiced(records.invoices + new.invoices, other, day) == 0
  }

  if free_days.invoice(records, as_of, customers) returns new {
    others_get_nothing(new.invoices, customers)
    owed.one_item_a_day(trip.match_up(records), as_of)
  }
}

// If the later run succeeds, `invoices_add_up_to_the_bills` applies to it as to any other.
pub proof fn a_later_run_for_everyone_is_allowed(
  before: Records,
  after: Records,
  as_of: Date,
  names: List<Text>,
  later: Date,
) {
  require as_of <= later
  claim if free_days.invoice(before, as_of, names) returns new
      and copies_in(after, before, new.invoices) {
    trip.can_be_priced(after) and every issued in after.invoices { issued.date <= later }
  }

  new_invoices_are_accepted(before, after, as_of, names)
}

// Once an invoice is on record, every later one is in the currency that it was issued in, whatever
// else has changed. So nothing is credited in another.
pub proof fn the_currency_never_changes(
  before: Records,
  after: Records,
  as_of: Date,
  later: Date,
  customers: List<Text>?,
  later_customers: List<Text>?,
) {
  claim if free_days.invoice(before, as_of, customers) returns first
      and (any issued in first.invoices { after.invoices.has(issued) })
      and free_days.invoice(after, later, later_customers) returns next {
    next.currency == first.currency
      and every issued in next.invoices { issued.currency == first.currency }
  }
}

// This covers an invoice that was entered by hand, too.
pub proof fn no_other_currency_is_on_record(records: Records, as_of: Date, customers: List<Text>?) {
  claim if free_days.invoice(records, as_of, customers) returns new {
    every issued in records.invoices {
      if issued.currency is some(currency) { currency == new.currency }
    }
  }
}

pub proof fn invoices_change_no_price(
  a: Records,
  b: Records,
  as_of: Date,
  today: Today,
  container: Str,
) {
  require differ_only_in_invoices(a, b), trip.can_be_priced(a), trip.can_be_priced(b)
  claim if free_days.charges(a, as_of) returns statement {
    free_days.charges(b, as_of) == statement
  }

  claim free_days.rank(a, today) == free_days.rank(b, today)
  claim if free_days.days(a, as_of, container) returns listing {
    free_days.days(b, as_of, container) == listing
  }

  same_trips(a, b)
}

pub proof fn withdrawing_changes_no_answer(
  a: Records,
  b: Records,
  as_of: Date,
  today: Today,
  container: Str,
  customers: List<Text>?,
) {
  require identical(a, Records { ..b, withdrawn_containers: a.withdrawn_containers })
  require trip.can_be_priced(a), trip.can_be_priced(b)
  claim if free_days.charges(a, as_of) returns statement {
    free_days.charges(b, as_of) == statement
  }

  claim free_days.rank(a, today) == free_days.rank(b, today)
  claim if free_days.days(a, as_of, container) returns listing {
    free_days.days(b, as_of, container) == listing
  }

  claim if free_days.invoice(a, as_of, customers) returns new {
    free_days.invoice(b, as_of, customers) == new
  }

  same_trips(a, b)
}
