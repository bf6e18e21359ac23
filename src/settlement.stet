// What it means for new invoices to be right, as NOTES.md has it. This is for claims, and shares
// nothing with the code in invoicing.stet, so that one slip can't change both.
import time { Date }
import ./consistency { sign_of, times_invoiced }
import ./invoice { Invoice, InvoiceLine }
import ./owed
import ./records { Records }
import ./tally { Fee }
import ./trip { Trip }

// With no list of names, the run is for everyone.
pub spec fn is_chosen(customer: Text, customers: List<Text>?) -> Bool {
  if customers is some(names) { names.has(customer) } else { true }
}

pub spec fn is_a_customer(name: Text, records: Records) -> Bool {
  (any movement in records.movements { movement.customer == name })
    or (any contract in records.contracts { contract.customer == name })
    or (any issued in records.invoices { issued.customer == name })
    or (records.customers is some(listed) and listed.has(name))
}

pub spec fn are_known(customers: List<Text>?, records: Records) -> Bool {
  if customers is some(names) {
    every name in names { is_a_customer(name, records) }
  } else {
    true
  }
}

pub spec fn are_right(
  new: [Invoice],
  on_record: [Invoice],
  trips: [Trip],
  as_of: Date,
  customers: List<Text>?,
) -> Bool {
  settle(on_record + new, trips, as_of, customers)
    and add_up_to_bills(on_record + new, trips, as_of, customers)
    and (every issued in new { is_chosen(issued.customer, customers) })
    and are_laid_out(new, as_of)
    and have_longest_lines(new)
    and if new.first() is some(first) { is_highest(first.number - 1, on_record) }
}

// Says whether each of these customers' items that's owed stands invoiced exactly once, and no
// other of theirs does.
pub spec fn settle(
  invoices: [Invoice],
  trips: [Trip],
  as_of: Date,
  customers: List<Text>?,
) -> Bool {
  every fee: Fee {
    every day: Int {
      if is_chosen(fee.customer, customers) {
        times_invoiced(invoices, fee, day) == Int(owed.is_owed(trips, as_of, fee, day))
      }
    }
  }
}

pub spec fn add_up_to_bills(
  invoices: [Invoice],
  trips: [Trip],
  as_of: Date,
  customers: List<Text>?,
) -> Bool {
  every customer: Text {
    if is_chosen(customer, customers) {
      invoiced_to(customer, invoices) == owed.billed_to(customer, trips, as_of)
    }
  }
}

// Says whether `standing` is on record for a customer who isn't chosen, while a chosen one is due
// to be charged for the same container and day.
pub spec fn is_in_the_way(
  standing: Fee,
  day: Int,
  on_record: [Invoice],
  trips: [Trip],
  as_of: Date,
  customers: List<Text>?,
) -> Bool {
  not is_chosen(standing.customer, customers)
    and times_invoiced(on_record, standing, day) > 0
    and any due: Fee {
      is_chosen(due.customer, customers)
        and due.container == standing.container
        and owed.is_owed(trips, as_of, due, day)
        and times_invoiced(on_record, due, day) == 0
    }
}

// What a customer's invoices add up to, in hundredths.
pub spec fn invoiced_to(customer: Str, invoices: [Invoice]) -> Int {
  invoices.sum(issued => if issued.customer == customer { issued.total.units } else { 0 })
}

pub spec fn is_highest(number: Int, invoices: [Invoice]) -> Bool {
  (every issued in invoices { issued.number <= number })
    and if invoices.is_empty() {
      number == 0
    } else {
      any issued in invoices { issued.number == number }
    }
}

// Says whether there's one invoice for each of their customers, numbered in order of name.
pub spec fn are_laid_out(invoices: [Invoice], date: Date) -> Bool {
  (every at, issued in invoices {
    issued.number == invoices[0].number + at and is_laid_out(issued, date)
  }) and every at in 1..invoices.size { invoices[at - 1].customer < invoices[at].customer }
}

pub spec fn is_laid_out(issued: Invoice, date: Date) -> Bool {
  opaque
  issued.date == date
    and issued.total.units == issued.lines.sum(line => line.amount.units)
    and not issued.lines.is_empty()
    and every at in 1..issued.lines.size { may_precede(issued.lines[at - 1], issued.lines[at]) }
}

pub spec fn may_precede(a: InvoiceLine, b: InvoiceLine) -> Bool {
  if a.container != b.container { return a.container < b.container }
  if a.first != b.first { return a.first < b.first }
  if sign_of(a) != sign_of(b) { return a.days < 0 }
  if a.side != b.side { return a.side is :inside }
  if a.tier != b.tier { return a.tier < b.tier }
  a.rate <= b.rate
}

pub spec fn have_longest_lines(invoices: [Invoice]) -> Bool {
  every issued in invoices {
    every line in issued.lines { is_longest(line, fee_of(line, issued.customer), invoices) }
  }
}

// Says whether nothing undoes or repeats the line's items, and it couldn't be a day longer.
pub spec fn is_longest(line: InvoiceLine, fee: Fee, invoices: [Invoice]) -> Bool {
  opaque
  first = line.first.day_number()
  last = line.last.day_number()

  consistency.adds_up(line, line.last)
    and (every day: Int {
      if first <= day <= last { times_invoiced(invoices, fee, day) == sign_of(line) }
    })
    and times_invoiced(invoices, fee, first - 1) != sign_of(line)
    and times_invoiced(invoices, fee, last + 1) != sign_of(line)
}

pub spec fn fee_of(line: InvoiceLine, customer: Text) -> Fee {
  Fee { customer, container: line.container, side: line.side, tier: line.tier, rate: line.rate }
}

pub spec fn fits(hundredths: Int) -> Bool { Int.min_value() <= hundredths <= Int.max_value() }

// Below this, there are numbers left for more invoices than a list can hold.
pub spec fn is_near_the_end(number: Int) -> Bool { number > 9_000_000_000_000_000_000 }
