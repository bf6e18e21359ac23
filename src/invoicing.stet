// Works out the invoices that bring those on record into line with what's owed.
part proofs/invoicing

import time { Date }
import ./agreement { times_invoiced, times_on }
import ./invoice { Invoice, InvoiceLine, InvoiceNumber }
import ./owed
import ./records { Records }
import ./settlement { fits, invoiced_to }
import ./tally { Fee, Run }
import ./tariff { Money }
import ./trip { Trip }

pub type CannotInvoice =
  | later_invoice(number: Int, date: Date)
  | number_too_large
  | invoice_too_large(customer: Text)
  | total_too_large
  | unknown_customers(names: List<Text>)
  | invoiced_to_another(container: Text, date: Date, customer: Text)  // who isn't named

pub CannotInvoice is Shown {
  fn text(self) -> Text {
    match self {
      :later_invoice(number, date) =>
        "invoice {number} is dated {date}, so an earlier date can't be invoiced"
      :number_too_large => "the next invoice's number is too large to hold"
      :invoice_too_large(customer) => "the total of the invoice for {customer} is too large to hold"
      :total_too_large => "the sum of the new invoices is too large to hold"
      :unknown_customers(names) => "the records have no customer \"{names.join("\" or \"")}\""
      :invoiced_to_another(container, date, customer) =>
        "{container}, on {date}: still invoiced to \"{customer}\", "
          + "so name that customer too, or the day would be billed twice"
    }
  }
}

// A misspelled name would otherwise look like a customer who owes nothing.
pub fn check_names(names: [Text], records: Records) {
  var known = Set.of(records.customers else [])
  for movement in records.movements { known.add(movement.customer) }
  for issued in records.invoices { known.add(issued.customer) }
  known.extend(records.contracts.filter_map(contract => contract.customer))

  unknown = Set.of(names).difference(known)
  if not unknown.is_empty() {
    fail CannotInvoice.unknown_customers(unknown.keys().sorted())
  }
}

// Returns an invoice for each of `customers`, or of everyone, who has anything to be charged or
// credited.
pub fn issue(
  trips: [Trip],
  on_record: [Invoice],
  as_of: Date,
  customers: List<Text>?,
) -> List<Invoice> {
  proved require owed.are_apart(trips), have_right_figures(on_record)
  claim if succeeds { settlement.are_right(result, on_record, trips, as_of) }
  claim (fails CannotInvoice.later_invoice(_, _)) == any issued in on_record { as_of < issued.date }
  claim if fails CannotInvoice.invoice_too_large(customer) {
    not fits(owed.billed_to(customer, trips, as_of) - invoiced_to(customer, on_record))
  }

  claim if fails CannotInvoice.number_too_large {
    any issued in on_record { settlement.is_near_the_end(issued.number) }
  }

  claim never (fails CannotInvoice.total_too_large)
  claim if settlement.settle(on_record, trips, as_of)
      and every issued in on_record { issued.date <= as_of } {
    succeeds and result.is_empty()
  }

  // Going back would credit all the days since, as if they had never been owed.
  if on_record.max_by(issued => (issued.date, issued.number)) is some(latest)
      and as_of < latest.date {
    fail CannotInvoice.later_invoice(latest.number, latest.date)
  }

  highest = on_record.map(issued => Int(issued.number)).max() else 0
  var runs = changes(trips, on_record, as_of)
  if customers is some(names) { runs = for_named(runs, Set.of(names)) }
  prove if settlement.settle(on_record, trips, as_of) and runs.size > 0 {
    tally.count(runs, runs[0].fee, runs[0].first) == 0
  }

  invoices = for_customers(runs, highest, as_of)
  proof lines_are_longest(invoices, runs)
  invoices
}

pub fn total(invoices: [Invoice]) -> Money {
  spec exact = invoices.sum(issued => issued.total.units)
  claim succeeds == fits(exact)
  claim if succeeds { result.units == exact } else { fails CannotInvoice.total_too_large }

  invoice.sum_of(invoices.map(issued => issued.total)) else fail CannotInvoice.total_too_large
}

// Returns what's owed less what stands.
fn changes(trips: [Trip], on_record: [Invoice], as_of: Date) -> List<Run> {
  proved require owed.are_apart(trips), have_right_figures(on_record)
  claim tally.are_single(result) and every run in result { run.is_longest_in(result) }
  claim every fee: Fee {
    every day: Int {
      tally.count(result, fee, day)
        == Int(owed.is_owed(trips, as_of, fee, day)) - times_invoiced(on_record, fee, day)
    }
  }

  claim every customer: Text {
    tally.amount(result, customer)
      == owed.billed_to(customer, trips, as_of) - invoiced_to(customer, on_record)
  }

  undone = tally.opposites(invoice.runs_of(on_record))
  runs = undone + owed.for_trips(trips, as_of)
  tally.net(runs)
}

// Returns the named customers' changes. The rest wait for a later call.
fn for_named(runs: [Run], named: Set<Text>) -> List<Run> {
  own = runs.filter(run => named.has(run.fee.customer))

  // A day that has moved to a named customer can't be charged while its credit waits.
  charges = own.filter(run => run.times > 0)
  waiting = runs.filter(run => run.times < 0 and not named.has(run.fee.customer))
  if tally.find_overlap(charges, waiting) is some((charge, credit)) {
    date = Date.from_day_number(max(charge.first, credit.first))
    fail CannotInvoice.invoiced_to_another(charge.fee.container, date, credit.fee.customer)
  }

  own
}

fn for_customers(runs: [Run], highest: Int, date: Date) -> List<Invoice> {
  proved require tally.are_single(runs), highest >= 0
  claim never panics
  claim if succeeds {
    are_for(result, runs) and settlement.are_laid_out(result, date)
  }

  claim if succeeds and result.first() is some(first) { first.number == highest + 1 }
  claim if runs.is_empty() { succeeds and result.is_empty() }
  claim if fails CannotInvoice.number_too_large { settlement.is_near_the_end(highest) }

  claim if fails CannotInvoice.invoice_too_large(customer) {
    not fits(tally.amount(runs, customer))
  }

  claim succeeds
    or (fails CannotInvoice.number_too_large)
    or fails CannotInvoice.invoice_too_large(_)

  by_customer = runs.group_by(run => run.fee.customer)
  if by_customer.size > Int.max_value() - highest { fail CannotInvoice.number_too_large }

  var invoices = List<Invoice>()
  customers = by_customer.keys().sorted()
  prove every j in 0..customers.size {
    every i in 0..j { customers[i] < customers[j] }
  }

  for at, customer in customers {
    invariant invoices.size == at
    invariant every i, issued in invoices {
      issued.number == highest + i + 1
        and issued.customer == customers[i]
        and settlement.is_laid_out(issued, date)
        and is_for(issued, runs)
    }

    own = by_customer[customer]
    prove own == runs_for(customer, runs)
    proof only_their_own(customer, runs)
    invoices.push(for_customer(customer, own, highest + at + 1, date))
  }

  proof one_each(invoices, runs)
  invoices
}

fn for_customer(customer: Str, runs: [Run], number: InvoiceNumber, date: Date) -> Invoice {
  proved require tally.are_single(runs),
    runs.size > 0,
    every run in runs { run.fee.customer == customer }
  claim never panics
  claim if succeeds {
    result.number == number
      and result.customer == customer
      and settlement.is_laid_out(result, date)
      and is_for(result, runs)
  } else {
    (fails CannotInvoice.invoice_too_large(name) and name == customer)
      and not fits(tally.amount(runs, customer))
  }

  var lines = runs.map(run => line_for(run))
  spec unsorted = lines
  lines.sort_by(line => {
    (line.container[..], line.first, line.days > 0, line.side is :outside, line.tier, line.rate)
  })

  proof lines_match_runs(lines, unsorted, customer, runs)
  sum = invoice.sum_of(lines.map(line => line.amount))
    else fail CannotInvoice.invoice_too_large(customer)
  Invoice { number, customer, date, lines, total: sum }
}

fn line_for(run: Run) -> InvoiceLine {
  claim never panics
  claim if run.times == 1 or run.times == -1 { shows(result, run.fee.customer, run) }

  dates = run.last - run.first + 1
  days = if run.times < 0 { -dates } else { dates }
  InvoiceLine {
    container: run.fee.container,
    side: run.fee.side,
    first: Date.from_day_number(run.first),
    last: Date.from_day_number(run.last),
    tier: run.fee.tier,
    days,
    rate: run.fee.rate,
    amount: run.fee.rate * days,
  }
}
