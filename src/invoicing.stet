// Works out the invoices that bring those on record into line with what's owed.
part proofs/invoicing

import time { Date }
import ./consistency { are_apart, times_invoiced, times_on }
import ./invoice { Invoice, InvoiceLine, InvoiceNumber }
import ./owed
import ./records { Records }
import ./settlement { fits, invoiced_to, is_a_customer, is_chosen, is_in_the_way }
import ./tally { Fee, Run }
import ./tariff { Money }
import ./trip { Trip, movements_in }

pub type CannotInvoice =
  | later_invoice(number: Int, date: Date)
  | number_too_large
  | invoice_too_large(customer: Text)
  | total_too_large
  | unknown_customers(names: List<Text>)
  | invoiced_to_another(container: Text, date: Date, customer: Text)  // who isn't named

pub CannotInvoice is Shown {
  fn text(self) -> Text {
    match self {
      :later_invoice(number, date) =>
        "invoice {number} is dated {date}, so an earlier date can't be invoiced"
      :number_too_large => "the next invoice's number is too large to hold"
      :invoice_too_large(customer) => "the total of the invoice for {customer} is too large to hold"
      :total_too_large => "the sum of the new invoices is too large to hold"
      :unknown_customers(names) => "the records have no customer \"{names.join("\" or \"")}\""
      :invoiced_to_another(container, date, customer) =>
        "{container}, on {date}: still invoiced to \"{customer}\", "
          + "so name that customer too, or the day would be billed twice"
    }
  }
}

// A misspelled name would otherwise look like a customer who owes nothing.
pub fn check_names(names: [Text], records: Records) {
  claim never panics
  claim succeeds == every name in names { is_a_customer(name, records) }
  claim if fails {
    fails CannotInvoice.unknown_customers(unknown) and every name: Text {
      unknown.has(name) == (names.has(name) and not is_a_customer(name, records))
    }
  }

  unknown = Set.of(names).difference(customers_in(records))
  if not unknown.is_empty() {
    fail CannotInvoice.unknown_customers(unknown.keys().sorted())
  }
}

fn customers_in(records: Records) -> Set<Text> {
  claim every name: Text { result.has(name) == is_a_customer(name, records) }

  var known = Set.of(records.customers else [])
  known.extend(records.movements.map(movement => movement.customer))
  known.extend(records.contracts.filter_map(contract => contract.customer))
  known.extend(records.invoices.map(issued => issued.customer))
  known
}

// Returns an invoice for each of `customers`, or of everyone, who has anything to be charged or
// credited.
pub fn issue(
  trips: [Trip],
  on_record: [Invoice],
  as_of: Date,
  currency: Text,
  customers: List<Text>?,
) -> List<Invoice> {
  proved require are_apart(movements_in(trips)), add_up_and_charge_once(on_record)
  claim if succeeds {
    settlement.are_right(result, on_record, trips, as_of, customers)
      and every issued in result { issued.currency == currency }
  }

  claim if succeeds {
    every fee: Fee {
      every day: Int {
        not is_in_the_way(fee, day, on_record, trips, as_of, customers)
      }
    }
  }

  claim if fails CannotInvoice.invoiced_to_another(container, date, customer) {
    any fee: Fee {
      fee.container == container
        and fee.customer == customer
        and is_in_the_way(fee, date.day_number(), on_record, trips, as_of, customers)
    }
  }

  claim (fails CannotInvoice.later_invoice(_, _)) == any issued in on_record { as_of < issued.date }
  claim if fails CannotInvoice.invoice_too_large(customer) {
    is_chosen(customer, customers)
      and not fits(owed.billed_to(customer, trips, as_of) - invoiced_to(customer, on_record))
  }

  claim if fails CannotInvoice.number_too_large {
    any issued in on_record { settlement.is_near_the_end(issued.number) }
  }

  claim never (fails CannotInvoice.total_too_large)
  claim never (fails CannotInvoice.unknown_customers(_))
  claim if settlement.settle(on_record, trips, as_of, customers)
      and every issued in on_record { issued.date <= as_of } {
    succeeds and result.is_empty()
  }

  // Going back would credit all the days since, as if they had never been owed.
  if on_record.max_by(issued => (issued.date, issued.number)) is some(latest)
      and as_of < latest.date {
    fail CannotInvoice.later_invoice(latest.number, latest.date)
  }

  highest = on_record.map(issued => Int(issued.number)).max() else 0
  var runs = changes(trips, on_record, as_of)
  proof owed.one_item_a_day(trips, as_of)
  if customers is some(names) { runs = for_named(runs, names) }
  prove if settlement.settle(on_record, trips, as_of, customers) and runs.size > 0 {
    tally.count(runs, runs[0].fee, runs[0].first) == 0
  }

  invoices = for_customers(runs, highest, as_of, currency)
  proof lines_are_longest(invoices, runs)
  invoices
}

pub fn total(invoices: [Invoice]) -> Money {
  spec exact = invoices.sum(issued => issued.total.units)
  claim succeeds == fits(exact)
  claim if succeeds { result.units == exact } else { fails CannotInvoice.total_too_large }

  invoice.sum_of(invoices.map(issued => issued.total)) else fail CannotInvoice.total_too_large
}

// Returns what's owed less what stands.
fn changes(trips: [Trip], on_record: [Invoice], as_of: Date) -> List<Run> {
  proved require are_apart(movements_in(trips)), add_up_and_charge_once(on_record)
  claim tally.are_single(result) and every run in result { run.is_longest_in(result) }
  claim every fee: Fee {
    every day: Int {
      tally.count(result, fee, day)
        == Int(owed.is_owed(trips, as_of, fee, day)) - times_invoiced(on_record, fee, day)
    }
  }

  claim every customer: Text {
    tally.amount(result, customer)
      == owed.billed_to(customer, trips, as_of) - invoiced_to(customer, on_record)
  }

  undone = tally.opposites(invoice.runs_of(on_record))
  runs = undone + owed.for_trips(trips, as_of)
  tally.net(runs)
}

// Returns the named customers' changes. The rest wait for a later call.
fn for_named(runs: [Run], names: [Text]) -> List<Run> {
  proved require tally.are_single(runs), every run in runs { run.is_longest_in(runs) }
  claim never panics
  claim if succeeds { are_just_for(names, result, runs) }
  claim if succeeds {
    every fee: Fee {
      every day: Int { not holds_up_a_charge(fee, day, runs, names) }
    }
  } else {
    fails CannotInvoice.invoiced_to_another(container, date, customer) and any fee: Fee {
      fee.container == container
        and fee.customer == customer
        and holds_up_a_charge(fee, date.day_number(), runs, names)
    }
  }

  named = Set.of(names)
  own = runs.filter(run => named.has(run.fee.customer))
  proof just_the_named(names, own, runs)

  // A day that has moved to a named customer can't be charged while its credit waits.
  charges = own.filter(run => run.times > 0)
  waiting = runs.filter(run => run.times < 0 and not named.has(run.fee.customer))
  if tally.find_overlap(charges, waiting) is some((charge, credit)) {
    date = Date.from_day_number(max(charge.first, credit.first))
    fail CannotInvoice.invoiced_to_another(charge.fee.container, date, credit.fee.customer)
  }

  proof nothing_is_held_up(runs, names)
  own
}

fn for_customers(runs: [Run], highest: Int, date: Date, currency: Text) -> List<Invoice> {
  proved require tally.are_single(runs), highest >= 0
  claim never panics
  claim if succeeds {
    are_for(result, runs) and settlement.are_laid_out(result, date) and every issued in result {
      issued.currency == currency and any run in runs { run.fee.customer == issued.customer }
    }
  }

  claim if succeeds and result.first() is some(first) { first.number == highest + 1 }
  claim if runs.is_empty() { succeeds and result.is_empty() }
  claim if fails CannotInvoice.number_too_large { settlement.is_near_the_end(highest) }

  claim if fails CannotInvoice.invoice_too_large(customer) {
    not fits(tally.amount(runs, customer))
  }

  claim succeeds
    or (fails CannotInvoice.number_too_large)
    or fails CannotInvoice.invoice_too_large(_)

  by_customer = runs.group_by(run => run.fee.customer)
  if by_customer.size > Int.max_value() - highest { fail CannotInvoice.number_too_large }

  var invoices = List<Invoice>()
  customers = by_customer.keys().sorted()
  prove every j in 0..customers.size {
    every i in 0..j { customers[i] < customers[j] }
  }

  for at, customer in customers {
    invariant invoices.size == at
    invariant every i, issued in invoices {
      issued.number == highest + i + 1
        and issued.customer == customers[i]
        and issued.currency == currency
        and settlement.is_laid_out(issued, date)
        and is_for(issued, runs)
    }

    own = by_customer[customer]
    prove own == runs_for(customer, runs)
    proof only_their_own(customer, runs)
    invoices.push(for_customer(customer, own, highest + at + 1, date, currency))
  }

  proof one_each(invoices, runs)
  invoices
}

fn for_customer(
  customer: Str,
  runs: [Run],
  number: InvoiceNumber,
  date: Date,
  currency: Text,
) -> Invoice {
  proved require tally.are_single(runs),
    runs.size > 0,
    every run in runs { run.fee.customer == customer }
  claim never panics
  claim if succeeds {
    result.number == number
      and result.customer == customer
      and result.currency == currency
      and settlement.is_laid_out(result, date)
      and is_for(result, runs)
  } else {
    (fails CannotInvoice.invoice_too_large(name) and name == customer)
      and not fits(tally.amount(runs, customer))
  }

  var lines = runs.map(run => line_for(run))
  spec unsorted = lines
  lines.sort_by(line => {
    (line.container[..], line.first, line.days > 0, line.side is :outside, line.tier, line.rate)
  })

  proof lines_match_runs(lines, unsorted, customer, runs)
  sum = invoice.sum_of(lines.map(line => line.amount))
    else fail CannotInvoice.invoice_too_large(customer)
  Invoice { number, customer, date, currency, lines, total: sum }
}

fn line_for(run: Run) -> InvoiceLine {
  claim never panics
  claim if run.times == 1 or run.times == -1 { shows(result, run.fee.customer, run) }

  dates = run.last - run.first + 1
  days = if run.times < 0 { -dates } else { dates }
  InvoiceLine {
    container: run.fee.container,
    side: run.fee.side,
    first: Date.from_day_number(run.first),
    last: Date.from_day_number(run.last),
    tier: run.fee.tier,
    days,
    rate: run.fee.rate,
    amount: run.fee.rate * days,
  }
}
