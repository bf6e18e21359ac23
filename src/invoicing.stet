// Works out the invoices that bring those on record into line with what's owed.
import time { Date }
import ./invoice { Invoice, InvoiceLine, InvoiceNumber }
import ./owed
import ./tally { Run }
import ./tariff { Money }
import ./trip { Trip }

pub type CannotInvoice =
  | later_invoice(number: Int, date: Date)
  | number_too_large
  | invoice_too_large(customer: Text)
  | total_too_large

pub CannotInvoice is Shown {
  fn text(self) -> Text {
    match self {
      :later_invoice(number, date) =>
        "invoice {number} is dated {date}, so an earlier date can't be invoiced"
      :number_too_large => "the next invoice's number is too large to hold"
      :invoice_too_large(customer) => "the total of the invoice for {customer} is too large to hold"
      :total_too_large => "the sum of the new invoices is too large to hold"
    }
  }
}

// Returns an invoice for each customer who has anything to be charged or credited.
pub fn issue(trips: [Trip], on_record: [Invoice], as_of: Date) -> List<Invoice> {
  proved require owed.are_apart(trips)

  // Going back would credit all the days since, as if they had never been owed.
  if on_record.max_by(issued => (issued.date, issued.number)) is some(latest)
      and as_of < latest.date {
    fail CannotInvoice.later_invoice(latest.number, latest.date)
  }

  highest = on_record.map(issued => Int(issued.number)).max() else 0
  for_customers(changes(trips, on_record, as_of), highest, as_of)
}

pub fn total(invoices: [Invoice]) -> Money {
  invoice.sum_of(invoices.map(issued => issued.total)) else fail CannotInvoice.total_too_large
}

// Returns what's owed less what stands.
fn changes(trips: [Trip], on_record: [Invoice], as_of: Date) -> List<Run> {
  proved require owed.are_apart(trips)

  undone = invoice.runs_of(on_record).map(run => Run { ..run, times: -run.times })
  tally.net(undone + owed.for_trips(trips, as_of))
}

fn for_customers(runs: [Run], highest: Int, date: Date) -> List<Invoice> {
  by_customer = runs.group_by(run => run.fee.customer)
  if by_customer.size > Int.max_value() - highest { fail CannotInvoice.number_too_large }

  var invoices = List<Invoice>()
  for at, customer in by_customer.keys().sorted() {
    invoices.push(for_customer(customer, by_customer[customer], highest + at + 1, date))
  }

  invoices
}

fn for_customer(customer: Str, runs: [Run], number: InvoiceNumber, date: Date) -> Invoice {
  var lines = runs.map(run => line_for(run))
  lines.sort_by(line => {
    (line.container[..], line.first, line.days > 0, line.side is :outside, line.tier, line.rate)
  })

  sum = invoice.sum_of(lines.map(line => line.amount))
    else fail CannotInvoice.invoice_too_large(customer)
  Invoice { number, customer, date, lines, total: sum }
}

fn line_for(run: Run) -> InvoiceLine {
  dates = run.last - run.first + 1
  days = if run.times < 0 { -dates } else { dates }
  InvoiceLine {
    container: run.fee.container,
    side: run.fee.side,
    first: Date.from_day_number(run.first),
    last: Date.from_day_number(run.last),
    tier: run.fee.tier,
    days,
    rate: run.fee.rate,
    amount: run.fee.rate * days,
  }
}
