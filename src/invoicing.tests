import json
import ./contract { Contract }
import ../free_days
import ./helpers {
  a_contract, a_line, a_movement, a_round_trip, an_invoice, date, records_of, two_tiers,
}
import ./movement { Movement }
import ./records { Records }
import ./tariff { Tariff, Tier, highest_rate }
import ./terms { Terms }

fn new_invoices(records: Records) -> List<Invoice> {
  free_days.invoice(records, date("2027-01-31")).invoices
}

fn numbers_for(records: Records, customers: List<Text>) -> List<Text> {
  new = free_days.invoice(records, date("2027-01-31"), customers)
  new.invoices.map(issued => "{issued.number} {issued.customer}")
}

fn lines_of(records: Records) -> List<Text> {
  new_invoices(records).flat_map(issued => issued.lines).map(line => {
    "{line.first.day}-{line.last.day} {line.side} {line.tier}: {line.days} at {line.rate}"
  })
}

// The container's days are all free, so whatever stands is credited.
fn with_nothing_owed(invoices: List<Invoice>) -> Records {
  Records { ..records_of([a_movement("2027-01-31")]), invoices }
}

// One container for each customer, which is charged for one day.
fn owed_by(customers: List<Text>) -> Records {
  records_of(List.filled_by(customers.size, at => {
    Movement { ..a_movement("2027-01-29"), container: "A{at + 1}", customer: customers[at] }
  }))
}

test "a line runs across two trips, and across two earlier invoices" {
  var records = records_of([a_movement("2027-01-31"), a_round_trip("2027-01-30", "2027-01-30")])
  records.contracts[0].terms = Terms { free_time: :shared(two_tiers(0)) }
  records.invoices = [
    an_invoice(2, [a_line("2027-01-06", 3)]),
    an_invoice(1, [a_line("2027-01-04", 2)]),
  ]
  expect lines_of(records) == ["4-8 inside 1: -5 at 50.00", "30-31 inside 1: 2 at 50.00"]
}

test "lines from one date go credits first, then by clock, tier and rate" {
  line = a_line("2027-01-31", 1, rate: 70)
  var records = records_of([a_movement("2027-01-29")])
  records.invoices = [
    an_invoice(1, [
      InvoiceLine { ..line, side: :outside },
      InvoiceLine { ..a_line("2027-01-31", 1, rate: 0), tier: 2 },
      line,
      a_line("2027-01-31", 1, rate: 60),
    ]),
  ]
  expect lines_of(records) == [
    "31-31 inside 1: -1 at 60.00",
    "31-31 inside 1: -1 at 70.00",
    "31-31 inside 2: -1 at 0.00",
    "31-31 outside 1: -1 at 70.00",
    "31-31 inside 1: 1 at 50.00",
  ]
}

test "customers go by character code, and numbers go on from the highest" {
  var records = owed_by(["acme", "Émile", "Zed", "", "Acme"])
  records.invoices = [an_invoice(40, []), an_invoice(3, [])]
  expect new_invoices(records).map(issued => "{issued.number} {issued.customer}")
    == ["41 ", "42 Acme", "43 Zed", "44 acme", "45 Émile"]
}

test "a date before an invoice on record is refused, and the latest is named" {
  dated = [(9, "2027-02-01"), (4, "2027-02-02"), (5, "2027-02-02"), (3, "2027-02-02")]
  invoices = dated.map(((number, text)) => Invoice { ..an_invoice(number, []), date: date(text) })
  expect new_invoices(with_nothing_owed(invoices)) fails CannotInvoice.later_invoice(
    5,
    date("2027-02-02"),
  )
}

test "numbers run out only if another is needed" {
  last_but_one = [an_invoice(Int.max_value() - 1, [])]
  expect new_invoices(Records { ..owed_by(["Acme"]), invoices: last_but_one })[0].number
    == Int.max_value()
  expect new_invoices(Records {
    ..owed_by(["Acme", "Bolt"]),
    invoices: last_but_one,
  }) fails CannotInvoice.number_too_large

  expect new_invoices(with_nothing_owed([an_invoice(Int.max_value(), [])])) == []
}

// Two of these can be added up, and three can't.
fn huge_line(tier: Int) -> InvoiceLine {
  InvoiceLine { ..a_line("0000-01-01", 3_652_425, rate: highest_rate), tier }
}

test "a sum that's too large is refused" {
  end = date("9999-12-31")
  to_acme = [1, 2, 3].map(n => Invoice { ..an_invoice(n, [huge_line(n)]), date: end })
  var records = records_of([a_round_trip("2027-01-04", "2027-01-04")])
  records.invoices = to_acme[..2]
  expect free_days.invoice(records, end).total == -73_048_500_000_000_000

  records.invoices = to_acme
  expect free_days.invoice(records, end) fails CannotInvoice.invoice_too_large("Acme")

  records.invoices[0].customer = "Bolt"
  expect free_days.invoice(records, end) fails CannotInvoice.total_too_large
}

test "the longest lines and the largest credits read back from JSON" {
  end = date("9999-12-31")
  var records = records_of([a_round_trip("2027-01-04", "2027-01-04")])
  records.invoices = [Invoice { ..an_invoice(1, [huge_line(1), huge_line(2)]), date: end }]
  records.invoices += free_days.invoice(records, end).invoices

  read_back = Records.from_json(json.encode(records))
  expect read_back.invoices == records.invoices
  expect free_days.invoice(read_back, end).invoices == []
}

test "only the whole of a sum has to fit" {
  most = Money.units(Int.max_value())
  expect invoice.sum_of([most, most, -most]) == most
  expect invoice.sum_of([-most, -most, most, -0.01]) == Money.units(Int.min_value())
  expect invoice.sum_of([most, 0.01]) is none
}

test "named customers go in order of name, and their numbers go on from anyone's highest" {
  var records = owed_by(["Dane", "Cole", "Bolt", "Acme"])
  records.invoices = [an_invoice(40, [])]
  expect numbers_for(records, ["Dane", "Bolt", "Dane"]) == ["41 Bolt", "42 Dane"]
  expect numbers_for(records, []) == []
}

test "a name is known from a movement, a contract, an invoice or the list" {
  var records = records_of([a_movement("2027-02-01")])
  records.contracts.push(Contract { ..a_contract(), id: "bolt", customer: "Bolt" })
  records.invoices = [Invoice { ..an_invoice(1, []), customer: "Cole" }]
  expect numbers_for(records, ["Acme", "Bolt", "Cole"]) == []
  expect numbers_for(records, ["Dane"]) fails CannotInvoice.unknown_customers(["Dane"])

  records.customers = ["Acme", "Bolt", "Dane"]
  expect numbers_for(records, ["Acme", "Bolt", "Cole", "Dane"]) == []
}

test "each name that doesn't match exactly is given once, and nothing is invoiced" {
  expect numbers_for(owed_by(["Acme"]), [
    "acme", "Acme", "Acme ", "", "acme", "Azure",
  ]) fails CannotInvoice.unknown_customers(["", "Acme ", "Azure", "acme"])
}

test "other customers' records and dates are still checked" {
  var records = owed_by(["Acme", "Bolt"])
  records.invoices = [Invoice { ..an_invoice(7, []), date: date("2027-02-01") }]
  expect numbers_for(records, ["Bolt"]) fails CannotInvoice.later_invoice(7, date("2027-02-01"))

  records.movements[0].terminal = "South"
  expect numbers_for(records, [each("Bolt", "bolt")]) fails free_days.InvalidRecords {
    problems: [:trip_without_calendar(_)],
  }
}

test "invoices that wait needn't fit, and take no numbers" {
  end = date("9999-12-31")
  var records = records_of([
    a_round_trip("2027-01-04", "2027-01-04"),
    Movement { ..a_round_trip("2027-01-04", "2027-01-06"), container: "B2", customer: "Bolt" },
  ])
  records.invoices = [1, 2, 3].map(n => Invoice { ..an_invoice(n, [huge_line(n)]), date: end })
  records.invoices[0].number = Int.max_value() - 1

  expect free_days.invoice(records, end, ["Bolt"]).invoices.map(own => (own.number, own.total))
    == [(Int.max_value(), 50)]
}

// A1 is Bolt's, and is charged from the 22nd through the 25th. Acme was invoiced for these lines.
fn moved_to_bolt(lines: List<InvoiceLine>) -> Records {
  movement = Movement { ..a_round_trip("2027-01-20", "2027-01-25"), customer: "Bolt" }
  Records { ..records_of([movement]), invoices: [an_invoice(1, lines)] }
}

test "a day isn't charged while it stands invoiced to a customer who isn't named" {
  (first, days, shared) = each(
    ("2027-01-20", 3, "2027-01-22"),
    ("2027-01-23", 1, "2027-01-23"),
    ("2027-01-25", 2, "2027-01-25"),
    ("2027-01-01", 31, "2027-01-22"),
  )
  var records = moved_to_bolt([a_line(first, days, rate: each(0, 50))])
  expect numbers_for(records, ["Bolt"]) fails CannotInvoice.invoiced_to_another(
    "A1",
    date(shared),
    "Acme",
  )
  expect numbers_for(records, ["Bolt", "Acme"]) == ["2 Acme", "3 Bolt"]

  // The credit needn't wait for the charge, and then the charge can go.
  records.invoices += free_days.invoice(records, date("2027-01-31"), ["Acme"]).invoices
  expect numbers_for(records, ["Bolt"]) == ["3 Bolt"]
}

test "a credit that waits for another day or container holds nothing up" {
  other_container = InvoiceLine { ..a_line("2027-01-22", 4), container: "B2" }
  var records = moved_to_bolt([a_line("2027-01-20", 2), a_line("2027-01-26", 2), other_container])
  records.movements.push(Movement { ..a_movement("2027-01-31"), container: "B2" })
  expect numbers_for(records, ["Bolt"]) == ["2 Bolt"]
}

test "a day that's on record for two other customers can be credited to one at a time" {
  var records = moved_to_bolt([a_line("2027-01-22", 1)])
  records.invoices.push(Invoice { ..records.invoices[0], number: 2, customer: "Cole" })
  expect numbers_for(records, ["Cole"]) == ["3 Cole"]
  expect numbers_for(records, ["Bolt", "Cole"]) fails CannotInvoice.invoiced_to_another(
    "A1",
    date("2027-01-22"),
    "Acme",
  )
}
