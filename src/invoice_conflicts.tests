import ./helpers { a_line, a_movement, an_invoice, date, records_of }
import ./tariff { Money }

fn messages(invoices: List<Invoice>) -> List<Text> {
  records = Records { ..records_of([a_movement("2027-01-04")]), customers: ["Acme"], invoices }
  records.conflicts().map(problem => "{problem}")
}

test "an invoice may have no lines, a customer who isn't listed and a line that ends on its date" {
  misspelled = Invoice { ..an_invoice(2, [a_line("2027-01-30", 2)]), customer: "ACME" }
  expect messages([an_invoice(7, []), misspelled]) == []
}

test "a repeated invoice number is reported once" {
  expect messages([7, 2, 7, 7].map(number => an_invoice(number, [])))
    == ["more than one invoice has the number 7"]
}

test "a wrong line is reported with its invoice" {
  good = a_line("2027-01-06", 2)
  (line, message) = each(
    (InvoiceLine { ..good, last: date("2027-01-05"), days: 0, amount: 0 }, "ends before it starts"),
    (InvoiceLine { ..good, days: 3, amount: 150 }, "has days that aren't the count of its dates"),
    (InvoiceLine { ..good, days: 0, amount: 0 }, "has days that aren't the count of its dates"),
    (a_line("2027-01-06", 27), "ends after the invoice's date"),
    (InvoiceLine { ..good, amount: -100 }, "has an amount that isn't its days times its rate"),
    (
      InvoiceLine { ..good, container: "a1" },
      "names a container that has no movement and isn't in withdrawn_containers",
    ),
  )
  expect messages([an_invoice(7, [line])])
    == ["invoice 7: its line for {line.container} from 2027-01-06 {message}"]
}

test "an invoice's total has to be the sum of its lines" {
  lines = each<List<InvoiceLine>>([], [a_line("2027-01-06", 2)])
  expect messages([Invoice { ..an_invoice(7, lines), total: 100.01 }])
    == ["invoice 7: its total isn't the sum of its lines"]
}

test "an invoice's currency, if it gives one, has to be exactly the records'" {
  issued = an_invoice(7, [])
  expect messages([Invoice { ..issued, currency: each<Text?>(none, "USD") }]) == []

  currency = each("EUR", "usd", "USD ", "")
  expect messages([Invoice { ..issued, currency }])
    == ["invoice 7: its currency is \"{currency}\", but the records' is \"USD\""]
}

test "figures that are too large to work with are refused like any other" {
  line = InvoiceLine {
    ..a_line("2027-01-06", 1),
    days: Int.max_value(),
    amount: Money.units(Int.max_value()),
  }

  expect messages([Invoice { ..an_invoice(7, [line]), lines: [line, a_line("2027-01-07", 1)] }])
    == [
      "invoice 7: its line for A1 from 2027-01-06 has days that aren't the count of its dates",
      "invoice 7: its line for A1 from 2027-01-06 has an amount that isn't its days times its rate",
      "invoice 7: its total isn't the sum of its lines",
    ]
}

test "an item can't be charged twice, or credited without being charged" {
  charge = an_invoice(1, [a_line("2027-01-06", 4)])
  expect messages([charge, an_invoice(2, [a_line("2027-01-09", 2)])]) == [
    "A1, on 2027-01-09: Acme's charges less credits for inside tier 1 at 50.00 come to 2, and not 0 or 1",
  ]
  expect messages([charge, an_invoice(2, [a_line("2027-01-08", -4)])]) == [
    "A1, on each day from 2027-01-10 to 2027-01-11: Acme's charges less credits for inside tier 1 "
      + "at 50.00 come to -1, and not 0 or 1",
  ]
}

test "only the sum of an item's charges and credits matters, and not their order" {
  signs = each([1, -1, 1], [1, 1, -1], [-1, 1, 1])
  lines = signs.map(sign => a_line("2027-01-06", 2 * sign))
  expect messages([an_invoice(1, lines)]) == []
  expect messages([0, 1, 2].map(at => an_invoice(at + 1, [lines[at]]))) == []
}

test "a date is another item if its customer, clock, tier or rate differs" {
  line = a_line("2027-01-06", 1)
  other = each(
    Invoice { ..an_invoice(2, [line]), customer: "ACME" },
    an_invoice(2, [InvoiceLine { ..line, side: :outside }]),
    an_invoice(2, [InvoiceLine { ..line, tier: 2 }]),
    an_invoice(2, [a_line("2027-01-06", 1, rate: 60)]),
  )
  expect messages([an_invoice(1, [line]), other]) == []
}
