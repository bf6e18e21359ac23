// The month of contracts, movements and invoices that the tests of invoicing share.
import ./handwritten {
  closed_days_counted, contract, general, invoice_json, movement, records, shared_terms, tariff,
}

pub const invoiced_contracts: List<Text> = [
  general(outside_tiers: [(1, 40), (3, 92.5)]),
  contract(
    "acme",
    shared_terms(tariff(3, [(1, 0), (2, 60), (6, 110)], closed_days_counted)),
    `"customer": "Acme"`,
  ),
]

pub fn invoiced(movements: [Text], invoices: [Text], fields: Str = "") -> Text {
  on_record = "\"invoices\": [{invoices.join(", ")}]"
  records(
    invoiced_contracts,
    movements,
    if fields == "" { on_record } else { "{on_record}, {fields}" },
  )
}

pub fn january_movements(acme_returned: Str = "") -> List<Text> {
  [
    movement("AZRU3", "Bolt", "2027-01-19"),
    movement("AZRU2", "Acme", "2027-01-22", "2027-01-27", acme_returned),
    movement("AZRU4", "Cole", "2027-01-28"),
    movement("AZRU1", "Bolt", "2027-01-11", "2027-01-13", "2027-01-19"),
  ]
}

pub fn acme_january(number: Int) -> Text {
  invoice_json(number, "Acme", "2027-01-31", "460.00", [
    "AZRU2 inside  2027-01-26 2027-01-27 2 2  60.00 120.00",
    "AZRU2 outside 2027-01-28 2027-01-29 2 2  60.00 120.00",
    "AZRU2 outside 2027-01-30 2027-01-31 3 2 110.00 220.00",
  ])
}

pub fn bolt_january(number: Int) -> Text {
  invoice_json(number, "Bolt", "2027-01-31", "1072.50", [
    "AZRU1 inside  2027-01-13 2027-01-13 1 1  75.00  75.00",
    "AZRU1 outside 2027-01-15 2027-01-15 1 1  40.00  40.00",
    "AZRU1 outside 2027-01-18 2027-01-18 1 1  40.00  40.00",
    "AZRU1 outside 2027-01-19 2027-01-19 2 1  92.50  92.50",
    "AZRU3 inside  2027-01-21 2027-01-22 1 2  75.00 150.00",
    "AZRU3 inside  2027-01-25 2027-01-25 1 1  75.00  75.00",
    "AZRU3 inside  2027-01-26 2027-01-29 2 4 150.00 600.00",
  ])
}

// Bolt is invoiced every Friday.
pub fn bolt_weekly(second_number: Int = 2) -> List<Text> {
  [
    invoice_json(1, "Bolt", "2027-01-22", "397.50", [
      "AZRU1 inside  2027-01-13 2027-01-13 1 1 75.00  75.00",
      "AZRU1 outside 2027-01-15 2027-01-15 1 1 40.00  40.00",
      "AZRU1 outside 2027-01-18 2027-01-18 1 1 40.00  40.00",
      "AZRU1 outside 2027-01-19 2027-01-19 2 1 92.50  92.50",
      "AZRU3 inside  2027-01-21 2027-01-22 1 2 75.00 150.00",
    ]),
    invoice_json(second_number, "Bolt", "2027-01-29", "675.00", [
      "AZRU3 inside 2027-01-25 2027-01-25 1 1  75.00  75.00",
      "AZRU3 inside 2027-01-26 2027-01-29 2 4 150.00 600.00",
    ]),
  ]
}
