// Writes small records as JSON, for tests that don't start from the example.

// Joins fields into a JSON object, and leaves out any that are "".
fn object(fields: [Str]) -> Text { "\{{fields.filter(field => field != "").join(", ")}}" }

// Each tier is its first day and its rate.
pub fn tariff(free_days: Int, tiers: [(Int, F64)], fields: Str = "") -> Text {
  ladder = tiers.map(((from_day, rate)) => "\{\"from_day\": {from_day}, \"rate\": {rate}}")
  object(["\"free_days\": {free_days}", "\"tiers\": [{ladder.join(", ")}]", fields])
}

pub const closed_days_counted = `"closed_days": "counted"`

pub fn shared_terms(both: Str, fields: Str = "") -> Text {
  object([fields, "\"free_time\": \{\"shared\": {both}}"])
}

pub fn separate_terms(inside: Str, outside: Str, fields: Str = "") -> Text {
  tariffs = "\{\"inside\": {inside}, \"outside\": {outside}}"
  object([fields, "\"free_time\": \{\"separate\": {tariffs}}"])
}

pub fn contract(id: Str, terms: Str, fields: Str = "", valid_from: Str = "2026-01-01") -> Text {
  object([
    "\"id\": \"{id}\", \"line\": \"Azure\", \"valid_from\": \"{valid_from}\"",
    fields,
    "\"terms\": {terms}",
  ])
}

pub fn general(outside_tiers: [(Int, F64)] = [(1, 40)]) -> Text {
  contract("general", separate_terms(tariff(2, [(1, 75), (4, 150)]), tariff(1, outside_tiers)))
}

pub fn flat_rate(free_days: Int, rate: F64) -> Text { shared_terms(tariff(free_days, [(1, rate)])) }

pub const three_days_free = flat_rate(3, 60)
pub const acme = contract("acme", three_days_free, `"customer": "Acme"`)

pub fn movement(
  container: Str,
  customer: Str,
  discharged: Str,
  gate_out: Str = "",
  returned: Str = "",
  terminal: Str = "Quay",
  equipment: Str = "40HC",
) -> Text {
  object([
    "\"container\": \"{container}\", \"line\": \"Azure\", \"customer\": \"{customer}\"",
    "\"terminal\": \"{terminal}\", \"equipment\": \"{equipment}\"",
    "\"discharged\": \"{discharged}\"",
    if gate_out == "" { "" } else { "\"gate_out\": \"{gate_out}\"" },
    if returned == "" { "" } else { "\"returned\": \"{returned}\"" },
  ])
}

// Quay is closed on weekends, and South only on 2027-01-06.
pub fn records(contracts: [Text], movements: [Text], fields: Str = "") -> Text {
  object([
    `"currency": "USD", "terminals": {"Quay": {"closed_weekdays": ["saturday", "sunday"]}, `
      + `"South": {"closed_dates": ["2027-01-06"]}}`,
    "\"contracts\": [{contracts.join(", ")}], \"movements\": [{movements.join(", ")}]",
    fields,
  ])
}

// Writes an invoice with no currency. Each line is given as a row of its table.
pub fn invoice_json(number: Int, customer: Str, date: Str, total: Str, rows: [Str]) -> Text {
  lines = rows.map(row => {
    [container, side, first, last, tier, days, rate, amount] =
      row.words().list() else panic("a row has eight cells")
    "\{\"container\":\"{container}\",\"side\":\"{side}\",\"first\":\"{first}\",\"last\":\"{last}\","
      + "\"tier\":{tier},\"days\":{days},\"rate\":{rate},\"amount\":{amount}}"
  })

  "\{\"number\":{number},\"customer\":\"{customer}\",\"date\":\"{date}\","
    + "\"lines\":[{lines.join(",")}],\"total\":{total}}"
}

pub fn in_dollars(invoice: Str) -> Text { invoice.replace(`"lines"`, `"currency":"USD","lines"`) }
