// The example's records, and edits to them.
import server/scenarios { run_command }

pub const example: [u8] = embed "../../example/records.json"

// Returns the example with each text replaced by the one beside it.
pub fn edited(edits: [(Text, Text)]) -> Text {
  var source = example.utf8_lossy()
  for (before, after) in edits {
    expect source.contains(before)
    source = source.replace(before, after)
  }

  source
}

// An edit that adds an item to one of the example's lists.
pub fn adding(list: Str, item: Str) -> (Text, Text) { ("\"{list}\": [", "\"{list}\": [{item}, ") }

// An edit that adds fields to the example.
pub fn with_fields(fields: Str) -> (Text, Text) { (`"holds":`, "{fields}, \"holds\":") }

// An edit that gives AZRU1000011, which came back on 2027-01-05, another trip.
pub fn second_trip(discharged: Str) -> (Text, Text) {
  adding(
    "movements",
    `{"container": "AZRU1000011", "line": "Azure", "customer": "Acme", "terminal": "North Quay", `
      + "\"equipment\": \"40HC\", \"discharged\": \"{discharged}\"}",
  )
}

// An edit that copies in the invoices of a first run on the example, as the command prints them.
pub fn first_invoices(as_of: Str = "2027-01-07", total: Str = "1315.00") -> (Text, Text) {
  printed = run_command("invoice records.json --as-of {as_of} --json").stdout
  with_fields(
    printed.trim_prefix("\{\"as_of\":\"{as_of}\",\"currency\":\"USD\",")
      .trim_suffix(",\"total\":{total}}\n")
  )
}
