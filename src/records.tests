import ./helpers { a_contract, a_movement, a_round_trip, date, records_of }

fn messages(records: Records) -> List<Text> { records.conflicts().map(problem => "{problem}") }

test "a container may make several trips, but no day can be in two of them" {
  first = a_round_trip("2027-01-04", "2027-01-10")
  expect messages(records_of([a_movement("2027-01-11"), first])) == []
  expect messages(records_of([a_movement("2027-01-10"), first]))
    == ["A1, discharged 2027-01-10: overlaps its trip from 2027-01-04"]
  expect messages(records_of([first, first]))
    == ["A1, discharged 2027-01-04: overlaps its trip from 2027-01-04"]
  expect messages(records_of([first, a_movement("2026-01-01")]))
    == ["A1, discharged 2027-01-04: overlaps its trip from 2026-01-01"]
}

test "contracts need their own ids, and terminals that exist" {
  contracts = [a_contract(), a_contract(), Contract { ..a_contract(), terminal: "Nroth" }]
  expect messages(Records { ..records_of([]), contracts })
    == ["more than one contract has the id general", "contract general: Nroth has no calendar"]
}

test "holds and refusals have to name a known container" {
  records = Records {
    ..records_of([a_movement("2027-01-04")]),
    holds: [Hold { container: "A7", placed: date("2027-01-05") }],
    refusals: [Refusal { container: "AI", date: date("2027-01-06") }],
  }

  expect messages(records) == [
    "A7: held from 2027-01-05, but has no movement",
    "AI: refused on 2027-01-06, but has no movement",
  ]
}

test "a hold that was never released can't spill into the next trip" {
  var records = records_of([a_round_trip("2027-01-04", "2027-01-10"), a_movement("2027-03-01")])
  records.holds = [Hold { container: "A1", placed: date("2027-01-10") }]
  expect messages(records) == ["A1: returned, but its hold from 2027-01-10 was never released"]

  records.holds = [
    Hold { container: "A1", placed: date("2027-01-05"), released: date("2027-01-06") },
    Hold { container: "A1", placed: date("2027-02-25") },
  ]
  expect messages(records) == []
}
