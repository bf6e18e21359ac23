import ../free_days
import ./generated { AnyDay, World, on }
import ./helpers { a_contract, a_movement, a_round_trip, date, records_of }
import ./records { Refusal }

fn messages(records: Records) -> List<Text> { records.conflicts().map(problem => "{problem}") }

test "a container may make several trips, but no day can be in two of them" {
  first = a_round_trip("2027-01-04", "2027-01-10")
  expect messages(records_of([a_movement("2027-01-11"), first])) == []
  expect messages(records_of([a_movement("2027-01-10"), first]))
    == ["A1, discharged 2027-01-10: overlaps its trip from 2027-01-04"]
  expect messages(records_of([first, first]))
    == ["A1, discharged 2027-01-04: overlaps its trip from 2027-01-04"]
  expect messages(records_of([first, a_movement("2026-01-01")]))
    == ["A1, discharged 2027-01-04: overlaps its trip from 2026-01-01"]
}

test "a long trip conflicts with every trip that begins during it" {
  long = each(a_movement("2027-01-04"), a_round_trip("2027-01-04", "2027-01-20"))
  short = [a_round_trip("2027-01-05", "2027-01-06"), a_round_trip("2027-01-10", "2027-01-11")]
  expect messages(records_of([short[0], long, short[1]])) == [
    "A1, discharged 2027-01-05: overlaps its trip from 2027-01-04",
    "A1, discharged 2027-01-10: overlaps its trip from 2027-01-04",
  ]
}

test "contracts need their own ids, and terminals that exist" {
  contracts = [a_contract(), a_contract(), Contract { ..a_contract(), terminal: "Nroth" }]
  expect messages(Records { ..records_of([]), contracts })
    == ["more than one contract has the id general", "contract general: Nroth has no calendar"]
}

test "where there's a list, even an empty one, each name has to be on it exactly" {
  var records = records_of([a_movement("2027-01-04")])
  records.contracts.push(Contract {
    ..a_contract(),
    id: "cold",
    customer: "Bolt",
    equipment: "40RF",
  })

  expect messages(records) == []

  records.customers = ["Bolt", "Acme", "Bolt", "Crane"]
  records.shipping_lines = ["Azure", "Coral", "Azure"]
  expect messages(records) == []

  records.customers = ["ACME", "Bolt "]
  records.equipment = []
  records.shipping_lines = ["azure"]
  expect messages(records) == [
    `contract cold: the customer "Bolt" isn't on the list`,
    `A1, discharged 2027-01-04: the customer "Acme" isn't on the list`,
    `contract cold: the equipment "40RF" isn't on the list`,
    `A1, discharged 2027-01-04: the equipment "40HC" isn't on the list`,
    `contract general: the line "Azure" isn't on the list`,
    `contract cold: the line "Azure" isn't on the list`,
    `A1, discharged 2027-01-04: the line "Azure" isn't on the list`,
  ]
}

test "a contract's customer or equipment can't be empty, list or no list" {
  list = each<List<Text>?>(none, [], [""])
  contracts = [Contract { ..a_contract(), customer: "", equipment: "" }]
  expect messages(Records { ..records_of([]), contracts, customers: list, equipment: list }) == [
    "contract general: its customer is empty, so name one or leave the field out",
    "contract general: its equipment is empty, so name one or leave the field out",
  ]
}

test "an empty line is a name like any other" {
  records = Records { ..records_of([]), contracts: [Contract { ..a_contract(), line: "" }] }
  expect messages(Records { ..records, shipping_lines: each<List<Text>?>(none, [""]) }) == []
  expect messages(Records { ..records, shipping_lines: [] })
    == [`contract general: the line "" isn't on the list`]
}

test "listing the right names changes no bill" (world: World, as_of: AnyDay) {
  records = world.records()
  listed = Records {
    ..records,
    customers: ["acme", "bolt"],
    equipment: ["dry", "reefer"],
    shipping_lines: ["azure", "coral"],
  }

  expect free_days.charges(listed, on(as_of)) == free_days.charges(records, on(as_of))
}

test "holds and refusals have to name a container with a movement, even if it's withdrawn" {
  records = Records {
    ..records_of([a_movement("2027-01-04")]),
    withdrawn_containers: each<List<ContainerNumber>?>(none, ["A7", "AI"]),
    holds: [Hold { container: "A7", placed: date("2027-01-05") }],
    refusals: [Refusal { container: "AI", date: date("2027-01-06") }],
  }

  expect messages(records) == [
    "A7: held from 2027-01-05, but has no movement",
    "AI: refused on 2027-01-06, but has no movement",
  ]
}

test "a hold that was never released can't spill into the next trip" {
  var records = records_of([a_round_trip("2027-01-04", "2027-01-10"), a_movement("2027-03-01")])
  records.holds = [Hold { container: "A1", placed: date("2027-01-10") }]
  expect messages(records) == ["A1: returned, but its hold from 2027-01-10 was never released"]

  records.holds = [
    Hold { container: "A1", placed: date("2027-01-05"), released: date("2027-01-06") },
    Hold { container: "A1", placed: date("2027-02-25") },
  ]
  expect messages(records) == []
}

test "a hold needs a release if its container left on or after the day it was placed" {
  var records = records_of([Movement { ..a_movement("2027-01-04"), gate_out: date("2027-01-08") }])
  placed = date(each("2026-12-01", "2027-01-07", "2027-01-08"))
  records.holds = [Hold { container: "A1", placed }]
  expect messages(records)
    == ["A1: left the terminal, but its hold from {placed} was never released"]

  records.holds = [
    Hold { container: "A1", placed, released: date("2027-01-20") },
    Hold { container: "A1", placed: date("2027-01-09") },
  ]
  expect messages(records) == []
}

fn a_hold(placed: Str, released: Str) -> Hold {
  Hold { container: "A1", placed: date(placed), released: date(released) }
}

test "a hold may run up to another trip, but can't have a day of each" {
  var records = records_of([
    a_movement("2027-01-25"),
    a_round_trip("2027-01-04", "2027-01-10"),
    a_round_trip("2027-01-15", "2027-01-20"),
    Movement { ..a_movement("2027-01-04"), container: "B2" },
  ])
  records.holds = [
    a_hold("2026-01-01", "2027-01-14"),
    a_hold("2027-01-11", "2027-01-14"),
    a_hold("2027-01-11", "2027-01-24"),
    a_hold("2027-01-21", "9999-12-31"),
  ]
  expect messages(records) == []

  hold = each(
    a_hold("2027-01-10", "2027-01-15"),
    a_hold("2027-01-20", "2027-01-25"),
    a_hold("2026-01-01", "9999-12-31"),
  )
  records.holds = [hold]
  expect messages(records) == ["A1: its hold from {hold.placed} covers days of more than one trip"]
}

test "a hold with no release is reported once, even if its trips overlap" {
  var records = records_of([a_movement("2027-01-04"), a_movement("2027-01-10")])
  records.holds = [Hold { container: "A1", placed: date("2027-01-05") }]
  expect messages(records) == [
    "A1, discharged 2027-01-10: overlaps its trip from 2027-01-04",
    "A1: its hold from 2027-01-05 covers days of more than one trip",
  ]
}

test "a refusal has to be on a trip, which has no end until it has a return" {
  var records = records_of([
    a_movement("2027-01-15"),
    a_round_trip("2027-01-04", "2027-01-10"),
    Movement { ..a_movement("2026-01-01"), container: "B2" },
  ])
  records.refusals = ["2027-01-04", "2027-01-10", "2027-01-15", "9999-12-31"].map(text => Refusal {
    container: "A1",
    date: date(text),
  })

  expect messages(records) == []

  text = each("2027-01-03", "2027-01-11", "2027-01-14")
  records.refusals.push(Refusal { container: "A1", date: date(text) })
  expect messages(records) == ["A1: refused on {text}, which is on none of its trips"]
}
