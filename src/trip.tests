import ./helpers { a_contract, a_movement, date, day, records_of }

test "each trip gets its own contract, calendar, holds and refusals" {
  other = Movement { ..a_movement("2027-01-04"), container: "B2", terminal: "South" }
  var records = records_of([a_movement("2027-01-04"), other])
  records.terminals["South"] = Calendar { closed_weekdays: [:sunday] }
  records.contracts.push(Contract { ..a_contract(), id: "south", terminal: "South" })
  records.holds = [Hold { container: "A1", placed: date("2027-01-05") }]
  records.refusals = [Refusal { container: "B2", date: date("2027-01-09") }]

  trips = match_up(records)
  expect trips.map(trip => trip.contract.id) == ["general", "south"]
  expect trips.map(trip => trip.calendar.is_closed(day("2027-01-10"))) == [false, true]
  expect trips[0].holds == [HeldDays { first: day("2027-01-05"), last: none }]
  expect trips[1].refusals == [day("2027-01-09")]
  expect trips[0].refusals == [] and trips[1].holds == []
}

test "every problem is reported at once" {
  arrival = a_movement("2027-01-04")
  var records = records_of([
    Movement { ..arrival, terminal: "South" },
    Movement { ..arrival, container: "B2", line: "Coral" },
    Movement { ..arrival, container: "C3" },
  ])
  records.contracts.push(Contract { ..a_contract(), id: "twin" })
  records.refusals = [Refusal { container: "D4", date: date("2027-01-09") }]

  var message = ""
  _ = match_up(records) catch e { message = "{e}" }
  expect message.lines() == [
    "D4: refused on 2027-01-09, but has no movement",
    "A1, discharged 2027-01-04: South has no calendar",
    "A1, discharged 2027-01-04: contracts general and twin apply equally",
    "B2, discharged 2027-01-04: no contract applies",
    "C3, discharged 2027-01-04: contracts general and twin apply equally",
  ]
}
