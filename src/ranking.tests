import ./helpers { a_movement, a_round_trip, date, records_of, two_tiers }
import ./movement { Movement }
import ./records { Hold, Records, Refusal }
import ./tariff { Tariff, Tier }
import ./terms { SeparateTariffs }

fn arrival(container: Str, discharged: Str) -> Movement {
  Movement { ..a_movement(discharged), container }
}

fn ranked(records: Records) -> List<Text> {
  rank(trip.match_up(records), date("2027-01-10")).map(open => {
    "{open.container} {open.side.name} {open.so_far} +{open.next_day}"
  })
}

fn next_charges(records: Records, today: Str = "2027-01-10") -> List<Text> {
  rank(trip.match_up(records), date(today)).map(open => match open.next_charge {
    some(charge) => "{open.container} {charge.date} {charge.amount}"
    none => "{open.container} none"
  })
}

test "the dearest next day is first, then the largest bill, then the container's number" {
  records = records_of([
    arrival("FREE", "2027-01-10"),
    arrival("TIER1B", "2027-01-09"),
    arrival("TIER1A", "2027-01-09"),
    arrival("TIER2", "2027-01-07"),
    Movement { ..arrival("WORST", "2027-01-06"), gate_out: date("2027-01-10") },
  ])

  expect ranked(records) == [
    "WORST outside 220.00 +120.00",
    "TIER2 inside 100.00 +120.00",
    "TIER1A inside 0.00 +50.00",
    "TIER1B inside 0.00 +50.00",
    "FREE inside 0.00 +0.00",
  ]
}

test "on the eve of a closure, the earliest next charge is first, then the dearest" {
  var records = records_of([
    arrival("HELD", "2027-01-01"),
    arrival("LATER", "2027-01-10"),
    arrival("TIER1", "2027-01-09"),
    arrival("TIER2A", "2027-01-07"),
    arrival("TIER2B", "2027-01-06"),
  ])
  records.terminals["North"].closed_dates = Set.of([date("2027-01-11")])
  records.holds = [Hold { container: "HELD", placed: date("2027-01-10") }]

  expect next_charges(records) == [
    "TIER2B 2027-01-12 120.00",
    "TIER2A 2027-01-12 120.00",
    "TIER1 2027-01-12 50.00",
    "LATER 2027-01-13 50.00",
    "HELD none",
  ]
}

test "a container that's back, or hasn't arrived, isn't ranked" {
  expect ranked(records_of([a_round_trip("2027-01-01", "2027-01-10"), a_movement("2027-01-11")]))
    == []
}

test "a day that's known to be excused costs nothing" {
  var records = records_of(["A1", "B2", "C3"].map(container => arrival(container, "2027-01-07")))
  records.holds = [Hold { container: "A1", placed: date("2027-01-11") }]
  records.refusals = [Refusal { container: "B2", date: date("2027-01-11") }]
  expect ranked(records)
    == ["C3 inside 100.00 +120.00", "B2 inside 100.00 +0.00", "A1 inside 100.00 +0.00"]
}

test "tomorrow is priced on the clock that the container is on tonight" {
  var records = records_of([
    Movement { ..arrival("LEFT", "2027-01-07"), gate_out: date("2027-01-10") },
    Movement { ..arrival("LEAVING", "2027-01-07"), gate_out: date("2027-01-11") },
  ])
  records.contracts[0].terms = Terms {
    free_time: :separate(SeparateTariffs { inside: two_tiers(2), outside: two_tiers(2) }),
    gate_out_day: :outside,
  }

  expect ranked(records) == ["LEAVING inside 100.00 +120.00", "LEFT outside 50.00 +0.00"]
}

test "every date but the last can be ranked" {
  expect Today.of(date("9999-12-31")) is none
  records = records_of([a_movement("9999-12-28")])
  expect rank(trip.match_up(records), date("9999-12-30"))[0].next_day == 50
}

test "the next charge skips days that are free, excused or at a rate of nothing" {
  var records = records_of([a_movement("2027-01-10")])
  expect next_charges(records) == ["A1 2027-01-12 50.00"]

  records.refusals = [Refusal { container: "A1", date: date("2027-01-12") }]
  expect next_charges(records) == ["A1 2027-01-13 50.00"]

  tiers = [Tier { from_day: 1, rate: 0 }, Tier { from_day: 3, rate: 0.01 }]
  records.contracts[0].terms.free_time = :shared(Tariff { free_days: 2, tiers })
  expect next_charges(records) == ["A1 2027-01-15 0.01"]

  records.holds = [Hold { container: "A1", placed: date("2027-01-15") }]
  expect next_charges(records) == ["A1 none"]
}

test "the next charge takes no notice of later moves" {
  leaving = Movement {
    ..a_movement("2027-01-10"),
    gate_out: date("2027-01-11"),
    returned: date("2027-01-11"),
  }

  expect next_charges(records_of([leaving])) == ["A1 2027-01-12 50.00"]
}

test "the next charge is within 60 days, and within the calendar" {
  var records = records_of([a_movement("2027-01-10")])
  records.contracts[0].terms.free_time = :shared(two_tiers(61))
  expect next_charges(records, "2027-01-10") == ["A1 none"]
  expect next_charges(records, "2027-01-11") == ["A1 2027-03-12 50.00"]

  late = records_of([arrival("A1", "9999-12-29"), arrival("B2", "9999-12-30")])
  expect next_charges(late, "9999-12-30") == ["A1 9999-12-31 50.00", "B2 none"]
}
