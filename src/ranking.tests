import ./helpers { a_movement, a_round_trip, date, records_of, two_tiers }
import ./ledger { SeparateTariffs }
import ./movement { Movement }
import ./records { Hold, Records, Refusal }

fn arrival(container: Str, discharged: Str) -> Movement {
  Movement { ..a_movement(discharged), container }
}

fn ranked(records: Records) -> List<Text> {
  rank(trip.match_up(records), date("2027-01-10")).map(open => {
    "{open.container} {open.side.name} {open.so_far} +{open.next_day}"
  })
}

test "the dearest next day is first, then the largest bill, then the container's number" {
  records = records_of([
    arrival("FREE", "2027-01-10"),
    arrival("TIER1B", "2027-01-09"),
    arrival("TIER1A", "2027-01-09"),
    arrival("TIER2", "2027-01-07"),
    Movement { ..arrival("WORST", "2027-01-06"), gate_out: date("2027-01-10") },
  ])

  expect ranked(records) == [
    "WORST outside 220.00 +120.00",
    "TIER2 inside 100.00 +120.00",
    "TIER1A inside 0.00 +50.00",
    "TIER1B inside 0.00 +50.00",
    "FREE inside 0.00 +0.00",
  ]
}

test "a container that's back, or hasn't arrived, isn't ranked" {
  expect ranked(records_of([a_round_trip("2027-01-01", "2027-01-10"), a_movement("2027-01-11")]))
    == []
}

test "a day that's known to be excused costs nothing" {
  var records = records_of(["A1", "B2", "C3"].map(container => arrival(container, "2027-01-07")))
  records.holds = [Hold { container: "A1", placed: date("2027-01-11") }]
  records.refusals = [Refusal { container: "B2", date: date("2027-01-11") }]
  expect ranked(records)
    == ["C3 inside 100.00 +120.00", "A1 inside 100.00 +0.00", "B2 inside 100.00 +0.00"]
}

test "tomorrow is priced on the clock that the container is on tonight" {
  var records = records_of([
    Movement { ..arrival("LEFT", "2027-01-07"), gate_out: date("2027-01-10") },
    Movement { ..arrival("LEAVING", "2027-01-07"), gate_out: date("2027-01-11") },
  ])
  records.contracts[0].terms = ledger.Terms {
    free_time: :separate(SeparateTariffs { inside: two_tiers(2), outside: two_tiers(2) }),
    gate_out_day: :outside,
  }

  expect ranked(records) == ["LEAVING inside 100.00 +120.00", "LEFT outside 50.00 +0.00"]
}

test "every date but the last can be ranked" {
  expect Today.of(date("9999-12-31")) is none
  records = records_of([a_movement("9999-12-28")])
  expect rank(trip.match_up(records), date("9999-12-30"))[0].next_day == 50
}
