import ./src/helpers { a_movement, a_round_trip, date, records_of }
import ./src/movement { Movement }

test "a statement has closed and open trips, and leaves out those still to come" {
  records = records_of([
    a_round_trip("2027-01-01", "2027-01-05"),
    a_movement("2027-01-08"),
    Movement { ..a_movement("2027-01-11"), container: "B2" },
  ])

  statement = charges(records, date("2027-01-10"))
  expect statement.bills.map(b => "{b.discharged} {b.through} {b.is_open} {b.charges.total}")
    == ["2027-01-01 2027-01-05 false 220.00", "2027-01-08 2027-01-10 true 50.00"]
  expect statement.total == 270
}

test "a statement with no movements is empty" {
  as_of = date("2027-01-10")
  expect charges(records_of([]), as_of) == Statement { as_of, currency: "USD", bills: [], total: 0 }
}

test "a total that's too large is refused" {
  var huge = charges(records_of([a_movement("2027-01-08")]), date("2027-01-10")).bills[0]
  huge.charges.total = 36_524_250_000_000_000  // the largest bill that one trip can have
  expect bill.total([huge, huge]) == 73_048_500_000_000_000
  expect bill.total([huge, huge, huge]) fails bill.TotalTooLarge {}
}

test "a diary has the days of each trip so far, in order" {
  records = records_of([
    a_movement("2027-01-08"),
    a_round_trip("2027-01-01", "2027-01-03"),
    Movement { ..a_movement("2027-01-01"), container: "B2" },
  ])

  expect days(records, date("2027-01-08"), "A1").days.map(d => "{d.date.day} {d.side} {d.amount}")
    == ["1 inside 0.00", "2 outside 0.00", "3 outside 50.00", "8 inside 0.00"]
  expect days(records, date("2026-12-31"), "A1").days == []
  expect days(records, date("2027-01-08"), "C3") fails UnknownContainer { container: "C3" }
}

test "an excused day of discharge is on the clock that has it, even if it's the day of return" {
  var records =
    records_of([a_round_trip("2027-01-01", "2027-01-01"), a_round_trip("2027-01-04", "2027-01-07")])
  side = each(Side.all)
  records.contracts[0].terms.discharge_day = :excused
  records.contracts[0].terms.gate_out_day = side

  listing = days(records, date("2027-01-10"), "A1").days
  expect listing.filter(d => d.excuse == :discharge_day).map(d => (d.date.day, d.side))
    == [(1, side), (4, side)]
  expect listing.map(d => d.outcome) == [:excused, :excused, :free, :free, :charged]
}
