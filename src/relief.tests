import ./helpers { date, day }

test "a terminal is closed on its weekdays and on its dates" {
  calendar = Calendar {
    closed_weekdays: [:sunday, :saturday],
    closed_dates: Set.of([date("2027-01-01")]),
  }

  // 2026-12-31 is a Thursday.
  week = date("2026-12-31").through(date("2027-01-04"))
  expect week.map(each_date => calendar.is_closed(each_date.day_number()))
    == [false, true, true, true, false]
}

test "each weekday closes its own day" {
  week: List<Weekday> = [:monday, :tuesday, :wednesday, :thursday, :friday, :saturday, :sunday]
  monday = day(each("2027-01-04", "1969-12-29"))
  for i, weekday in week {
    calendar = Calendar { closed_weekdays: [weekday] }
    for offset in 0..7 { expect calendar.is_closed(monday + offset) == (offset == i) }
  }
}

test "a hold covers both of its ends, and lasts until it's released" {
  calendar = Calendar {}
  holds = [
    HeldDays { first: day("2027-01-06"), last: none },
    HeldDays { first: day("2027-01-02"), last: day("2027-01-03") },
  ]
  relief = Relief { calendar, holds, refusals: [] }

  week = date("2027-01-01").through(date("2027-01-07"))
  expect week.map(each_date => relief.is_held(each_date.day_number()))
    == [false, true, true, false, false, true, true]
  expect relief.is_held(day("9999-12-31"))
}
