import ./helpers { picture, two_tiers }
import ./relief { Calendar, HeldDays }
import ./tariff { Treatment }

const always_open = Calendar {}
const weekends_off = Calendar { closed_weekdays: [:saturday, :sunday] }

// Runs days 0 to 10. Day 0 is a Thursday, so days 2, 3, 9 and 10 are weekends.
fn eleven_days(
  tariff: Tariff,
  calendar: Calendar,
  holds: [HeldDays] = [],
  refusals: [Day] = [],
  excused_discharge: Day? = none,
) -> Text {
  picture(run(tariff, Relief { calendar, holds, refusals, excused_discharge }, 0, 11, 0))
}

test "the free days come first, and then each tier" {
  expect eleven_days(two_tiers(3), always_open) == "fff11222222"
  expect eleven_days(two_tiers(0), always_open) == "11222222222"
  expect eleven_days(two_tiers(Int.max_value()), always_open) == "fffffffffff"
}

test "a refused day uses no free time and doesn't advance the tier" {
  expect eleven_days(two_tiers(3), always_open, refusals: [6, 1, 5, 5, 99]) == "fRff1RR1222"
}

test "closed days are treated as the tariff says" {
  pictures = Treatment.all.map(closed_days => {
    eleven_days(Tariff { ..two_tiers(3), closed_days }, weekends_off)
  })

  expect pictures == ["fff11222222", "ffCCf112222", "ffCCf1122CC"]
}

test "free time that ends on a Friday isn't extended by the weekend" {
  tariff = Tariff { ..two_tiers(2), closed_days: :excused_in_free_time }
  expect eleven_days(tariff, weekends_off) == "ff112222222"
}

test "held days are treated as the tariff says" {
  holds = [HeldDays { first: 1, last: 2 }, HeldDays { first: 9, last: none }]
  pictures = Treatment.all.map(held_days => {
    eleven_days(Tariff { ..two_tiers(3), held_days }, always_open, holds)
  })

  expect pictures == ["fff11222222", "fHHff112222", "fHHff1122HH"]
}

test "a day with several excuses is excused once" {
  holds = [HeldDays { first: 2, last: 3 }, HeldDays { first: 3, last: 4 }]
  expect eleven_days(two_tiers(3), weekends_off, holds, refusals: [2]) == "ffRHHf112CC"
}

test "an excused day of discharge uses no free time and doesn't advance the tier" {
  expect eleven_days(two_tiers(3), always_open, excused_discharge: 0) == "Dfff1122222"
  expect eleven_days(two_tiers(0), always_open, excused_discharge: 0) == "D1122222222"
}

test "a day of discharge that's excused already gains nothing, and keeps its other excuse" {
  thursdays_off = Calendar { closed_weekdays: [:thursday] }
  holds = [HeldDays { first: -3, last: 0 }]
  tariff = two_tiers(2)
  expect eleven_days(tariff, always_open, refusals: [0], excused_discharge: 0) == "Rff11222222"
  expect eleven_days(tariff, always_open, holds, excused_discharge: 0) == "Hff11222222"
  expect eleven_days(tariff, thursdays_off, excused_discharge: 0) == "Cff1122C222"

  strict = Tariff { ..tariff, closed_days: :counted, held_days: :counted }
  expect eleven_days(strict, thursdays_off, holds, excused_discharge: 0) == "Dff11222222"
}

test "a clock carries on from the days that were counted already" {
  relief = Relief { calendar: always_open, holds: [], refusals: [] }
  expect picture(run(two_tiers(3), relief, 0, 4, start: 2)) == "f112"
  expect picture(run(two_tiers(3), relief, 0, 4, start: 4)) == "1222"
  expect picture(run(two_tiers(3), relief, 4, 4, start: 0)) == ""
}
