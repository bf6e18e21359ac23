import ./helpers { picture, two_tiers }
import ./relief { Calendar, HeldDays }
import ./tariff { Treatment }

const always_open = Calendar {}
const weekends_off = Calendar { closed_weekdays: [:saturday, :sunday] }

// Runs days 0 to 10. Day 0 is a Thursday, so days 2, 3, 9 and 10 are weekends.
fn eleven_days(
  tariff: Tariff,
  calendar: Calendar,
  holds: [HeldDays] = [],
  refusals: [Day] = [],
) -> Text {
  picture(run(tariff, Relief { calendar, holds, refusals }, 0, 11, 0))
}

test "the free days come first, and then each tier" {
  expect eleven_days(two_tiers(3), always_open) == "fff11222222"
  expect eleven_days(two_tiers(0), always_open) == "11222222222"
  expect eleven_days(two_tiers(Int.max_value()), always_open) == "fffffffffff"
}

test "a refused day uses no free time and doesn't advance the tier" {
  expect eleven_days(two_tiers(3), always_open, refusals: [6, 1, 5, 5, 99]) == "fRff1RR1222"
}

test "closed days are treated as the tariff says" {
  pictures = Treatment.all.map(closed_days => {
    eleven_days(Tariff { ..two_tiers(3), closed_days }, weekends_off)
  })

  expect pictures == ["fff11222222", "ffCCf112222", "ffCCf1122CC"]
}

test "free time that ends on a Friday isn't extended by the weekend" {
  tariff = Tariff { ..two_tiers(2), closed_days: :excused_in_free_time }
  expect eleven_days(tariff, weekends_off) == "ff112222222"
}

test "held days are treated as the tariff says" {
  holds = [HeldDays { first: 1, last: 2 }, HeldDays { first: 9, last: none }]
  pictures = Treatment.all.map(held_days => {
    eleven_days(Tariff { ..two_tiers(3), held_days }, always_open, holds)
  })

  expect pictures == ["fff11222222", "fHHff112222", "fHHff1122HH"]
}

test "a day with several excuses is excused once" {
  holds = [HeldDays { first: 2, last: 3 }, HeldDays { first: 3, last: 4 }]
  expect eleven_days(two_tiers(3), weekends_off, holds, refusals: [2]) == "ffRHHf112CC"
}

test "a clock carries on from the days that were counted already" {
  relief = Relief { calendar: always_open, holds: [], refusals: [] }
  expect picture(run(two_tiers(3), relief, 0, 4, start: 2)) == "f112"
  expect picture(run(two_tiers(3), relief, 0, 4, start: 4)) == "1222"
  expect picture(run(two_tiers(3), relief, 4, 4, start: 0)) == ""
}
