fn tiers_from(days: [Int]) -> Tiers? { Tiers.of(days.map(from_day => Tier { from_day, rate: 10 })) }

test "each tier lasts until the next one starts, and the last has no end" {
  tariff = Tariff { free_days: 4, tiers: try tiers_from([1, 3, 6]) }
  expect [1, 2, 3, 5, 6, 1000].map(nth => tariff.tier_of(nth)) == [0, 0, 1, 1, 2, 2]
}

test "tiers can't leave a day without a rate, or give it two" {
  expect tiers_from([]) is none
  expect tiers_from([2, 5]) is none
  expect tiers_from([1, 5, 5]) is none
  expect tiers_from([1, 5, 3]) is none
}

test "a treatment says whether a day is excused, during free time and after it" {
  expect Treatment.all.map(treatment => treatment.excuses(true)) == [false, true, true]
  expect Treatment.all.map(treatment => treatment.excuses(false)) == [false, false, true]
}
