import ./generated { Few, Offset }

fn a_run(first: Int, last: Int, times: Int, tier: Int = 1) -> Run {
  fee = Fee { customer: "Acme", container: "A1", side: :inside, tier, rate: 50 }
  Run { fee, first, last, times }
}

test "runs that meet are joined, and a credit cuts one in two" {
  expect net([a_run(4, 9, 1), a_run(1, 3, 1)]) == [a_run(1, 9, 1)]
  expect net([a_run(1, 9, 1), a_run(4, 5, -1)]) == [a_run(1, 3, 1), a_run(6, 9, 1)]
  expect net([a_run(1, 9, -1), a_run(1, 9, 1)]) == []
}

test "a run may cover the whole calendar" {
  always = a_run(-719_528, 2_932_896, 1)
  expect net([always, always]) == [Run { ..always, times: 2 }]
}

test "netting agrees with a count of each day" (sketches: List<(Offset, Few, Bool, Bool)>) {
  runs = sketches.map(((first, more, is_credit, is_dearer)) => {
    a_run(first, first + more, if is_credit { -1 } else { 1 }, if is_dearer { 2 } else { 1 })
  })

  var expected = List<Run>()
  for tier in 1..=2 {
    counts = List.filled_by(30, day => {
      (
        day,
        runs
          .filter(run => run.fee.tier == tier and run.first <= day <= run.last)
          .sum(run => run.times),
      )
    })

    for days in counts.chunks_by(count => count.1) {
      (first, times) = days[0]
      if times != 0 {
        expected.push(a_run(first, first + days.size - 1, times, tier))
      }
    }
  }

  expect net(runs).sorted_by(run => run.fee.tier) == expected
}
