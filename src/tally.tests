import ./generated { Few, Offset }
import ./helpers

fn a_run(first: Int, last: Int, times: Int, tier: Int = 1) -> Run {
  fee = Fee { customer: "Acme", container: "A1", side: :inside, tier, rate: 50 }
  Run { fee, first, last, times }
}

test "runs that meet are joined, and a credit cuts one in two" {
  expect net([a_run(4, 9, 1), a_run(1, 3, 1)]) == [a_run(1, 9, 1)]
  expect net([a_run(1, 9, 1), a_run(4, 5, -1)]) == [a_run(1, 3, 1), a_run(6, 9, 1)]
  expect net([a_run(1, 9, -1), a_run(1, 9, 1)]) == []
}

test "a run may cover the whole calendar" {
  always = a_run(helpers.day("0000-01-01"), helpers.day("9999-12-31"), 1)
  expect net([always, always]) == [Run { ..always, times: 2 }]
}

test "netting agrees with a count of each day" (sketches: List<(Offset, Few, Bool, Bool)>) {
  runs = sketches.map(((first, more, is_credit, is_dearer)) => {
    a_run(first, first + more, if is_credit { -1 } else { 1 }, if is_dearer { 2 } else { 1 })
  })

  var expected = List<Run>()
  for tier in 1..=2 {
    counts = List.filled_by(30, day => {
      (
        day,
        runs
          .filter(run => run.fee.tier == tier and run.first <= day <= run.last)
          .sum(run => run.times),
      )
    })

    for days in counts.chunks_by(count => count.1) {
      (first, times) = days[0]
      if times != 0 {
        expected.push(a_run(first, first + days.size - 1, times, tier))
      }
    }
  }

  expect net(runs).sorted_by(run => run.fee.tier) == expected
}

fn runs_from(sketches: [(Few, Offset, Few)]) -> List<Run> {
  sketches.map(((container, first, more)) => {
    var run = a_run(first, first + more, 1)
    run.fee.container = "A{container}"
    run
  })
}

fn days_of(runs: [Run]) -> Set<(Text, Int)> {
  var days = Set<(Text, Int)>()
  for run in runs {
    for day in run.first..=run.last { days.add((run.fee.container, day)) }
  }

  days
}

test "an overlap is found just when the lists share a container's day" (
  left: List<(Few, Offset, Few)>,
  right: List<(Few, Offset, Few)>,
) {
  match find_overlap(runs_from(left), runs_from(right)) {
    none => expect not days_of(runs_from(left)).has_any(days_of(runs_from(right)))
    some((a, b)) => {
      expect runs_from(left).has(a) and runs_from(right).has(b)
      expect days_of([a]).has_any(days_of([b]))
    }
  }
}
