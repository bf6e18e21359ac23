// Lemmas for the claims in tally.stet.
part of tally

proof fn only_its_own_count(runs: [Run], fee: Fee) {
  claim every day: Int {
    count(runs.filter(run => run.fee == fee), fee, day) == count(runs, fee, day)
  }
}

spec fn level_on(day: Int, steps: [Step]) -> Int {
  steps.sum(step => if step.day <= day { step.change } else { 0 })
}

spec fn are_steps_for(steps: [Step], fee: Fee, runs: [Run]) -> Bool {
  (every day: Int { level_on(day, steps) == count(runs, fee, day) })
    and steps.sum(step => step.change) == 0
    and every step in steps {
      -1 <= step.change <= 1 and earliest_day <= step.day <= latest_day + 1
    }
}

spec fn are_in_order(steps: [Step]) -> Bool {
  every j, later in steps {
    every i in 0..j { steps[i].day <= later.day }
  }
}

spec fn is_between(day: Int, steps: [Step], at: Int) -> Bool {
  (if 0 < at <= steps.size { steps[at - 1].day <= day })
    and (if 0 <= at < steps.size { day < steps[at].day })
}

// Between two steps, the count is the sum of the steps so far.
proof fn level_between(steps: [Step], at: Int, fee: Fee, runs: [Run]) {
  require 0 <= at <= steps.size, are_in_order(steps), are_steps_for(steps, fee, runs)
  claim every day: Int {
    if is_between(day, steps, at) {
      count(runs, fee, day) == steps[..at].sum(step => step.change)
    }
  } by {
    level_on_day(steps, at, day)
  }
}

proof fn level_on_day(steps: [Step], at: Int, day: Int) {
  require 0 <= at <= steps.size, are_in_order(steps), is_between(day, steps, at)
  claim level_on(day, steps) == steps[..at].sum(step => step.change)
}

pub proof fn once_at_most(netted: [Run], runs: [Run]) {
  require count_the_same(netted, runs), every run in netted { run.is_longest_in(runs) }
  claim (every run in netted { run.times == 1 }) == every fee: Fee {
    every day: Day { 0 <= count(runs, fee, day) <= 1 }
  }

  prove every fee: Fee {
    every day: Day {
      if count(netted, fee, day) != 0 {
        any run in netted { run.has(fee, day) }
      }
    }
  }
}

// The days before `end` that are charged this fee, less those that are credited.
spec fn days_before(end: Int, runs: [Run], fee: Fee) -> Int {
  runs.sum(run => if run.fee == fee {
    run.times * max(min(run.last + 1, end) - run.first, 0)
  } else {
    0
  })
}

proof fn one_more_day(runs: [Run], fee: Fee, day: Int) {
  claim days_before(day + 1, runs, fee) == days_before(day, runs, fee) + count(runs, fee, day)
}

proof fn same_days(a: [Run], b: [Run], fee: Fee, end: Int) {
  require count_the_same(a, b), earliest_day <= end <= latest_day + 1
  decreases end - earliest_day
  claim days_before(end, a, fee) == days_before(end, b, fee)

  if end > earliest_day {
    same_days(a, b, fee, end - 1)
    one_more_day(a, fee, end - 1)
    one_more_day(b, fee, end - 1)
  }
}

spec fn without(fee: Fee, runs: [Run]) -> [Run] { runs.filter(run => run.fee != fee) }

proof fn take_out(fee: Fee, runs: [Run], customer: Text) {
  claim amount(runs, customer)
    == amount(without(fee, runs), customer)
      + if fee.customer == customer {
        days_before(latest_day + 1, runs, fee) * fee.rate.units
      } else {
        0
      }

  claim every other: Fee {
    every day: Int {
      count(without(fee, runs), other, day)
        == if other == fee { 0 } else { count(runs, other, day) }
    }
  }
}

// Runs that have the same items come to the same money. This takes them one fee at a time.
proof fn same_amounts(a: [Run], b: [Run], customer: Text) {
  require count_the_same(a, b)
  decreases a.size + b.size
  claim amount(a, customer) == amount(b, customer)

  if a.size + b.size > 0 {
    spec fee = if a.size > 0 { a[0].fee } else { b[0].fee }
    same_days(a, b, fee, latest_day + 1)
    take_out(fee, a, customer)
    take_out(fee, b, customer)
    same_amounts(without(fee, a), without(fee, b), customer)
  }
}
