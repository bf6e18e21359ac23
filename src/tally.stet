// Sets charges against credits. It works on runs of days, so a long line costs no more than a
// short one.
part proofs/tally

import ./dates { Day, earliest_day, latest_day }
import ./tariff { Rate }
import ./terms { Side }

// All of an item but its date.
pub data Fee { customer: Text, container: Text, side: Side, tier: Int, rate: Rate }

// Charges a fee `times` times for each day from `first` through `last`. A credit is negative.
pub data Run { fee: Fee, first: Day, last: Day, times: Int } where first <= last

pub spec fn Run.has(self, fee: Fee, day: Int) -> Bool { @fee == fee and @first <= day <= @last }

// An item's charges less its credits.
pub spec fn count(runs: [Run], fee: Fee, day: Int) -> Int {
  runs.sum(run => if run.has(fee, day) { run.times } else { 0 })
}

// What the runs charge a customer, less what they credit, in hundredths.
pub spec fn amount(runs: [Run], customer: Str) -> Int {
  runs.sum(run => if run.fee.customer == customer { run.days() * run.fee.rate.units } else { 0 })
}

pub spec fn Run.days(self) -> Int { @times * (@last - @first + 1) }

pub spec fn are_single(runs: [Run]) -> Bool {
  every run in runs { run.times == 1 or run.times == -1 }
}

pub spec fn count_the_same(a: [Run], b: [Run]) -> Bool {
  every fee: Fee {
    every day: Int { count(a, fee, day) == count(b, fee, day) }
  }
}

// Says whether the runs come to just this on each of its days, and not on the days either side.
pub spec fn Run.is_longest_in(self, runs: [Run]) -> Bool {
  @times != 0
    and count(runs, @fee, @first) == @times
    and (every day: Int {
      if @first <= day <= @last { count(runs, @fee, day) == @times }
    })
    and count(runs, @fee, @first - 1) != @times
    and count(runs, @fee, @last + 1) != @times
}

// Returns a credit for each charge, and a charge for each credit.
pub fn opposites(runs: [Run]) -> List<Run> {
  proved require are_single(runs)
  claim are_single(result)
  claim every customer: Text { amount(result, customer) == -amount(runs, customer) }
  claim every fee: Fee {
    every day: Int { count(result, fee, day) == -count(runs, fee, day) }
  }

  runs.map(run => Run { ..run, times: -run.times })
}

// Returns what the runs come to, as the longest runs that share no item and leave out those that
// come to 0.
pub fn net(runs: [Run]) -> List<Run> {
  proved require are_single(runs)
  claim count_the_same(result, runs) and every run in result { run.is_longest_in(runs) }
  claim every customer: Text { amount(result, customer) == amount(runs, customer) } by {
    same_amounts(result, runs, customer)
  }

  groups = runs.group_by(run => run.fee)
  var netted = List<Run>()
  for fee, group in groups {
    invariant every other: Fee {
      every day: Int {
        count(netted, other, day) == if _rest.has(other) { 0 } else { count(runs, other, day) }
      }
    }

    prove group == runs.filter(run => run.fee == fee)
    proof only_its_own_count(runs, fee)
    netted.append(net_of_fee(fee, group))
  }

  netted
}

// From `day` on, a fee is charged `change` more times.
data Step { day: Int, change: Int }

fn steps_for(fee: Fee, runs: [Run]) -> List<Step> {
  proved require are_single(runs) and every run in runs { run.fee == fee }
  claim are_steps_for(result, fee, runs) and are_in_order(result)

  var steps = List<Step>()
  for at, run in runs {
    invariant are_steps_for(steps, fee, runs[..at])

    steps.push(Step { day: run.first, change: run.times })
    steps.push(Step { day: Int(run.last) + 1, change: -run.times })
  }

  steps.sort_by(step => step.day)
  steps
}

fn net_of_fee(fee: Fee, runs: [Run]) -> List<Run> {
  proved require are_single(runs) and every run in runs { run.fee == fee }
  claim never panics
  claim every day: Int { count(result, fee, day) == count(runs, fee, day) }
  claim every run in result { run.fee == fee and run.is_longest_in(runs) }

  // The run that's being gathered began on `first`, and is charged `times` times. It starts as
  // a run of nothing, from before the calendar's first day.
  var netted = List<Run>(), level = 0, first = earliest_day - 1, times = 0
  steps = steps_for(fee, runs)
  for at, step in steps {
    invariant level == steps[..at].sum(done => done.change) and -at <= level <= at
    invariant if at == steps.size { times == level } else { first < steps[at].day }
    invariant if times != 0 {
      earliest_day <= first and count(runs, fee, first - 1) != times
    }

    invariant every day: Int {
      count(netted, fee, day) == if day < first { count(runs, fee, day) } else { 0 }
    }

    invariant every day: Int {
      if first <= day and (at == steps.size or day < steps[at].day) {
        count(runs, fee, day) == times
      }
    }

    level += step.change
    proof level_between(steps, at + 1, fee, runs)
    is_last_of_day = at + 1 == steps.size or steps[at + 1].day != step.day
    if is_last_of_day and level != times {
      if times != 0 { netted.push(Run { fee, first, last: step.day - 1, times }) }
      first = step.day
      times = level
    }
  }

  netted
}

pub spec fn overlap(a: Run, b: Run) -> Bool {
  a.fee.container == b.fee.container and a.first <= b.last and b.first <= a.last
}

// Returns a run from each list, if there are two that share a day of one container.
pub fn find_overlap(take left: List<Run>, take right: List<Run>) -> (Run, Run)? {
  claim never panics
  claim match result {
    some((a, b)) => (old left).has(a) and (old right).has(b) and overlap(a, b)
    none => every a in old left {
      every b in old right { not overlap(a, b) }
    }
  }

  left.sort_by(run => (run.fee.container[..], run.first))
  right.sort_by(run => (run.fee.container[..], run.first))

  // A run that ends before another starts also ends before all that are sorted after that one.
  var i = 0, j = 0
  while i < left.size and j < right.size {
    invariant every a in left[..i] {
      every b in right { not overlap(a, b) }
    }

    invariant every a in left {
      every b in right[..j] { not overlap(a, b) }
    }

    if left[i].ends_before(right[j]) {
      i += 1
    } else if right[j].ends_before(left[i]) {
      j += 1
    } else {
      return (left[i], right[j])
    }
  }

  none
}

fn Run.ends_before(self, other: Run) -> Bool {
  (@fee.container[..], @last) < (other.fee.container[..], other.first)
}
