// Sets charges against credits. It works on runs of days, so a long line costs no more than a
// short one.
import ./ledger { Side }
import ./relief { Day }
import ./tariff { Rate }

// All of an item but its date.
pub data Fee { customer: Text, container: Text, side: Side, tier: Int, rate: Rate }

// Charges a fee `times` times for each day from `first` through `last`. A credit is negative.
pub data Run { fee: Fee, first: Day, last: Day, times: Int } where first <= last

// Returns what the runs come to, as the longest runs that share no item and leave out those that
// come to 0.
pub fn net(runs: [Run]) -> List<Run> {
  var netted = List<Run>()
  for fee, group in runs.group_by(run => run.fee) { netted.append(net_of_fee(fee, group)) }
  netted
}

// From `day` on, a fee is charged `change` more times.
data Step { day: Int, change: Int }

fn net_of_fee(fee: Fee, runs: [Run]) -> List<Run> {
  var steps = List<Step>()
  for run in runs {
    steps.push(Step { day: run.first, change: run.times })
    steps.push(Step { day: Int(run.last) + 1, change: -run.times })
  }

  steps.sort_by(step => step.day)

  // The run that's being gathered began on `first`, and is charged `times` times.
  var netted = List<Run>(), level = 0, first = 0, times = 0
  for at, step in steps {
    level += step.change
    is_last_of_day = at + 1 == steps.size or steps[at + 1].day != step.day
    if is_last_of_day and level != times {
      if times != 0 { netted.push(Run { fee, first, last: step.day - 1, times }) }
      first = step.day
      times = level
    }
  }

  netted
}
