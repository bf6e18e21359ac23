// A slow, plain model of pricing. It's written from SPEC.md, README.md and NOTES.md, and uses only
// the library's types.
import time { Date }
import ./contract { Contract }
import ./generated { on }
import ./movement { Movement }
import ./records { Records }
import ./relief { Weekday }
import ./tariff { Tariff, Treatment }
import ./terms { Side }

// Starts with the contracts that fit, and narrows them down by one rule at a time.
pub fn best_contracts(records: Records, movement: Movement) -> List<Contract> {
  var left = records.contracts.filter(contract => {
    contract.line == movement.line
      and (contract.customer else movement.customer) == movement.customer
      and (contract.terminal else movement.terminal) == movement.terminal
      and (contract.equipment else movement.equipment) == movement.equipment
      and contract.valid_from <= movement.discharged <= (contract.valid_to else movement.discharged)
  })

  prefer(edit left, contract => contract.customer is not none)
  prefer(edit left, contract => contract.terminal is not none)
  prefer(edit left, contract => contract.equipment is not none)
  left.filter(contract => left.all(other => other.valid_from <= contract.valid_from))
}

fn prefer(edit contracts: List<Contract>, is_better: fn(Contract) -> Bool) {
  if contracts.any(is_better) { contracts.retain(is_better) }
}

pub fn contract_of(records: Records, movement: Movement) -> Contract {
  [only] = best_contracts(records, movement) else panic("good records have one contract for a trip")
  only
}

pub fn is_back(movement: Movement, today: Date) -> Bool {
  movement.returned is some(back) and back <= today
}

// `kind` is "free", "excused" or "charged".
pub data ModelDay {
  date: Date,
  side: Side,
  kind: Text,
  excuse: Text = "",
  tier: Int = 0,
  cents: Int = 0,
}

// Prices each day up to `last`, knowing only the moves that were made by `today`.
pub fn model_days(records: Records, movement: Movement, today: Date, last: Date) -> List<ModelDay> {
  terms = contract_of(records, movement).terms
  var days = List<ModelDay>()
  for date in movement.discharged.through(last) {
    if movement.returned is some(back) and back <= today and date > back { break }

    var side = Side.inside
    if movement.gate_out is some(left) and left <= today {
      if date == left { side = terms.gate_out_day }
      if date > left { side = :outside }
    }

    tariff = match terms.free_time {
      :shared(only) => only
      :separate(both) => if side is :inside { both.inside } else { both.outside }
    }

    earlier = days.filter(past => terms.free_time is :shared(_) or past.side == side)
    has_free_time = earlier.count(past => past.kind == "free") < tariff.free_days
    if excuse_for(records, movement, date, tariff, has_free_time) is some(excuse) {
      days.push(ModelDay { date, side, kind: "excused", excuse })
    } else if days.is_empty() and terms.discharge_day is :excused {
      days.push(ModelDay { date, side, kind: "excused", excuse: "discharge_day" })
    } else if has_free_time {
      days.push(ModelDay { date, side, kind: "free" })
    } else {
      paid_days = earlier.count(past => past.kind == "charged")
      tier = tariff.tiers.count(step => step.from_day <= paid_days + 1)
      cents = tariff.tiers[tier - 1].rate.units
      days.push(ModelDay { date, side, kind: "charged", tier, cents })
    }
  }

  days
}

fn excuse_for(
  records: Records,
  movement: Movement,
  date: Date,
  tariff: Tariff,
  has_free_time: Bool,
) -> Text? {
  relieving: List<Treatment> = if has_free_time {
    [:excused, :excused_in_free_time]
  } else {
    [:excused]
  }

  calendar = records.terminals[movement.terminal]
  weekday = Weekday.all[(date.day_number() - on(0).day_number()) % 7]
  is_closed = calendar.closed_weekdays.has(weekday) or calendar.closed_dates.has(date)
  is_held = records.holds.any(hold => {
    hold.container == movement.container and hold.placed <= date <= (hold.released else date)
  })

  if records.refusals.any(
    refusal => refusal.container == movement.container and refusal.date == date
  ) {
    "return_refused"
  } else if is_held and relieving.has(tariff.held_days) {
    "customs_hold"
  } else if is_closed and relieving.has(tariff.closed_days) {
    "terminal_closed"
  } else {
    none
  }
}
