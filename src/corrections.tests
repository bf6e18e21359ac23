// Corrections that a test can draw, and make to generated records.
import time { Date }
import ./generated { Few, Offset, World, on_trips }
import ./movement { ContainerNumber }
import ./records { Records, Refusal }

// What the billing team learns between two rounds of invoices. A Few picks a movement.
pub type Correction =
  | late_refusal(Few, Offset)
  | other_customer(Few)
  | other_number(Few)
  | other_gate_out_day
  | other_rates
  | other_contracts(World)
  | trip_removed(Few)

pub fn correct(edit records: Records, correction: Correction) {
  size = records.movements.size
  if size == 0 { return }

  match correction {
    :late_refusal(nth, day) => {
      movement = records.movements[nth % size]
      date = Date.from_day_number(movement.discharged.day_number() + day)
      records.refusals.push(Refusal { container: movement.container, date })
    }
    :other_customer(nth) => {
      edit movement = records.movements[nth % size]
      movement.customer = if movement.customer == "acme" { "bolt" } else { "acme" }
    }
    :other_number(nth) => {
      wrong = copy records.movements[nth % size].container
      renumber(edit records, wrong, "{wrong}X")
      withdraw(edit records, wrong)
    }
    :other_gate_out_day => for edit contract in records.contracts {
      contract.terms.gate_out_day = if contract.terms.gate_out_day is :inside {
        :outside
      } else {
        :inside
      }
    }
    :other_rates => for edit contract in records.contracts {
      if edit contract.terms.free_time is :shared(tariff) { tariff.tiers[0].rate += 1 }
    }
    :other_contracts(world) => records.contracts = world.records().contracts
    :trip_removed(nth) => {
      container = records.movements.remove(nth % size).container
      if records.movements.all(movement => movement.container != container) {
        records.holds.retain(hold => hold.container != container)
        withdraw(edit records, container)
      }
    }
  }

  records.refusals = on_trips(records.refusals, records.movements)
}

fn renumber(edit records: Records, wrong: Str, right: Str) {
  for edit movement in records.movements {
    if movement.container == wrong { movement.container = right }
  }

  for edit hold in records.holds {
    if hold.container == wrong { hold.container = right }
  }

  for edit refusal in records.refusals {
    if refusal.container == wrong { refusal.container = right }
  }
}

fn withdraw(edit records: Records, container: ContainerNumber) {
  records.withdrawn_containers = (records.withdrawn_containers else []) + [container]
}
