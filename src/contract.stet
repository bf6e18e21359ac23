// Contracts, and which of them applies to a movement.
import time { Date }
import ./ledger { Terms }
import ./movement { Movement }

// A contract that leaves out the customer, the terminal or the equipment is for all of them. It's
// in force on both `valid_from` and `valid_to`.
pub data Contract {
  id: Text,
  line: Text,
  customer: Text? = none,
  terminal: Text? = none,
  equipment: Text? = none,
  valid_from: Date,
  valid_to: Date? = none,
  terms: Terms,
} where not (valid_to is some(last) and last < valid_from), "has a valid_to before its valid_from"

// The numbers are indexes into the list of contracts.
pub type Choice = chosen(Size) | no_contract | tie(Size, Size)

// A contract that's in force on the day of discharge covers the whole trip.
pub fn Contract.fits(self, movement: Movement) -> Bool {
  allows(@customer, movement.customer)
    and @line == movement.line
    and allows(@terminal, movement.terminal)
    and allows(@equipment, movement.equipment)
    and @valid_from <= movement.discharged
    and not (@valid_to is some(last) and last < movement.discharged)
}

fn allows(named: Text?, actual: Str) -> Bool { not (named is some(name) and name != actual) }

// Of the contracts that fit, the one with the greatest precedence applies.
pub fn Contract.precedence(self) -> (Bool, Bool, Bool, Int) {
  (@customer is not none, @terminal is not none, @equipment is not none, @valid_from.day_number())
}

pub fn choose(contracts: [Contract], movement: Movement) -> Choice {
  claim match result {
    :no_contract => not contracts.any(contract => contract.fits(movement))
    :chosen(best) => is_unbeaten(contracts, best, movement) and is_alone(contracts, best, movement)
    :tie(a, b) =>
      a < b and is_unbeaten(contracts, a, movement) and is_unbeaten(contracts, b, movement)
  }

  var choice = Choice.no_contract
  for index, contract in contracts {
    if not contract.fits(movement) { continue }

    choice = match choice {
      :no_contract => :chosen(index)
      :chosen(best) | :tie(best, _) => {
        if contract.precedence() < contracts[best].precedence() { continue }
        if contract.precedence() == contracts[best].precedence() {
          :tie(best, index)
        } else {
          :chosen(index)
        }
      }
    }
  }

  choice
}

pub spec fn applies(contract: Contract, contracts: [Contract], movement: Movement) -> Bool {
  contracts.has(contract) and contract.fits(movement) and every other in contracts {
    if other.fits(movement) {
      other == contract or other.precedence() < contract.precedence()
    }
  }
}

spec fn is_unbeaten(contracts: [Contract], index: Int, movement: Movement) -> Bool {
  0 <= index < contracts.size and contracts[index].fits(movement) and every other in contracts {
    if other.fits(movement) { other.precedence() <= contracts[index].precedence() }
  }
}

spec fn is_alone(contracts: [Contract], index: Int, movement: Movement) -> Bool {
  0 <= index < contracts.size and every i, other in contracts {
    if i != index and other.fits(movement) { other.precedence() != contracts[index].precedence() }
  }
}
