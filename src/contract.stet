// Contracts, and which of them applies to a movement.
import time { Date }
import ./ledger { Terms }
import ./movement { Movement }

// A contract that leaves out the customer, the terminal or the equipment is for all of them. It's
// in force on both `valid_from` and `valid_to`.
pub data Contract {
  id: Text,
  line: Text,
  customer: Text? = none,
  terminal: Text? = none,
  equipment: Text? = none,
  valid_from: Date,
  valid_to: Date? = none,
  terms: Terms,
} where not (valid_to is some(last) and last < valid_from), "has a valid_to before its valid_from"

// The numbers are indexes into the list of contracts.
pub type Choice = chosen(Size) | no_contract | tie(Size, Size)

// The rules for choosing a contract, as NOTES.md gives them. These are for claims, and share
// nothing with the code below, so that one slip can't change both.
pub spec fn Contract.covers(self, movement: Movement) -> Bool {
  @line == movement.line
    and (@customer is none or @customer == movement.customer)
    and (@terminal is none or @terminal == movement.terminal)
    and (@equipment is none or @equipment == movement.equipment)
    and @valid_from <= movement.discharged <= (@valid_to else movement.discharged)
}

pub spec fn Contract.outranks(self, other: Contract) -> Bool {
  if (@customer is none) != (other.customer is none) { return other.customer is none }
  if (@terminal is none) != (other.terminal is none) { return other.terminal is none }
  if (@equipment is none) != (other.equipment is none) { return other.equipment is none }
  @valid_from.day_number() > other.valid_from.day_number()
}

// Says whether the contract at `index` covers the movement, and outranks all others that do.
pub spec fn applies(contracts: [Contract], index: Int, movement: Movement) -> Bool {
  0 <= index < contracts.size
    and contracts[index].covers(movement)
    and every i, other in contracts {
      if i != index and other.covers(movement) { contracts[index].outranks(other) }
    }
}

spec fn is_unbeaten(contracts: [Contract], index: Int, movement: Movement) -> Bool {
  0 <= index < contracts.size and contracts[index].covers(movement) and every other in contracts {
    if other.covers(movement) { not other.outranks(contracts[index]) }
  }
}

// A contract that's in force on the day of discharge covers the whole trip.
fn Contract.fits(self, movement: Movement) -> Bool {
  claim result == @covers(movement)

  allows(@customer, movement.customer)
    and @line == movement.line
    and allows(@terminal, movement.terminal)
    and allows(@equipment, movement.equipment)
    and @valid_from <= movement.discharged
    and not (@valid_to is some(last) and last < movement.discharged)
}

fn allows(named: Text?, actual: Str) -> Bool { not (named is some(name) and name != actual) }

// Of the contracts that fit, the one with the greatest precedence applies.
fn Contract.precedence(self) -> (Bool, Bool, Bool, Int) {
  (@customer is not none, @terminal is not none, @equipment is not none, @valid_from.day_number())
}

spec fn Choice.is_right(self, contracts: [Contract], movement: Movement) -> Bool {
  match self {
    :no_contract => every contract in contracts { not contract.covers(movement) }
    :chosen(best) => applies(contracts, best, movement)
    :tie(a, b) =>
      a < b and is_unbeaten(contracts, a, movement) and is_unbeaten(contracts, b, movement)
  }
}

pub fn choose(contracts: [Contract], movement: Movement) -> Choice {
  claim result.is_right(contracts, movement)

  var choice = Choice.no_contract
  for index, contract in contracts {
    // The prover can find this by itself, but only after a long search.
    invariant choice.is_right(contracts[..index], movement)

    if not contract.fits(movement) { continue }

    choice = match choice {
      :no_contract => :chosen(index)
      :chosen(best) | :tie(best, _) => {
        if contract.precedence() < contracts[best].precedence() { continue }
        if contract.precedence() == contracts[best].precedence() {
          :tie(best, index)
        } else {
          :chosen(index)
        }
      }
    }
  }

  choice
}
