// Contracts, and which of them applies to a movement.
import time { Date }
import ./movement { Movement }
import ./terms { Terms }

// A contract that leaves out the customer, the terminal or the equipment is for all of them. It's
// in force on both `valid_from` and `valid_to`.
pub data Contract {
  id: Text,
  line: Text,
  customer: Text? = none,
  terminal: Text? = none,
  equipment: Text? = none,
  valid_from: Date,
  valid_to: Date? = none,
  terms: Terms,
} where not (valid_to is some(last) and last < valid_from), "has a valid_to before its valid_from"

// The numbers are indexes into the list of contracts.
pub type Choice = chosen(Size) | no_contract | tie(Size, Size)

// The rules for choosing a contract, as NOTES.md gives them. These are for claims, and share
// nothing with the code below, so that one slip can't change both.
pub spec fn Contract.covers(self, movement: Movement) -> Bool {
  @line == movement.line
    and (@customer is none or @customer == movement.customer)
    and (@terminal is none or @terminal == movement.terminal)
    and (@equipment is none or @equipment == movement.equipment)
    and @valid_from <= movement.discharged <= (@valid_to else movement.discharged)
}

pub spec fn Contract.outranks(self, other: Contract) -> Bool {
  if (@customer is none) != (other.customer is none) { return other.customer is none }
  if (@terminal is none) != (other.terminal is none) { return other.terminal is none }
  if (@equipment is none) != (other.equipment is none) { return other.equipment is none }
  @valid_from.day_number() > other.valid_from.day_number()
}

// Says whether the contract at `index` covers the movement, and outranks all others that do.
pub spec fn applies(contracts: [Contract], index: Int, movement: Movement) -> Bool {
  0 <= index < contracts.size
    and contracts[index].covers(movement)
    and every i, other in contracts {
      if i != index and other.covers(movement) { contracts[index].outranks(other) }
    }
}

spec fn is_unbeaten(contracts: [Contract], index: Int, movement: Movement) -> Bool {
  0 <= index < contracts.size and contracts[index].covers(movement) and every other in contracts {
    if other.covers(movement) { not other.outranks(contracts[index]) }
  }
}

spec fn Choice.is_right(self, contracts: [Contract], movement: Movement) -> Bool {
  match self {
    :no_contract => every contract in contracts { not contract.covers(movement) }
    :chosen(best) => applies(contracts, best, movement)
    :tie(a, b) =>
      a < b and is_unbeaten(contracts, a, movement) and is_unbeaten(contracts, b, movement)
  }
}

// Whom a contract is for.
data Scope { line: Text, customer: Text?, terminal: Text?, equipment: Text? }

fn Contract.scope(self) -> Scope {
  Scope { line: @line, customer: @customer, terminal: @terminal, equipment: @equipment }
}

// A movement is in eight scopes. Those that name the customer have the highest ranks, then those
// that name the terminal, and then the equipment.
fn scope_of(movement: Movement, rank: Int) -> Scope {
  Scope {
    line: movement.line,
    customer: if rank >= 4 { movement.customer } else { none },
    terminal: if rank % 4 >= 2 { movement.terminal } else { none },
    equipment: if rank % 2 == 1 { movement.equipment } else { none },
  }
}

spec fn Contract.rank(self) -> Int {
  (if @customer is none { 0 } else { 4 })
    + (if @terminal is none { 0 } else { 2 })
    + (if @equipment is none { 0 } else { 1 })
}

// The contracts, with the indexes of those for each scope, so that a movement needn't try them all.
pub type Catalog { pub readonly contracts: [Contract], by_scope: Map<Scope, List<Size>> }
  claim is_index_of(@by_scope, @contracts)

spec fn is_index_of(by_scope: Map<Scope, List<Size>>, contracts: [Contract]) -> Bool {
  (every scope, group in by_scope { are_in(group, contracts, scope) })
    and every i, contract in contracts {
      by_scope.get(contract.scope()) is some(group) and group.has(i)
    }
}

// Says whether these are indexes of contracts with that scope, each once and in order.
spec fn are_in(group: [Size], contracts: [Contract], scope: Scope) -> Bool {
  every j, index in group {
    index < contracts.size
      and contracts[index].scope() == scope
      and every i in 0..j { group[i] < index }
  }
}

pub fn Catalog.new(contracts: [Contract]) -> Catalog {
  claim identical(result.contracts, contracts)

  var by_scope = Map<Scope, List<Size>>()
  for index, contract in contracts {
    invariant is_index_of(by_scope, contracts[..index])

    by_scope.get_or_insert(contract.scope(), []).push(index)
  }

  Catalog { contracts, by_scope }
}

// A contract that's in force on the day of discharge covers the whole trip.
pub fn Catalog.choose(self, movement: Movement) -> Choice {
  claim result.is_right(@contracts, movement)

  for rank in reverse 0..8 {
    invariant every contract in @contracts {
      if contract.covers(movement) { contract.rank() < rank }
    }

    scope = scope_of(movement, rank)
    prove every contract in @contracts {
      (contract.covers(movement) and contract.rank() == rank)
        == (contract.scope() == scope and contract.is_in_force(movement.discharged))
    }

    group = @by_scope.get(scope) else continue
    choice = latest_in_force(@contracts, group, movement.discharged)
    if choice is not :no_contract { return choice }
  }

  :no_contract
}

spec fn Contract.is_in_force(self, date: Date) -> Bool {
  @valid_from <= date <= (@valid_to else date)
}

// Says whether this choice is right for the group, going by dates alone.
spec fn Choice.is_latest(self, contracts: [Contract], group: [Size], date: Date) -> Bool {
  match self {
    :no_contract => every i in group { not contracts[i].is_in_force(date) }
    :chosen(best) => group.has(best) and contracts[best].is_in_force(date) and every i in group {
      if i != best and contracts[i].is_in_force(date) {
        contracts[i].valid_from < contracts[best].valid_from
      }
    }
    :tie(a, b) => a < b
      and group.has(a)
      and group.has(b)
      and contracts[a].is_in_force(date)
      and contracts[b].is_in_force(date)
      and contracts[a].valid_from == contracts[b].valid_from
      and every i in group {
        if contracts[i].is_in_force(date) { contracts[i].valid_from <= contracts[a].valid_from }
      }
  }
}

fn latest_in_force(contracts: [Contract], group: [Size], date: Date) -> Choice {
  proved require every j, index in group {
    index < contracts.size and every i in 0..j { group[i] < index }
  }

  claim result.is_latest(contracts, group, date)

  var choice = Choice.no_contract
  for at, index in group {
    invariant choice.is_latest(contracts, group[..at], date)

    contract = contracts[index]
    if date < contract.valid_from or (contract.valid_to is some(last) and last < date) { continue }

    choice = match choice {
      :no_contract => :chosen(index)
      :chosen(best) | :tie(best, _) => {
        if contract.valid_from < contracts[best].valid_from { continue }
        if contract.valid_from == contracts[best].valid_from {
          :tie(best, index)
        } else {
          :chosen(index)
        }
      }
    }
  }

  choice
}
