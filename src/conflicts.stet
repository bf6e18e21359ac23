// Checks that the records agree with each other. The invoices on record are checked in
// invoice_conflicts.stet. A movement with no calendar, no contract or two that tie is a conflict
// too, but `trip.match_up` finds those, since it has to look them up anyway.
import time { Date }
import ./consistency { are_apart, are_usable, is_on_a_trip, is_plausible, movements_of }
import ./contract { Contract }
import ./invoice_conflicts
import ./movement { ContainerNumber, Movement }
import ./problem { NameKind, Problem }
import ./records { Hold, Records }
import ./relief { Calendar }

type ByContainer = Map<ContainerNumber, List<Movement>>

// The problems are reported in this order.
pub fn find(records: Records) -> List<Problem> {
  claim result.is_empty() == consistency.are_consistent(records)

  by_container = records.movements.group_by(movement => movement.container)
  in_contracts(records.contracts, records.terminals)
    + in_customers(records)
    + in_equipment(records)
    + in_lines(records)
    + in_movements(records, by_container)
    + in_holds(records, by_container)
    + in_refusals(records, by_container)
    + invoice_conflicts.find(records)
}

spec fn are_grouped(by_container: ByContainer, movements: [Movement]) -> Bool {
  (every container, group in by_container {
    group.size > 0 and group == movements_of(container, movements)
  }) and every movement in movements { by_container.has(movement.container) }
}

fn in_contracts(contracts: [Contract], terminals: Map<Text, Calendar>) -> List<Problem> {
  claim result.is_empty() == are_usable(contracts, terminals)

  var problems = List<Problem>(), ids = Set<Text>()
  for at, contract in contracts {
    invariant every id: Text {
      ids.has(id) == contracts[..at].any(earlier => earlier.id == id)
    }

    invariant problems.is_empty() == are_usable(contracts[..at], terminals)

    if ids.has(contract.id) { problems.push_unique(:repeated_contract(contract.id)) }
    ids.add(contract.id)
    if contract.terminal is some(terminal) and not terminals.has(terminal) {
      problems.push(:contract_without_calendar(contract.id, terminal))
    }
  }

  problems
}

// A misspelled or empty name would put a movement under the wrong contract.
fn in_customers(records: Records) -> List<Problem> {
  claim result.is_empty() == consistency.has_good_customers(records)

  var checker = NameChecker(:customer, records.customers)
  for contract in records.contracts { checker.check_optional(contract, contract.customer) }
  for movement in records.movements { checker.check_movement(movement, movement.customer) }
  checker.problems
}

fn in_equipment(records: Records) -> List<Problem> {
  claim result.is_empty() == consistency.has_good_equipment(records)

  var checker = NameChecker(:equipment, records.equipment)
  for contract in records.contracts { checker.check_optional(contract, contract.equipment) }
  for movement in records.movements { checker.check_movement(movement, movement.equipment) }
  checker.problems
}

fn in_lines(records: Records) -> List<Problem> {
  claim result.is_empty() == consistency.has_good_lines(records)

  var checker = NameChecker(:line, records.shipping_lines)
  for contract in records.contracts { checker.check_contract(contract, contract.line) }
  for movement in records.movements { checker.check_movement(movement, movement.line) }
  checker.problems
}

// Checks names of one kind against their list. With no list, any name is allowed.
data NameChecker { kind: NameKind, listed: Set<Text>?, problems: List<Problem> = [] }

fn NameChecker.new(kind: NameKind, list: List<Text>?) -> NameChecker {
  NameChecker { kind, listed: list.map(names => Set.of(names)) }
}

fn NameChecker.is_unlisted(self, name: Text) -> Bool {
  @listed is some(names) and not names.has(name)
}

fn NameChecker.check_movement(edit self, movement: Movement, name: Text) {
  if @is_unlisted(name) {
    @problems.push(:trip_with_unlisted_name(movement, @kind, name))
  }
}

fn NameChecker.check_contract(edit self, contract: Contract, name: Text) {
  if @is_unlisted(name) {
    @problems.push(:contract_with_unlisted_name(contract.id, @kind, name))
  }
}

// Checks a field that a contract may leave out to mean all of them. An empty name there was
// probably meant in that way, but would fit none.
fn NameChecker.check_optional(edit self, contract: Contract, field: Text?) {
  name = field else return
  if name.is_empty() {
    @problems.push(:contract_with_empty_name(contract.id, @kind))
  } else {
    @check_contract(contract, name)
  }
}

fn in_movements(records: Records, by_container: ByContainer) -> List<Problem> {
  proved require are_grouped(by_container, records.movements)
  claim result.is_empty() == are_apart(records.movements)

  var problems = List<Problem>()
  for _, movements in by_container {
    invariant problems.is_empty()
      == every container, group in by_container { _rest.has(container) or are_apart(group) }

    problems.append(overlaps(movements))
  }

  proof consistency.apart_by_container(records.movements)
  problems
}

// Lists each of one container's trips that begins during an earlier one.
fn overlaps(movements: [Movement]) -> List<Problem> {
  proved require movements.size > 0
    and every movement in movements { movement.container == movements[0].container }
  claim result.is_empty() == are_apart(movements)

  sorted = movements.sorted_by(movement => movement.discharged)
  prove are_apart(sorted) == are_apart(movements)

  // A long trip can overlap several later ones, so each is compared with the one that ends last.
  var problems = List<Problem>(), ends_last = 0
  for i in 1..sorted.size {
    invariant 0 <= ends_last < i
    invariant if problems.is_empty() { ends_last == i - 1 }
    invariant problems.is_empty() == are_apart(sorted[..i])

    if not is_back_before(sorted[ends_last], sorted[i].discharged) {
      problems.push(:trips_overlap(sorted[ends_last], sorted[i]))
    }

    ends_later = match sorted[i].returned {
      none => true
      some(returned) => is_back_before(sorted[ends_last], returned)
    }

    if ends_later { ends_last = i }
  }

  problems
}

fn in_holds(records: Records, by_container: ByContainer) -> List<Problem> {
  proved require are_grouped(by_container, records.movements)
  claim result.is_empty() == every hold in records.holds { is_plausible(hold, records.movements) }

  var problems = List<Problem>()
  for at, hold in records.holds {
    invariant problems.is_empty()
      == every earlier in records.holds[..at] { is_plausible(earlier, records.movements) }

    movements = by_container.get(hold.container) else []
    if in_hold(hold, movements) is some(problem) { problems.push(problem) }
  }

  problems
}

// Returns the first thing that's wrong with a hold, given its container's movements.
fn in_hold(hold: Hold, movements: [Movement]) -> Problem? {
  proved require every movement in movements { movement.container == hold.container }
  claim (result is none) == is_plausible(hold, movements)

  if movements.is_empty() { return :hold_without_trip(hold) }

  // A container that has moved isn't held any more, yet the hold would excuse every later day.
  if hold.released is none {
    if movements.any(movement => movement.returned is some(returned) and hold.placed <= returned) {
      return :hold_never_released(hold)
    }

    if movements.any(movement => movement.gate_out is some(left) and hold.placed <= left) {
      return :left_while_held(hold)
    }
  }

  // It came back empty in between, so the next trip's cargo wasn't what customs held.
  if movements.count(movement => meets(movement, hold.placed, hold.released)) > 1 {
    return :hold_across_trips(hold)
  }

  none
}

// A mistyped number or date here would leave a refused day on somebody's bill.
fn in_refusals(records: Records, by_container: ByContainer) -> List<Problem> {
  proved require are_grouped(by_container, records.movements)
  claim result.is_empty()
    == every refusal in records.refusals { is_on_a_trip(refusal, records.movements) }

  var problems = List<Problem>()
  for at, refusal in records.refusals {
    invariant problems.is_empty()
      == every earlier in records.refusals[..at] { is_on_a_trip(earlier, records.movements) }

    movements = by_container.get(refusal.container) else []
    if movements.is_empty() {
      problems.push(:refusal_without_trip(refusal))
    } else if not movements.any(movement => meets(movement, refusal.date, refusal.date)) {
      problems.push(:refusal_outside_trips(refusal))
    }
  }

  problems
}

// Says whether the movement has any day from `first` through `last`, or from `first` on.
fn meets(movement: Movement, first: Date, last: Date?) -> Bool {
  not is_back_before(movement, first) and not (last is some(end) and end < movement.discharged)
}

fn is_back_before(movement: Movement, date: Date) -> Bool {
  movement.returned is some(returned) and returned < date
}
