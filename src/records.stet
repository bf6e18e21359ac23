// What the billing team supplies, and the checks that its parts agree with each other.
import json { Json }
import time { Date }
import ./agreement { are_apart, are_usable, is_on_a_trip, is_plausible, trips_of }
import ./contract { Contract }
import ./invoice { Invoice }
import ./invoice_conflicts
import ./movement { ContainerNumber, Movement }
import ./problem { NameKind, Problem }
import ./relief { Calendar }

// A hold covers the day it's placed and the day it's released.
pub data Hold { container: ContainerNumber, placed: Date, released: Date? = none }
  where not (released is some(last) and last < placed), "was released before it was placed"

// `date` is the day for which a return appointment was refused.
pub data Refusal { container: ContainerNumber, date: Date }

// Every rate is in `currency`. The lists may be in any order. If `customers`, `equipment` or
// `shipping_lines` is given, movements and contracts may only use the names in it.
pub data Records {
  currency: Text,
  terminals: Map<Text, Calendar>,
  contracts: List<Contract>,
  movements: List<Movement>,
  holds: List<Hold> = [],
  refusals: List<Refusal> = [],
  customers: List<Text>? = none,
  equipment: List<Text>? = none,
  shipping_lines: List<Text>? = none,
  invoices: List<Invoice> = [],
  withdrawn_containers: List<ContainerNumber>? = none,  // numbers that were entered by mistake
}

pub Records is Json

// An unknown field is an error, since a misspelled one would silently change a bill.
pub fn Records.from_json(source: [u8]) -> Records fails json.Error {
  json.decode_strict<Records>(source)
}

// Lists every place where the records disagree.
pub fn Records.conflicts(self) -> List<Problem> {
  claim result.is_empty() == agreement.agree(self)

  trips_by_container = @movements.group_by(trip => trip.container)
  var overlapping = List<Problem>()
  for _, trips in trips_by_container {
    invariant overlapping.is_empty()
      == every container, group in trips_by_container { _rest.has(container) or are_apart(group) }

    overlapping.append(overlaps(trips))
  }

  proof agreement.apart_by_container(@movements)
  prove every container, group in trips_by_container { group == trips_of(container, @movements) }

  var bad_holds = List<Problem>()
  for at, hold in @holds {
    invariant bad_holds.is_empty()
      == every earlier in @holds[..at] { is_plausible(earlier, @movements) }

    trips = trips_by_container.get(hold.container) else []
    if hold_conflict(hold, trips) is some(problem) { bad_holds.push(problem) }
  }

  // A mistyped number or date here would leave a refused day on somebody's bill.
  var bad_refusals = List<Problem>()
  for at, refusal in @refusals {
    invariant bad_refusals.is_empty()
      == every earlier in @refusals[..at] { is_on_a_trip(earlier, @movements) }

    trips = trips_by_container.get(refusal.container) else []
    if trips.is_empty() {
      bad_refusals.push(:refusal_without_trip(refusal))
    } else if not trips.any(trip => meets(trip, refusal.date, refusal.date)) {
      bad_refusals.push(:refusal_outside_trips(refusal))
    }
  }

  contract_conflicts(@contracts, @terminals)
    + @name_conflicts(:customer)
    + @name_conflicts(:equipment)
    + @name_conflicts(:line)
    + overlapping
    + bad_holds
    + bad_refusals
    + invoice_conflicts.find(self)
}

// Returns the first thing that's wrong with a hold, given its container's trips.
fn hold_conflict(hold: Hold, trips: [Movement]) -> Problem? {
  proved require every trip in trips { trip.container == hold.container }
  claim (result is none) == is_plausible(hold, trips)

  if trips.is_empty() { return :hold_without_trip(hold) }

  // A container that has moved isn't held any more, yet the hold would excuse every later day.
  if hold.released is none {
    if trips.any(trip => trip.returned is some(returned) and hold.placed <= returned) {
      return :hold_never_released(hold)
    }

    if trips.any(trip => trip.gate_out is some(left) and hold.placed <= left) {
      return :left_while_held(hold)
    }
  }

  // It came back empty in between, so the next trip's cargo wasn't what customs held.
  if trips.count(trip => meets(trip, hold.placed, hold.released)) > 1 {
    return :hold_across_trips(hold)
  }

  none
}

// Says whether the trip has any day from `first` through `last`, or from `first` on.
fn meets(trip: Movement, first: Date, last: Date?) -> Bool {
  not is_back_before(trip, first) and not (last is some(end) and end < trip.discharged)
}

fn contract_conflicts(contracts: [Contract], terminals: Map<Text, Calendar>) -> List<Problem> {
  claim result.is_empty() == are_usable(contracts, terminals)

  var problems = List<Problem>(), ids = Set<Text>()
  for at, contract in contracts {
    invariant every id: Text {
      ids.has(id) == contracts[..at].any(earlier => earlier.id == id)
    }

    invariant problems.is_empty() == are_usable(contracts[..at], terminals)

    if ids.has(contract.id) { problems.push_unique(:repeated_contract(contract.id)) }
    ids.add(contract.id)
    if contract.terminal is some(terminal) and not terminals.has(terminal) {
      problems.push(:contract_without_calendar(contract.id, terminal))
    }
  }

  problems
}

// A misspelled or empty name would put a movement under the wrong contract.
fn Records.name_conflicts(self, kind: NameKind) -> List<Problem> {
  claim result.is_empty() == match kind {
    :customer => agreement.has_good_customers(self)
    :equipment => agreement.has_good_equipment(self)
    :line => agreement.has_good_lines(self)
  }

  list = match kind {
    :customer => @customers
    :equipment => @equipment
    :line => @shipping_lines
  }

  listed = list.map(names => Set.of(names))
  var problems = List<Problem>()
  for contract in @contracts {
    name = match kind {
      :customer => contract.customer else continue
      :equipment => contract.equipment else continue
      :line => contract.line
    }

    // A line can't be left out, so an empty one isn't taken to mean all of them.
    if name.is_empty() and kind is not :line {
      problems.push(:contract_with_empty_name(contract.id, kind))
    } else if listed is some(names) and not names.has(name) {
      problems.push(:contract_with_unlisted_name(contract.id, kind, name))
    }
  }

  for trip in @movements {
    name = match kind {
      :customer => trip.customer
      :equipment => trip.equipment
      :line => trip.line
    }

    if listed is some(names) and not names.has(name) {
      problems.push(:trip_with_unlisted_name(trip, kind, name))
    }
  }

  problems
}

// Lists each of one container's trips that begins during an earlier one.
fn overlaps(trips: [Movement]) -> List<Problem> {
  proved require trips.size > 0 and every trip in trips { trip.container == trips[0].container }
  claim result.is_empty() == are_apart(trips)

  sorted = trips.sorted_by(trip => trip.discharged)
  prove are_apart(sorted) == are_apart(trips)

  // A long trip can overlap several later ones, so each is compared with the one that ends last.
  var problems = List<Problem>(), ends_last = 0
  for i in 1..sorted.size {
    invariant 0 <= ends_last < i
    invariant if problems.is_empty() { ends_last == i - 1 }
    invariant problems.is_empty() == are_apart(sorted[..i])

    if not is_back_before(sorted[ends_last], sorted[i].discharged) {
      problems.push(:trips_overlap(sorted[ends_last], sorted[i]))
    }

    ends_later = match sorted[i].returned {
      none => true
      some(returned) => is_back_before(sorted[ends_last], returned)
    }

    if ends_later { ends_last = i }
  }

  problems
}

fn is_back_before(trip: Movement, date: Date) -> Bool {
  trip.returned is some(returned) and returned < date
}
