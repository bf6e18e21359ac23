// Matches each movement with its contract, its terminal's calendar, its holds and its refusals.
import ./consistency
import ./contract { Catalog, Contract }
import ./dates { Day }
import ./movement { Movement }
import ./problem { Problem }
import ./records { Hold, Records, Refusal }
import ./relief { Calendar, HeldDays, Relief }

// All that it takes to price one movement.
pub data Trip {
  movement: read Movement,
  contract: read Contract,
  calendar: read Calendar,
  holds: List<HeldDays>,
  refusals: List<Day>,
}

pub fn Trip.relief(self) -> Relief {
  claim identical(result.calendar, @calendar)
  claim result.holds == @holds and result.refusals == @refusals
  claim match @contract.terms.discharge_day {
    :counted => result.excused_discharge is none
    :excused => result.excused_discharge == @movement.discharged.day_number()
  }

  is_excused = @contract.terms.discharge_day is :excused
  Relief {
    calendar: @calendar,
    holds: @holds,
    refusals: @refusals,
    excused_discharge: if is_excused { @movement.discharged.day_number() } else { none },
  }
}

pub data InvalidRecords { problems: List<Problem> }

pub InvalidRecords is Shown {
  fn text(self) -> Text { @problems.map(problem => problem.text()).join("\n") }
}

// Says whether the records agree with each other, and give each movement all that it needs.
pub spec fn can_be_priced(records: Records) -> Bool {
  consistency.are_consistent(records)
    and every movement in records.movements { has_terms(movement, records) }
}

spec fn has_terms(movement: Movement, records: Records) -> Bool {
  records.terminals.has(movement.terminal) and any index in 0..records.contracts.size {
    contract.applies(records.contracts, index, movement)
  }
}

// Returns a trip for each movement, in order. If it can't, it fails with all the conflicts in the
// records: those of `Records.conflicts`, and then each movement that lacks a calendar or terms.
pub fn match_up(records: Records) -> List<Trip> {
  claim succeeds == can_be_priced(records)
  claim if succeeds {
    result.size == records.movements.size
      and every i, trip in result { trip.is_for(records.movements[i], records) }
  }

  catalog = Catalog(records.contracts)
  holds = records.holds.group_by(hold => hold.container)
  refusals = records.refusals.group_by(refusal => refusal.container)
  var trips = List<Trip>(), problems = records.conflicts()
  for at, movement in records.movements {
    invariant problems.is_empty()
      == (consistency.are_consistent(records)
        and every earlier in records.movements[..at] { has_terms(earlier, records) })
    invariant if problems.is_empty() {
      trips.size == at and every i, trip in trips { trip.is_for(records.movements[i], records) }
    }

    if not records.terminals.has(movement.terminal) {
      problems.push(:trip_without_calendar(movement))
    }

    index = find_contract(catalog, movement) catch problem {
      problems.push(problem)
      continue
    }

    calendar = records.terminals.get(movement.terminal) else continue
    own_holds = holds.get(movement.container) else []
    own_refusals = refusals.get(movement.container) else []
    trips.push(Trip {
      movement,
      contract: records.contracts[index],
      calendar,
      holds: own_holds.map(hold => held_days(hold)),
      refusals: own_refusals.map(refusal => refusal.date.day_number()),
    })
  }

  if not problems.is_empty() { fail InvalidRecords { problems } }
  trips
}

// Says whether this trip has the right contract and calendar, and just its own holds and refusals.
pub spec fn Trip.is_for(self, movement: Movement, records: Records) -> Bool {
  own_holds = records.holds.filter(hold => hold.container == movement.container)
  own_refusals = records.refusals.filter(refusal => refusal.container == movement.container)

  @movement == movement
    and (any index, candidate in records.contracts {
      contract.applies(records.contracts, index, movement) and @contract == candidate
    })
    and records.terminals.get(movement.terminal) is some(calendar)
    and identical(@calendar, calendar)
    and @holds == own_holds.map(hold => held_days(hold))
    and @refusals == own_refusals.map(refusal => refusal.date.day_number())
}

pub spec fn movements_in(trips: [Trip]) -> [Movement] { trips.map(trip => trip.movement) }

pub spec fn of_container(trips: [Trip], container: Str) -> [Trip] {
  trips.filter(trip => trip.movement.container == container)
}

// Returns the index of the contract that applies.
fn find_contract(catalog: Catalog, movement: Movement) -> Size {
  spec contracts = catalog.contracts
  claim succeeds == any index in 0..contracts.size { contract.applies(contracts, index, movement) }
  claim if succeeds { contract.applies(contracts, result, movement) }

  match catalog.choose(movement) {
    :chosen(best) => best
    :no_contract => fail Problem.trip_without_contract(movement)
    :tie(a, b) =>
      fail Problem.contracts_tie(movement, catalog.contracts[a].id, catalog.contracts[b].id)
  }
}

fn held_days(hold: Hold) -> HeldDays {
  claim result.first == hold.placed.day_number()
  claim if hold.released is some(date) {
    result.last == date.day_number()
  } else {
    result.last is none
  }

  HeldDays { first: hold.placed.day_number(), last: hold.released.map(date => date.day_number()) }
}
