// Builds good records from generated values. There are only two of each kind of name, and all
// happens within a few weeks, so that contracts compete and holds, refusals and closures meet.
import time { Date }
import ./contract { Contract }
import ./helpers { date }
import ./movement { Movement }
import ./records { Hold, Records, Refusal }
import ./relief { Calendar, Weekday }
import ./tariff { Money, Tariff, Tier, Treatment }
import ./terms { DischargeDay, FreeTime, SeparateTariffs, Side, Terms }

pub type Few = Int where 0 <= it <= 5
pub type Offset = Int where 0 <= it <= 24
pub type AnyDay = Int where 0 <= it <= 60
type Cents = Int where 0 <= it <= 20_000

pub type Line = azure | coral
pub type Customer = acme | bolt
pub type Terminal = north | south
pub type Equipment = dry | reefer

// Offset 0 is a Monday.
pub fn on(offset: Int) -> Date {
  date("2027-01-04").plus_days(offset) else panic("it's within a few years")
}

data TariffSketch {
  free_days: Few,
  first_rate: Cents,
  later_tiers: List<(Few, Cents)>,  // the days skipped since the last tier began, and the rate
  closed_days: Treatment,
  held_days: Treatment,
}

fn TariffSketch.build(self) -> Tariff {
  var tiers: List<Tier> = [Tier { from_day: 1, rate: Money.units(@first_rate) }]
  for (skipped, cents) in @later_tiers {
    from_day = tiers[tiers.size - 1].from_day + skipped + 1
    tiers.push(Tier { from_day, rate: Money.units(cents) })
  }

  Tariff { free_days: @free_days, tiers, closed_days: @closed_days, held_days: @held_days }
}

data TermsSketch {
  inside: TariffSketch,
  outside: TariffSketch?,
  gate_out_day: Side,
  discharge_day: DischargeDay,
}

fn TermsSketch.build(self) -> Terms {
  inside = @inside.build()
  free_time: FreeTime = match @outside {
    none => :shared(inside)
    some(outside) => :separate(SeparateTariffs { inside, outside: outside.build() })
  }

  Terms { free_time, gate_out_day: @gate_out_day, discharge_day: @discharge_day }
}

// Whom a contract is for, and when.
pub data Scope {
  line: Line,
  customer: Customer?,
  terminal: Terminal?,
  equipment: Equipment?,
  starts: Few,
  lasts: Offset?,
}

pub fn Scope.contract(self, id: Str, terms: Terms) -> Contract {
  Contract {
    id,
    line: @line.name,
    customer: @customer.map(customer => Text(customer.name)),
    terminal: @terminal.map(terminal => Text(terminal.name)),
    equipment: @equipment.map(equipment => Text(equipment.name)),
    valid_from: on(@starts),
    valid_to: @lasts.map(days => on(@starts + days)),
    terms,
  }
}

data CalendarSketch { weekdays: List<Weekday>, dates: List<AnyDay> }

fn CalendarSketch.build(self) -> Calendar {
  Calendar { closed_weekdays: @weekdays, closed_dates: Set.of(@dates.map(offset => on(offset))) }
}

pub data Cargo { line: Line, customer: Customer, terminal: Terminal, equipment: Equipment }

// `gate_out` counts the days from the discharge, and `returned` those from the gate-out.
pub fn Cargo.movement(
  self,
  container: Str,
  discharged: Int,
  gate_out: Offset?,
  returned: Offset?,
) -> Movement {
  Movement {
    container,
    line: @line.name,
    customer: @customer.name,
    terminal: @terminal.name,
    equipment: @equipment.name,
    discharged: on(discharged),
    gate_out: gate_out.map(inside => on(discharged + inside)),
    returned: returned.map(outside => on(discharged + (gate_out else 0) + outside)),
  }
}

// `discharged`, the holds and the refusals count from the day after the previous trip ended. So a
// hold may fall before its trip, and either may fall in the next.
data TripSketch {
  cargo: Cargo,
  discharged: Few,
  inside: Offset,
  outside: Offset,
  holds: List<(Offset, Few?)>,
  refusals: List<Offset>,
  position: Few,  // shuffles the movements
}

type Progress = inside | outside | returned
type Trips = List<TripSketch> where it.size <= 3

// `progress` is how far the last trip has got.
data ContainerSketch { trips: Trips, progress: Progress }

pub data World {
  general: TermsSketch,
  specials: List<(Scope, TermsSketch)>,
  north: CalendarSketch,
  south: CalendarSketch,
  containers: List<ContainerSketch>,
}

fn World.contracts(self) -> List<Contract> {
  var contracts = List<Contract>(), taken = List<Scope>()
  for index, (scope, terms) in @specials {
    // These two would tie.
    if taken.has(Scope { ..scope, lasts: none }) { continue }

    taken.push(Scope { ..scope, lasts: none })
    contracts.push(scope.contract("special {index}", terms.build()))
  }

  // The general terms go in the middle, so that they come neither first nor last.
  for line in Line.all {
    general = Contract {
      id: line.name,
      line: line.name,
      valid_from: on(-1),
      terms: @general.build(),
    }

    contracts.insert(contracts.size / 2, general)
  }

  contracts
}

// A hold that would run on into another trip is released the day before, or the records are
// refused.
fn within_one_trip(hold: Hold, movements: [Movement]) -> Hold {
  released = hold.released else return hold
  arrivals = movements
    .filter(movement => movement.container == hold.container)
    .filter(movement => hold.placed <= (movement.returned else hold.placed))
    .map(movement => movement.discharged)
  second = arrivals.sorted().get(1) else return hold
  Hold { ..hold, released: min(released, Date.from_day_number(second.day_number() - 1)) }
}

// The records are refused if a refusal is on no trip.
pub fn on_trips(refusals: [Refusal], movements: [Movement]) -> List<Refusal> {
  refusals.filter(refusal => movements.any(movement => {
    movement.container == refusal.container
      and movement.discharged <= refusal.date <= (movement.returned else refusal.date)
  }))
}

pub fn World.records(self) -> Records {
  var movements = List<(Int, Movement)>(), holds = List<Hold>(), refusals = List<Refusal>()
  for index, sketch in @containers {
    container = "C{index}"
    var start = 0
    for nth, trip in sketch.trips {
      progress: Progress = if nth == sketch.trips.size - 1 { sketch.progress } else { :returned }
      gate_out: Offset? = if progress is :inside { none } else { trip.inside }
      returned: Offset? = if progress is :returned { trip.outside } else { none }
      movement = trip.cargo.movement(container, start + trip.discharged, gate_out, returned)
      movements.push((trip.position, movement))

      for offset in trip.refusals {
        refusals.push(Refusal { container, date: on(start + offset) })
      }

      for (placed, length) in trip.holds {
        // A hold that outlasts a move has to have a release, or the records are refused.
        moves =
          returned is not none or (gate_out is some(left) and placed <= trip.discharged + left)
        lasts: Int? = if moves { length else 99 } else { length.map(days => Int(days)) }
        released = lasts.map(days => on(start + placed + days))
        holds.push(Hold { container, placed: on(start + placed), released })
      }

      start += trip.discharged + trip.inside + trip.outside + 1
    }
  }

  shuffled = movements.sorted_by(pair => pair.0).map(pair => pair.1)
  Records {
    currency: "USD",
    terminals: Map.of_pairs([("north", @north.build()), ("south", @south.build())]),
    contracts: @contracts(),
    movements: shuffled,
    holds: holds.map(hold => within_one_trip(hold, shuffled)),
    refusals: on_trips(refusals, shuffled),
  }
}
