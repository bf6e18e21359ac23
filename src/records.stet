// What the billing team supplies.
import json { Json }
import time { Date }
import ./conflicts
import ./consistency
import ./contract { Contract }
import ./invoice { Invoice }
import ./movement { ContainerNumber, Movement }
import ./problem { Problem }
import ./relief { Calendar }

// A hold covers the day it's placed and the day it's released.
pub data Hold { container: ContainerNumber, placed: Date, released: Date? = none }
  where not (released is some(last) and last < placed), "was released before it was placed"

// `date` is the day for which a return appointment was refused.
pub data Refusal { container: ContainerNumber, date: Date }

// Every rate is in `currency`. The lists may be in any order. If `customers`, `equipment` or
// `shipping_lines` is given, movements and contracts may only use the names in it.
pub data Records {
  currency: Text,
  terminals: Map<Text, Calendar>,
  contracts: List<Contract>,
  movements: List<Movement>,
  holds: List<Hold> = [],
  refusals: List<Refusal> = [],
  customers: List<Text>? = none,
  equipment: List<Text>? = none,
  shipping_lines: List<Text>? = none,
  invoices: List<Invoice> = [],
  withdrawn_containers: List<ContainerNumber>? = none,  // numbers that were entered by mistake
}

pub Records is Json

// An unknown field is an error, since a misspelled one would silently change a bill.
pub fn Records.from_json(source: [u8]) -> Records fails json.Error {
  json.decode_strict<Records>(source)
}

// Lists the places where the records disagree, as conflicts.stet finds them. It leaves out a
// movement that has no calendar, no contract or two that tie, which `trip.match_up` finds.
pub fn Records.conflicts(self) -> List<Problem> {
  claim result.is_empty() == consistency.are_consistent(self)

  conflicts.find(self)
}
