// The library's entry points. Each one prices the records as they stood at the end of `as_of`, and
// fails with InvalidRecords if they disagree with each other or leave a movement without terms.
import time { Date }
import ./bill { Bill }
import ./ranking { OpenContainer, Today }
import ./records { Records }
import ./tariff { Money }
import ./trip

pub data Statement { as_of: Date, currency: Text, bills: List<Bill>, total: Money }

// Returns a bill for each movement that had begun, in the order of the records.
pub fn charges(records: Records, as_of: Date) -> Statement {
  bills = trip.match_up(records).filter_map(matched => bill.for_trip(matched, as_of))
  Statement { as_of, currency: records.currency, total: bill.total(bills), bills }
}

pub data Ranking { as_of: Date, currency: Text, containers: List<OpenContainer> }

// Returns the containers that aren't back yet, starting with the one whose next day costs most.
pub fn rank(records: Records, as_of: Today) -> Ranking {
  containers = ranking.rank(trip.match_up(records), as_of)
  Ranking { as_of, currency: records.currency, containers }
}
