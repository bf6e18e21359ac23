// The library's entry points. Each one prices the records as they stood at the end of `as_of`, and
// fails with InvalidRecords if they disagree with each other or leave a movement without terms.
import json { Json }
import time { Date }
import ./agreement
import ./bill { Bill }
import ./diary { PricedDay }
import ./ranking { OpenContainer, Today }
import ./records { Records }
import ./tariff { Money }
import ./trip

pub data Statement is Json { as_of: Date, currency: Text, bills: List<Bill>, total: Money }

// Returns a bill for each movement that had begun, in the order of the records.
pub fn charges(records: Records, as_of: Date) -> Statement {
  claim (fails trip.InvalidRecords) == not trip.can_be_priced(records)
  claim if succeeds {
    result.as_of == as_of
      and result.currency == records.currency
      and bill.are_for(result.bills, trip.match_up(records), as_of)
      and result.total.units == bill.amount_of(result.bills)
  }

  claim if fails bill.TotalTooLarge(_) {
    bill.amount_of(bill.for_trips(trip.match_up(records), as_of)) > Int.max_value()
  }

  bills = bill.for_trips(trip.match_up(records), as_of)
  Statement { as_of, currency: records.currency, total: bill.total(bills), bills }
}

pub data Ranking is Json { as_of: Date, currency: Text, containers: List<OpenContainer> }

// Returns the containers that aren't back yet, starting with the one whose next day costs most.
pub fn rank(records: Records, as_of: Today) -> Ranking {
  claim succeeds == trip.can_be_priced(records)
  claim if succeeds {
    result.as_of == as_of
      and result.currency == records.currency
      and ranking.are_for(result.containers, trip.match_up(records), as_of)
      and ranking.are_in_order(result.containers)
  }

  containers = ranking.rank(trip.match_up(records), as_of)
  Ranking { as_of, currency: records.currency, containers }
}

pub data Diary is Json { container: Text, currency: Text, days: List<PricedDay> }

pub data UnknownContainer { container: Text }

pub UnknownContainer is Shown {
  fn text(self) -> Text { "{@container} has no movement" }
}

// Returns every day of every trip that one container had begun, in order of date.
pub fn days(records: Records, as_of: Date, container: Str) -> Diary {
  claim (fails trip.InvalidRecords) == not trip.can_be_priced(records)
  claim succeeds
    == (trip.can_be_priced(records) and agreement.is_known(container, records.movements))
  claim if succeeds {
    result.container == container
      and result.currency == records.currency
      and diary.are_for_all(
        result.days,
        trip.of_container(trip.match_up(records), container),
        as_of,
      )
  }

  var trips = trip.match_up(records)
  trips.retain(matched => matched.movement.container == container)
  if trips.is_empty() { fail UnknownContainer { container } }

  Diary { container, currency: records.currency, days: diary.for_trips(trips, as_of) }
}
