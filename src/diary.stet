// A trip's bill a day at a time, for answering a dispute.
import time { Date }
import ./clock { Entry, Excuse }
import ./ledger { Side }
import ./tariff { Money, Tariff }
import ./trip { Trip }

pub type Outcome = free | excused | charged

// An excused day has an `excuse`, and a charged one has a `tier`, which is numbered from 1.
pub data PricedDay {
  date: Date,
  side: Side,
  outcome: Outcome,
  excuse: Excuse? = none,
  tier: Int? = none,
  amount: Money = 0,
}

pub fn for_trip(trip: Trip, as_of: Date) -> List<PricedDay> {
  span = trip.movement.span(as_of) else return []
  terms = trip.contract.terms
  days = ledger.run(terms, span, trip.relief())
  days.inside.map(entry => priced(entry, :inside, terms.tariff(:inside)))
    + days.outside.map(entry => priced(entry, :outside, terms.tariff(:outside)))
}

fn priced(entry: Entry, side: Side, tariff: Tariff) -> PricedDay {
  date = Date.from_day_number(entry.day)
  match entry.status {
    :free => PricedDay { date, side, outcome: :free }
    :excused(excuse) => PricedDay { date, side, outcome: :excused, excuse }
    :charged(index) => {
      PricedDay { date, side, outcome: :charged, tier: index + 1, amount: tariff.tiers[index].rate }
    }
  }
}
