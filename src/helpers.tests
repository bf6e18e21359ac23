import time { Date }
import ./clock { Entry }
import ./contract { Contract }
import ./invoice { Invoice, InvoiceLine }
import ./movement { Movement }
import ./records { Records }
import ./relief { Calendar }
import ./tariff { Rate, Tariff, Tier }
import ./terms { Terms }

pub fn date(text: Str) -> Date { Date.parse(text) else panic("a test's date is valid") }

pub fn day(text: Str) -> time.DayNumber { date(text).day_number() }

// After the free days, two days cost 50 each, and the rest cost 120.
pub fn two_tiers(free_days: Int) -> Tariff {
  Tariff { free_days, tiers: [Tier { from_day: 1, rate: 50 }, Tier { from_day: 3, rate: 120 }] }
}

// Draws each day as a character: f if it's free, its tier's number if it's charged, and R, H, C
// or D if it's excused by a refusal, a hold or a closure, or as the day of discharge.
pub fn picture(entries: [Entry]) -> Text {
  marks = entries.map(entry => match entry.status {
    :free => Text("f")
    :excused(:return_refused) => "R"
    :excused(:customs_hold) => "H"
    :excused(:terminal_closed) => "C"
    :excused(:discharge_day) => "D"
    :charged(tier) => "{tier + 1}"
  })

  marks.join("")
}

// A container that's still in the terminal.
pub fn a_movement(discharged: Str) -> Movement {
  Movement {
    container: "A1",
    line: "Azure",
    customer: "Acme",
    terminal: "North",
    equipment: "40HC",
    discharged: date(discharged),
  }
}

// The line's general terms, which share two free days between the clocks.
pub fn a_contract() -> Contract {
  Contract {
    id: "general",
    line: "Azure",
    valid_from: date("2027-01-01"),
    terms: Terms { free_time: :shared(two_tiers(2)) },
  }
}

// A container that leaves the terminal on the day it's discharged.
pub fn a_round_trip(discharged: Str, returned: Str) -> Movement {
  Movement { ..a_movement(discharged), gate_out: date(discharged), returned: date(returned) }
}

// One contract, and a terminal that never closes.
pub fn records_of(movements: List<Movement>) -> Records {
  Records {
    currency: "USD",
    terminals: Map.of_pairs([("North", Calendar {})]),
    contracts: [a_contract()],
    movements,
  }
}

// Charges A1's days inside from `first`, or credits them if `days` is negative.
pub fn a_line(first: Str, days: Int, rate: Rate = 50) -> InvoiceLine {
  InvoiceLine {
    container: "A1",
    side: :inside,
    first: date(first),
    last: Date.from_day_number(day(first) + days.abs() - 1),
    tier: 1,
    days,
    rate,
    amount: rate * days,
  }
}

pub fn an_invoice(number: Int, lines: List<InvoiceLine>) -> Invoice {
  total = lines.sum(line => line.amount)
  Invoice { number, customer: "Acme", date: date("2027-01-31"), lines, total }
}
