#!/bin/sh
# Adds the library to a new program, as README.md says to, and prices the example there.
set -eu

project=$(cd "$(dirname "$0")/.." && pwd)
stet new caller tool empty
cd caller
stet add "$project" billing/free_days
cp "$project/example/records.json" .

cat > src/main.stet <<'END'
import billing/free_days { Money, Records }
import time { Date }

const example: [u8] = embed "../records.json"

fn amount_owed(source: [u8], as_of: Date) -> Money {
  free_days.charges(Records.from_json(source), as_of).total
}

fn main() {
  as_of = Date.parse("2027-01-07") else panic("it's a date")
  Console.print("{amount_owed(example, as_of)}")
}
END

stet build --dev -o owed
test "$(./owed)" = 1315.00

# Records can be built in code too, and each call's answer and failure can be taken apart.
cat > src/main.tests <<'END'
import billing/free_days { Calendar, Contract, Hold, Movement, Refusal, Tariff, Terms, Tier }

fn january(day: Int) -> Date { Date.parse("2027-01-0{day}") else panic("it's a date") }

test "a caller builds records, and reads every kind of answer" {
  tariff = Tariff { free_days: 1, tiers: [Tier { from_day: 1, rate: 50 }] }
  terms = Terms { free_time: :shared(tariff) }
  var records = Records {
    currency: "USD",
    terminals: Map.of_pairs([("North", Calendar { closed_weekdays: [:sunday] })]),
    contracts: [Contract { id: "general", line: "Azure", valid_from: january(1), terms }],
    movements: [Movement {
      container: "A1",
      line: "Azure",
      customer: "Acme",
      terminal: "North",
      equipment: "40HC",
      discharged: january(1),
    }],
    holds: [Hold { container: "A1", placed: january(2), released: january(2) }],
    refusals: [Refusal { container: "A1", date: january(4) }],
  }

  expect free_days.charges(records, january(6)).bills[0].charges.inside.lines[0].amount == 100
  expect free_days.rank(records, january(6)).containers[0].next_day == 50
  expect free_days.rank(records, january(2)).containers[0].next_charge
    == free_days.NextCharge { date: january(5), amount: 50 }
  expect free_days.days(records, january(6), "A1").days.filter_map(day => day.excuse)
    == [:customs_hold, :terminal_closed, :return_refused]
  expect free_days.days(records, january(6), "B2") fails free_days.UnknownContainer { .. }

  records.invoices = free_days.invoice(records, january(6)).invoices
  expect records.invoices[0].lines[0].amount == 100
  expect free_days.invoice(records, january(7)).total == 50
  expect free_days.invoice(records, january(7), customers: ["Acme"]).total == 50
  expect free_days.invoice(records, january(7), customers: ["acme"])
    fails free_days.CannotInvoice.unknown_customers(["acme"])
  expect free_days.invoice(records, january(5)) fails free_days.CannotInvoice.later_invoice(1, _)

  records.contracts = []
  expect free_days.rank(records, january(6))
    fails free_days.InvalidRecords { problems: [:trip_without_contract(_)] }
}
END

stet test
