#!/bin/sh
# Adds the library to a new program, as README.md says to, and prices the example there.
set -eu

project=$(cd "$(dirname "$0")/.." && pwd)
stet new caller tool empty
cd caller
stet add "$project" billing/free_days
cp "$project/example/records.json" .

cat > src/main.stet <<'END'
import billing/free_days { Money, Records }
import time { Date }

const example: [u8] = embed "../records.json"

fn amount_owed(source: [u8], as_of: Date) -> Money {
  free_days.charges(Records.from_json(source), as_of).total
}

fn main() {
  as_of = Date.parse("2027-01-07") else panic("it's a date")
  Console.print("{amount_owed(example, as_of)}")
}
END

stet build --dev -o owed
test "$(./owed)" = 1315.00
