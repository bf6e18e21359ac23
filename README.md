# Container Free Days

Prices the days that a shipping container spends inside the terminal (demurrage) and outside it (detention). It picks each container's contract, runs the two clocks separately or from one shared allowance, excuses the days when a return was refused, and gives the charges by tier. It also ranks open containers by what another day would cost.

## The command
`stet build` writes the program to tmp/main.

    tmp/main charges example/records.json --as-of 2027-01-07
    tmp/main rank example/records.json --as-of 2027-01-07
    tmp/main days AZRU1000011 example/records.json --as-of 2027-01-07

`charges` prints a bill like this one for each trip, `rank` lists the open containers, and `days` shows how each of one container's days was priced.

    AZRU1000011 for Bolt under azure-general, 2026-12-14 to 2027-01-05, returned
      inside   4 free, 0 excused, 5 charged
               tier 1: 3 days at 75.00       225.00
               tier 2: 2 days at 150.00      300.00
      outside  3 free, 7 excused, 4 charged
               tier 1: 2 days at 40.00        80.00
               tier 2: 2 days at 92.50       185.00
      total                                  790.00

Add `--json` for JSON, and give `-` as the file to read standard input. The exit code is 1 if the records are wrong or lack the container, 2 for a bad command line or a file that can't be read, and 3 if output couldn't be written. A closed pipe, as after `| head`, ends the program quietly.

## The library
src/free_days.stet has `charges`, `rank` and `days`. They read no files and no clock. Build their `Records` in code, or read them from JSON:

```stet
import time { Date }
import ./free_days
import ./records { Records }
import ./tariff { Money }

pub fn amount_owed(source: [u8], as_of: Date) -> Money {
  free_days.charges(Records.from_json(source), as_of).total
}
```

## The records
[example/records.json](example/records.json) shows the format. Fields in brackets are optional, dates are the terminal's own, and a range of dates includes both ends.

| Field | What it holds |
|-|-|
| `currency` | The currency of every rate |
| `terminals` | For each terminal's name: [`closed_weekdays`], [`closed_dates`] |
| `contracts` | `id`, `line`, [`customer`], [`terminal`], [`equipment`], `valid_from`, [`valid_to`], `terms` |
| `movements` | For each trip: `container`, `line`, `customer`, `terminal`, `equipment`, `discharged`, [`gate_out`], [`returned`] |
| [`holds`] | `container`, `placed`, [`released`] |
| [`refusals`] | `container`, and the `date` for which its return was refused |

A contract's `terms` have [`gate_out_day`], which is `"inside"` (the default) or `"outside"`, and `free_time`, which is `{"shared": TARIFF}` or `{"separate": {"inside": TARIFF, "outside": TARIFF}}`. A tariff has:

- `free_days`.
- `tiers`, each with a `from_day` and a daily `rate`. `from_day` counts charged days only, so the first tier is from day 1.
- [`closed_days`] and [`held_days`], each `"excused"` (the default), `"excused_in_free_time"` or `"counted"`. An excused day isn't charged, uses no free time and doesn't advance the tier.

A trip runs from the day of discharge through the day of return, or through `--as-of` if that's earlier. NOTES.md says which contract wins when several fit, and what else was decided.

## What's proved, and what's only tested
Proved, for all terms, dates and relief:

- Every day of a trip is on exactly one clock, and the gate-out day is on the one that the terms name.
- A refused day is never charged. Nobody is charged before all their free days are used, and only charged days advance the tier.
- Free, excused and charged days add up to the whole span.
- Each line is its tier's days times its rate, the lines add up to the bill, and one bill can't overflow.
- More refused, held or closed days never make a bill larger.
- If the records are accepted, each trip gets its terminal's calendar, exactly its container's holds and refusals, and the one fitting contract that outranks all others.
- The ranking has each open trip once, with the dearest next day first. Unless the container leaves the terminal tomorrow, that cost is just what tomorrow's bill adds.

Only tested:

- The definitions that those proofs rest on: which days a calendar or a hold covers, what the three settings for closed and held days mean, whether a contract fits and which outranks which, and whether a container is open.
- That good records are accepted and conflicting ones refused, which includes two trips of one container that overlap.
- Gathering bills into a statement, ties in the ranking, the `days` listing, and all reading and printing.

The tests compare all three calls with an independent model on generated records. They also run the built program on 100,000 containers and 2,000 contracts, which takes about a second.

Checked at run time: the range of each number and the order of dates as they're read, and that a statement's total fits.
