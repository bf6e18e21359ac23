# Container Free Days

When a ship unloads a container at a terminal, the shipping line gives its customer a few free days to collect it and bring it back empty. After that, the line charges for each day. This program works out those charges for a billing team, shows which containers are the most urgent to move, and prepares the invoices. It's a library with a small command.

A container's *trip* runs from the day it's unloaded, or *discharged*, through the day it's returned. Two *clocks* count those days. The *inside* clock runs until the container leaves the terminal, which is its *gate-out*, and the *outside* clock runs after that. The trade calls their charges demurrage and detention. A contract gives each clock its own free days or has the two share them, and then its daily rate changes in steps, called *tiers*.

A day is *excused* if the line refused to take the container back on it. Depending on the contract, so is a day when the terminal was closed or customs held the container. An excused day isn't charged, uses no free day and doesn't advance the tier.

## Working out the charges
The program reads one JSON file of *records*, which holds your contracts and your containers' movements. Run `stet build`, which writes the program to tmp/main. Then `charges` prints a bill for each trip, up to the end of the day that you give:

    $ tmp/main charges example/records.json --as-of 2027-01-07
    AZRU1000011 for Bolt under azure-general, 2026-12-14 to 2027-01-05, returned
      inside   4 free, 0 excused, 5 charged
               tier 1: 3 days at 75.00       225.00
               tier 2: 2 days at 150.00      300.00
      outside  3 free, 7 excused, 4 charged
               tier 1: 2 days at 40.00        80.00
               tier 2: 2 days at 92.50       185.00
      total                                  790.00

    AZRU2000022 for Acme under azure-acme, 2026-12-24 to 2027-01-07, still open
      inside   6 free, 0 excused, 0 charged
      outside  4 free, 0 excused, 5 charged
               tier 1: 5 days at 60.00       300.00
      total                                  300.00

    AZRU3000033 for Bolt under azure-general, 2026-12-23 to 2027-01-07, still open
      inside   4 free, 9 excused, 3 charged
               tier 1: 3 days at 75.00       225.00
      outside  0 free, 0 excused, 0 charged
      total                                  225.00

    Total as of 2027-01-07: 1315.00 USD

`rank` lists the containers that aren't back yet. It shows what tomorrow would add to each bill, and the first of the next 60 days that would add anything, or `-` if none would.

    $ tmp/main rank example/records.json --as-of 2027-01-07
    Open containers as of 2027-01-07, in USD
    container    customer  clock    so far  next day  next charge  amount
    AZRU3000033  Bolt      inside   225.00    150.00  2027-01-08   150.00
    AZRU2000022  Acme      outside  300.00    110.00  2027-01-08   110.00

`days` shows how each of one container's days was priced, which helps to answer a dispute.

    $ tmp/main days AZRU3000033 example/records.json --as-of 2026-12-26
    Days of AZRU3000033, in USD
    date        clock   day                       amount
    2026-12-23  inside  free                        0.00
    2026-12-24  inside  free                        0.00
    2026-12-25  inside  free                        0.00
    2026-12-26  inside  excused: terminal closed    0.00

With any command, add `--json` for JSON, or give `-` as the file to read standard input. The exit code is 1 if the records are wrong, lack the container or can't be invoiced. It's 2 for a bad command line or a file that can't be read, and 3 if output couldn't be written. A closed pipe, as after `| head`, ends the program quietly.

## Invoicing
`invoice` charges each day that's owed and hasn't been invoiced, and credits each that was invoiced and is no longer owed. A day whose customer, clock, tier or rate has changed is credited and charged afresh.

    $ cp example/records.json records.json
    $ tmp/main invoice records.json --as-of 2026-12-31
    Invoice 1 for Bolt, 2026-12-31
    container    clock    first       last        tier  days    rate  amount
    AZRU1000011  inside   2026-12-18  2026-12-20     1     3   75.00  225.00
    AZRU1000011  inside   2026-12-21  2026-12-22     2     2  150.00  300.00
    AZRU1000011  outside  2026-12-28  2026-12-28     1     1   40.00   40.00
    AZRU1000011  outside  2026-12-31  2026-12-31     1     1   40.00   40.00
    total                                                             605.00

    Total as of 2026-12-31: 605.00 USD

The command writes no file. **After each run, repeat it with `--json`, and add the `invoices` that it prints to the records' `invoices`.**

Say that you've done that, and in January you learn that a return was refused. Add `{"container": "AZRU1000011", "date": "2026-12-28"}` to `refusals`. The next invoices credit that day, and charge January's:

    $ tmp/main invoice records.json --as-of 2027-01-31
    Invoice 2 for Acme, 2027-01-31
    container    clock    first       last        tier  days    rate   amount
    AZRU2000022  outside  2027-01-03  2027-01-07     1     5   60.00   300.00
    AZRU2000022  outside  2027-01-08  2027-01-31     2    24  110.00  2640.00
    total                                                             2940.00

    Invoice 3 for Bolt, 2027-01-31
    container    clock    first       last        tier  days    rate   amount
    AZRU1000011  outside  2026-12-28  2026-12-28     1    -1   40.00   -40.00
    AZRU1000011  outside  2027-01-04  2027-01-04     1     1   40.00    40.00
    AZRU1000011  outside  2027-01-05  2027-01-05     2     1   92.50    92.50
    AZRU3000033  inside   2027-01-05  2027-01-07     1     3   75.00   225.00
    AZRU3000033  inside   2027-01-08  2027-01-31     2    24  150.00  3600.00
    total                                                             3917.50

    Total as of 2027-01-31: 6857.50 USD

### Invoicing some of the customers
With `--customer NAME`, which may be given several times, only those customers are invoiced. Everyone else's charges and credits wait for a later run.

    $ tmp/main invoice example/records.json --as-of 2027-01-08 --customer Acme
    Invoice 1 for Acme, 2027-01-08
    container    clock    first       last        tier  days    rate  amount
    AZRU2000022  outside  2027-01-03  2027-01-07     1     5   60.00  300.00
    AZRU2000022  outside  2027-01-08  2027-01-08     2     1  110.00  110.00
    total                                                             410.00

    Total as of 2027-01-08: 410.00 USD

Nothing is invoiced unless each name is the customer of a movement, a contract or an invoice, or is on the `customers` list. The run is also refused if it would charge a day that's still invoiced to someone you didn't name. So after you correct a trip's customer, name both, or invoice the old one first.

### Correcting a container's number
Say that you've invoiced a fresh copy of the example as of 2027-01-07 and copied the invoices in. Then you find that AZRU2000022 should have been AZRU2000023. Correct the number in its movement, and in any holds and refusals. Leave the invoices as they are, and add `"withdrawn_containers": ["AZRU2000022"]` to the records. The next invoice credits the old number, and charges the new one:

    $ tmp/main invoice records.json --as-of 2027-01-07
    Invoice 3 for Acme, 2027-01-07
    container    clock    first       last        tier  days   rate   amount
    AZRU2000022  outside  2027-01-03  2027-01-07     1    -5  60.00  -300.00
    AZRU2000023  outside  2027-01-03  2027-01-07     1     5  60.00   300.00
    total                                                               0.00

    Total as of 2027-01-07: 0.00 USD

Keep the old number on the list for as long as any invoice names it. The list does nothing else, so a listed container that still has a movement is priced as usual.

## The records
[example/records.json](example/records.json) shows the format. Fields in brackets are optional, dates are the terminal's own, and a range of dates includes both ends. If the records disagree with each other, every command refuses them and says why. [NOTES.md](NOTES.md) lists those conflicts, and says which contract wins when several fit.

| Field | What it holds |
|-|-|
| `currency` | The currency of every rate |
| `terminals` | For each terminal's name: [`closed_weekdays`], [`closed_dates`] |
| `contracts` | `id`, `line`, [`customer`], [`terminal`], [`equipment`], `valid_from`, [`valid_to`], `terms` |
| `movements` | For each trip: `container`, `line`, `customer`, `terminal`, `equipment`, `discharged`, [`gate_out`], [`returned`] |
| [`holds`] | For each customs hold: `container`, `placed`, [`released`] |
| [`refusals`] | `container`, and the `date` for which its return was refused |
| [`customers`], [`equipment`], [`shipping_lines`] | Every name of that kind, so that a misspelled one is refused |
| [`invoices`] | `number` (from 1), `customer`, `date`, [`currency`], `lines` (perhaps `[]`), `total` |
| [`withdrawn_containers`] | Container numbers that were entered by mistake |

An invoice's line has `container`, `side` (its clock), `first`, `last`, `tier`, `days`, `rate` and `amount`. It charges every date from `first` through `last`, or credits them if `days` is negative.

A contract's `terms` have these fields:

- `free_time` is `{"shared": TARIFF}` or `{"separate": {"inside": TARIFF, "outside": TARIFF}}`.
- [`gate_out_day`] names the clock that has that day, which is `"inside"` (the default) or `"outside"`.
- [`discharge_day`] is `"counted"` (the default), or `"excused"` for a line that starts counting on the day after.

A tariff has these:

- `free_days` is the number of days that cost nothing.
- `tiers` each have a `from_day` and a daily `rate`. `from_day` counts charged days only, so the first tier is from day 1.
- [`closed_days`] and [`held_days`] are each `"excused"` (the default), `"excused_in_free_time"` or `"counted"`.

## The library
free_days.stet has `charges`, `rank`, `days` and `invoice`, which read no files and no clock. In your own project, run `stet add DIR billing/free_days`, where DIR is this folder. Then build the `Records` in code, or read them from JSON:

```stet
import billing/free_days { Money, Records }
import time { Date }

fn amount_owed(source: [u8], as_of: Date) -> Money {
  free_days.charges(Records.from_json(source), as_of).total
}
```

To invoice only some customers, call `free_days.invoice(records, as_of, customers: ["Acme"])`. An empty list invoices nobody.

## Limits
The records are all that the program knows, so these mistakes give no warning:

- **A discharge, return or `--as-of` that's mistyped into the future is believed, and so is a hold that's too long.** The trip goes unbilled, days that haven't happened are charged, or the hold wipes out a bill.
- **A hold or a refusal with the wrong date excuses the wrong day,** if that's still within a trip.
- **A calendar or a customer's contract can run out.** Holidays are then priced as open days, or the customer gets the line's general terms.
- **Check digits aren't verified,** so a trip that's entered under two numbers is billed twice.
- **A misspelled name is only caught if you list the names.** Otherwise a movement for `ACME` gets the general terms, and not those for `Acme`.

Take care with these when you invoice:

- **An invoice that's left off the records is charged again,** and its number may be used again. If a later one credits any of its days, the records are refused instead.
- **A month-end run has to come before anyone's later invoice.** `invoice` refuses an `--as-of` before the date of any invoice on record, whoever's it is.
- **A trip that's removed is credited,** if its container has another or is withdrawn. Otherwise the records are refused, as they are if its refusals are left behind. So keep a trip for as long as you keep its invoices.
- **An invoice with no `currency` is taken to be in the records',** even if that has changed. So add it to any invoice that lacks it.
- **Nothing links a withdrawn number to its replacement.** If you correct the customer as well, invoice both customers in one run.

And these matter to a programmer:

- **Read records with `Records.from_json`.** `json.decode` lets a misspelled field through, which can change a bill.
- **The library panics on a value that its types rule out,** such as a movement that's built with its dates out of order, or 9999-12-31 as the date for `rank`.
- **Days are priced one at a time.** A year of 100,000 containers takes a second or two, but an `--as-of` in 9999 takes about 30 ms for each open container, and `days` then needs about 1 GB.

## What's proved, and what's only tested
Stet's compiler proves these of the library, for all records and dates. They're about the records as you give them, so they don't lift the limits above.

- Records with a conflict are refused. Any others are priced, unless the total is too large to hold.
- Each trip that has begun gets one bill, under the contract that fits it best.
- No day of a container is on two of those bills, or on both clocks. A bill's free, excused and charged days add up to its dates.
- A refused day is never charged, and closed and held days are treated as the tariff says. A clock charges nothing until its free days are used, and only charged days advance the tier.
- Each tier's amount is its days times its rate, and they add up to the bill. So do the days that `days` shows.
- Adding a refusal, a hold or a closure never makes a bill larger, as long as the records are still accepted.
- The ranking has each open container once, with the dearest next day first. If the container stays where it is, its bill grows as the ranking says, up to its next charge.

These are proved too, and hold as long as you copy in every invoice that you issue:

- After a run for everyone, each day that costs something has been charged once more than it's been credited, to its trip's customer and at its price. Every other charge has been credited. So each customer's invoices add up to their bills, and invoicing again for that date gives nothing.
- A run for named customers does the same for them, and gives nobody else an invoice.
- No run charges a day and leaves it invoiced to someone else as well.
- Nothing is credited in a currency other than the one that its invoice gives.
- If the records are accepted, a run is refused only for an unknown name, a later invoice, a day that's invoiced to someone who isn't named, or an enormous sum or invoice number.

The claims are on the four calls in free_days.stet and the functions below them, and in three files of rules. Their lemmas are in src/proofs/.

| File | Its rules are about |
|-|-|
| src/clock_rules.stet | One trip's free days, tiers and excused days |
| src/pricing_rules.stet | What `charges`, `rank` and `days` make of the records |
| src/invoicing_rules.stet | What `invoice` charges and credits |

The proofs start at a `Records` value and end at the value that a call returns. They don't cover running out of time or memory, and it's for a reader to judge whether the claims say what NOTES.md means. Each record's own numbers, dates and container number are checked when it's read or built.

Reading JSON and its defaults is only tested. So are the printed tables and JSON, the command line, the exit codes, the speed, adding the library to another program, and which problems a message names. The tests also compare all four calls, and the list of conflicts, with slow, independent models on generated records. To run it all, use `stet prove --thorough` and then `stet test --thorough --scripts`.
