# Container Free Days

Prices the days that a shipping container spends inside the terminal (demurrage) and outside it (detention). It picks each container's contract, runs the two clocks separately or from one shared allowance, excuses the days when a return was refused, and gives the charges by tier. It also ranks open containers by what another day would cost, and says when each will next be charged. And it invoices each customer, or just those that you name, for what hasn't been invoiced yet.

## The command
`stet build` writes the program to tmp/main.

    tmp/main charges example/records.json --as-of 2027-01-07
    tmp/main rank example/records.json --as-of 2027-01-07
    tmp/main days AZRU1000011 example/records.json --as-of 2027-01-07
    tmp/main invoice example/records.json --as-of 2027-01-07

`charges` prints a bill like this one for each trip, `rank` lists the open containers, and `days` shows how each of one container's days was priced.

    AZRU1000011 for Bolt under azure-general, 2026-12-14 to 2027-01-05, returned
      inside   4 free, 0 excused, 5 charged
               tier 1: 3 days at 75.00       225.00
               tier 2: 2 days at 150.00      300.00
      outside  3 free, 7 excused, 4 charged
               tier 1: 2 days at 40.00        80.00
               tier 2: 2 days at 92.50       185.00
      total                                  790.00

`rank` shows what tomorrow would add to each bill, and the first of the next 60 days that would add anything, or `-` if none would.

    container    customer  clock    so far  next day  next charge  amount
    AZRU3000033  Bolt      inside   225.00    150.00  2027-01-08   150.00
    AZRU2000022  Acme      outside  300.00    110.00  2027-01-08   110.00

Add `--json` for JSON, and give `-` as the file to read standard input. The exit code is 1 if the records are wrong or lack the container, or if they can't be invoiced. It's 2 for a bad command line or a file that can't be read, and 3 if output couldn't be written. A closed pipe, as after `| head`, ends the program quietly.

## Invoicing
`invoice` charges each day that's owed and hasn't been invoiced, and credits each that was invoiced and is no longer owed. A day whose customer, clock, tier or rate has changed is credited and charged afresh. Here are two months, starting from a copy of the example:

    cp example/records.json records.json
    tmp/main invoice records.json --as-of 2026-12-31

    Invoice 1 for Bolt, 2026-12-31
    container    clock    first       last        tier  days    rate  amount
    AZRU1000011  inside   2026-12-18  2026-12-20     1     3   75.00  225.00
    AZRU1000011  inside   2026-12-21  2026-12-22     2     2  150.00  300.00
    AZRU1000011  outside  2026-12-28  2026-12-28     1     1   40.00   40.00
    AZRU1000011  outside  2026-12-31  2026-12-31     1     1   40.00   40.00
    total                                                             605.00

    Total as of 2026-12-31: 605.00 USD

The command writes no file. Run it with `--json`, and copy the invoices that it prints into the records' `invoices`:

    "invoices": [
      {"number":1,"customer":"Bolt","date":"2026-12-31","currency":"USD","lines":[
        {"container":"AZRU1000011","side":"inside","first":"2026-12-18","last":"2026-12-20","tier":1,"days":3,"rate":75.00,"amount":225.00},
        {"container":"AZRU1000011","side":"inside","first":"2026-12-21","last":"2026-12-22","tier":2,"days":2,"rate":150.00,"amount":300.00},
        {"container":"AZRU1000011","side":"outside","first":"2026-12-28","last":"2026-12-28","tier":1,"days":1,"rate":40.00,"amount":40.00},
        {"container":"AZRU1000011","side":"outside","first":"2026-12-31","last":"2026-12-31","tier":1,"days":1,"rate":40.00,"amount":40.00}
      ],"total":605.00}
    ]

In January a late refusal arrives, so add `{"container": "AZRU1000011", "date": "2026-12-28"}` to `refusals`. The next invoices credit that day, and charge January's:

    tmp/main invoice records.json --as-of 2027-01-31

    Invoice 2 for Acme, 2027-01-31
    container    clock    first       last        tier  days    rate   amount
    AZRU2000022  outside  2027-01-03  2027-01-07     1     5   60.00   300.00
    AZRU2000022  outside  2027-01-08  2027-01-31     2    24  110.00  2640.00
    total                                                             2940.00

    Invoice 3 for Bolt, 2027-01-31
    container    clock    first       last        tier  days    rate   amount
    AZRU1000011  outside  2026-12-28  2026-12-28     1    -1   40.00   -40.00
    AZRU1000011  outside  2027-01-04  2027-01-04     1     1   40.00    40.00
    AZRU1000011  outside  2027-01-05  2027-01-05     2     1   92.50    92.50
    AZRU3000033  inside   2027-01-05  2027-01-07     1     3   75.00   225.00
    AZRU3000033  inside   2027-01-08  2027-01-31     2    24  150.00  3600.00
    total                                                             3917.50

    Total as of 2027-01-31: 6857.50 USD

The records are all that it knows, which sets three limits:

- **An invoice that's left off the records is charged again.** If a later one on record credits any of its days, the records are refused instead.
- **A trip that's removed from the records is credited,** if its container has another or is in `withdrawn_containers`. Otherwise the records are refused, as they are if its refusals are left behind. So keep a trip for as long as you keep its invoices.
- **A change of currency isn't caught under invoices that have none.** They're taken to be in the records' currency, whatever that is now. So add `currency` to any invoice that lacks it.

`invoice` refuses an `--as-of` before the date of an invoice on record, and a sum or a number that's too large to hold. Every command refuses invoices that don't add up, that charge the same thing twice, or whose `currency` isn't the records'. NOTES.md has the rules.

### Correcting a container's number
Say that you've invoiced the example as of 2027-01-07 and copied the invoices in, and then find that AZRU2000022 should have been AZRU2000023. Correct the number in its movement, and in any holds and refusals. Leave the invoices as they are, and add the old number to the records:

    "withdrawn_containers": ["AZRU2000022"]

The next invoice credits the old number, and charges the new one:

    tmp/main invoice records.json --as-of 2027-01-07

    Invoice 3 for Acme, 2027-01-07
    container    clock    first       last        tier  days   rate   amount
    AZRU2000022  outside  2027-01-03  2027-01-07     1    -5  60.00  -300.00
    AZRU2000023  outside  2027-01-03  2027-01-07     1     5  60.00   300.00
    total                                                               0.00

    Total as of 2027-01-07: 0.00 USD

Keep the old number on the list for as long as any invoice names it. The list does nothing else, so a listed container that still has a movement is priced as usual. Nothing links the two numbers, so if you correct the customer as well, invoice both customers in one run.

### Some of the customers
With `--customer NAME`, which may be given several times, only those customers are invoiced. Everyone else's charges and credits wait for a later run. The numbers still go on from the highest on record, whoever's it is, so copy each run's invoices into the records before the next.

    tmp/main invoice example/records.json --as-of 2027-01-08 --customer Acme

    Invoice 1 for Acme, 2027-01-08
    container    clock    first       last        tier  days    rate  amount
    AZRU2000022  outside  2027-01-03  2027-01-07     1     5   60.00  300.00
    AZRU2000022  outside  2027-01-08  2027-01-08     2     1  110.00  110.00
    total                                                             410.00

    Total as of 2027-01-08: 410.00 USD

The records and `--as-of` are still checked against everyone's invoices. And there are two more cases where nothing is invoiced, and the exit code is 1:

- **A name isn't in the records.** It has to be the customer of a movement, a contract or an invoice, or be on the `customers` list. Case matters.
- **A day would be billed twice.** If you correct a trip's customer after it was invoiced, the new customer can't be charged for those days while they stand invoiced to the old one. Name both, or invoice the old one first.

## The library
free_days.stet has `charges`, `rank`, `days` and `invoice`, and names every type that they take, return or fail with. They read no files and no clock. In your own project, run `stet add DIR billing/free_days`, where DIR is this folder. Then build the `Records` in code, or read them from JSON:

```stet
import billing/free_days { Money, Records }
import time { Date }

fn amount_owed(source: [u8], as_of: Date) -> Money {
  free_days.charges(Records.from_json(source), as_of).total
}
```

To invoice only some customers, call `free_days.invoice(records, as_of, customers: ["Acme"])`. An empty list invoices nobody.

## The records
[example/records.json](example/records.json) shows the format. Fields in brackets are optional, dates are the terminal's own, and a range of dates includes both ends.

| Field | What it holds |
|-|-|
| `currency` | The currency of every rate |
| `terminals` | For each terminal's name: [`closed_weekdays`], [`closed_dates`] |
| `contracts` | `id`, `line`, [`customer`], [`terminal`], [`equipment`], `valid_from`, [`valid_to`], `terms` |
| `movements` | For each trip: `container`, `line`, `customer`, `terminal`, `equipment`, `discharged`, [`gate_out`], [`returned`] |
| [`holds`] | `container`, `placed`, [`released`] |
| [`refusals`] | `container`, and the `date` for which its return was refused |
| [`customers`] | The name of every customer |
| [`equipment`] | The name of every kind of equipment |
| [`shipping_lines`] | The name of every shipping line |
| [`invoices`] | `number` (from 1), `customer`, `date`, [`currency`], `lines` (perhaps `[]`), `total` |
| [`withdrawn_containers`] | Container numbers that were entered by mistake |

If you give `customers`, `equipment` or `shipping_lines`, records with such a name that isn't on the list are refused. **Without a list, a misspelling isn't caught:** a movement for `ACME` gets the line's general terms, and not those for `Acme`. So does Acme if its contract has the line `AZURE`, and not `Azure`.

A refusal has to fall on one of its container's trips, and a hold can't cover days of more than one. For these checks, a trip has no end until it has a return. **A mistyped date that still falls within a trip isn't caught:** the wrong day is excused, and the right one may be charged.

An invoice's line has `container`, `side`, `first`, `last`, `tier`, `days`, `rate` and `amount`. It charges every date from `first` through `last`, or credits them if `days` is negative.

A contract's `terms` have:

- `free_time`, which is `{"shared": TARIFF}` or `{"separate": {"inside": TARIFF, "outside": TARIFF}}`.
- [`gate_out_day`], which is `"inside"` (the default) or `"outside"`.
- [`discharge_day`], which is `"counted"` (the default), or `"excused"` for a line that starts counting on the day after.

A tariff has:

- `free_days`.
- `tiers`, each with a `from_day` and a daily `rate`. `from_day` counts charged days only, so the first tier is from day 1.
- [`closed_days`] and [`held_days`], each `"excused"` (the default), `"excused_in_free_time"` or `"counted"`. An excused day isn't charged, uses no free time and doesn't advance the tier.

A trip runs from the day of discharge through the day of return, or through `--as-of` if that's earlier. NOTES.md says which contract wins when several fit, and what else was decided.

## What's proved, and what's only tested
Proved of `charges`, `rank` and `days`, for all records and dates:

- Records are refused as invalid exactly when they have one of the conflicts in NOTES.md. Otherwise a call fails only if the statement's total is too large to hold, or if `days` is asked for a container with no movement.
- No call panics. But `rank` takes only a date before 9999-12-31, and passing it that one panics in the caller.
- Each trip gets its terminal's calendar, exactly its container's holds and refusals, and the one fitting contract that outranks all others.
- Where customers, equipment or shipping lines are listed, no trip is priced if it or any contract has such a name that isn't on the list.
- A statement has one bill for each trip that has begun, in the order of the records, with the right container, customer, contract, dates and open or returned state.
- No day is billed twice. In a statement, two bills for one container never share a day, each day of a trip is on exactly one clock, and the gate-out day is on the one that the terms name.
- A refused day is never charged, and closed and held days are treated as the tariff says. No clock charges a day before all its free days are used, and only charged days advance the tier.
- Every refusal on record falls on a trip, and once its date has come, `days` shows that day as refused.
- A day is excused as held only if a hold on record covers it, and that hold either has a release or its container hasn't moved since it was placed.
- A hold covers days of one bill at most.
- The day of discharge is excused if the terms say so, and no other day has that excuse.
- A bill's free, excused and charged days add up to the dates that it shows.
- On each clock, a tier that was reached has one line, which is its days times its rate. The lines add up to the bill, the bills add up to the statement, and one bill can't overflow.
- Adding refusals, holds or closures never makes any bill larger, as long as the records are still accepted.
- The ranking has each open container once, with the dearest next day first and ties settled as NOTES.md says. The next day costs nothing, or one of the rates of the clock that the container is on. Unless the container leaves the terminal tomorrow, that's just what tomorrow adds to its bill.
- If a container stays where it is, its bill doesn't grow before the date of its next charge, and on that date it grows by just that amount. The date is within 60 days, and the amount is more than nothing. With no next charge, the bill doesn't grow for 60 days.
- `days` has every day of the container's trips so far, once each and in order. The days between a bill's dates add up to that bill's total, and to its free, excused and charged days.

Proved of `invoice`, for all records, dates and choices of customers. A day *stands invoiced* if it has been charged and not credited. That goes by the invoices in the records, so these rules hold only if you copy in every invoice that you issue.

- It never panics.
- It refuses as invalid just the records that the other calls do. Next, it refuses just the names that the records lack, and gives them all. Then it refuses the date exactly when an invoice on record is later.
- It can fail in only three other ways: a day that's due from a named customer stands invoiced to one who isn't named, a new invoice's total or the sum of them all is too large to hold, or an invoice on record has a number above 9,000,000,000,000,000,000.
- The records are still accepted once the new invoices are added, in any order.
- After a run for everyone, each day that costs something stands invoiced exactly once, to its trip's customer and at the clock, tier and rate that `days` shows. No other day does.
- So nothing then stands for a container with no movement, such as a withdrawn number.
- Each customer's invoices then add up to their bills, and invoicing again for that date gives nothing.
- A run for named customers brings them up to date in the same way, and gives nobody else an invoice. They get just the charges and credits that a run for everyone would give them, if that succeeds on the same records and date.
- After a run for named customers, a run for everyone on that date or later brings everyone up to date, unless a sum or a number is too large.
- Once a run charges a container's day, that day stands invoiced just once, and to nobody else.
- A customer gets one new invoice at most, and it has at least one line. The invoices have the date that was asked for, are in order of name, and are numbered on from the highest on record, or from 1.
- Each new invoice gives the records' currency, and so does each invoice on record that gives one. So nothing is credited in a currency other than the one that its invoice gives.
- No line of the new invoices repeats or undoes another, no two could be joined into one, and they're in the order that NOTES.md gives. Each is its days times its rate, the lines add up to their invoice, and the invoices add up to the total.
- Accepted records that differ only in their invoices get the same bills, ranking and days.
- Accepted records that differ only in `withdrawn_containers` get the same bills, ranking, days and new invoices.

The claims are on the four calls and the functions below them, and in src/clock_rules.stet, src/pricing_rules.stet and src/invoicing_rules.stet. They have their own definitions of a closed, held or excused day, of which contract fits and wins, of an open container, of a conflict and of what's owed and what stands, so a slip in the code can't change a claim with it.

The proofs start at a `Records` value and end at the value that a call returns. They don't cover running out of time or memory. Whether their definitions say what the owner means is for a reader to judge, starting with the rules in NOTES.md.

Only tested:

- Reading JSON, including the defaults, and printing tables and JSON. So it's only tested that printed invoices read back as they were.
- The command line and the exit codes, and adding the library to another program.
- Which conflicts are listed when records are refused, and their wording.
- Which invoice is named when a date is too early, the order in which unknown names are given, and that invoice numbers run out only at the very last one.
- That records which were accepted before still get the same bills, charges and credits. The tests pin the example's.
- Speed. The built program is run on 100,000 containers and 2,000 contracts, which takes under a second, on 64,000 containers with a contract and a listed name each, and on the longest possible trip. Days are priced one at a time, so an `--as-of` in the year 9999 takes about 30 ms for each open container, and `days` then needs about 1 GB. Those 100,000 containers are also invoiced for 13 months in turn, which takes up to about 1.5 s a month, and then once more with every number corrected. A run for named customers still prices every trip, so it takes about as long. Every command checks the invoices on record, and a year of these adds about half a second.

The tests also compare all four calls with an independent model. Its generated records have two lines, customers, terminals and kinds of equipment, many competing contracts, and up to three trips for each container. They're invoiced up to six times, for everyone or for named customers, with corrections in between. The list of conflicts is compared with a model's too, on records that are generated with no care for whether they agree.

Checked at run time, as each record is read or built: the range of each number, the order of its tiers and dates, and the spelling of a container number. Reading a bad one fails, and building one in code panics.
