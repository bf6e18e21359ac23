# Reviews

## 2027-01-07, at 402ea86
**No bug found.**

### What was tried
- A separate model, compared with all four commands of the built program on 500 generated sets of records. Each was corrected and invoiced six times, for everyone or for named customers. All 3,000 rounds agreed, including 641 with credits and 67 that were refused as billing a day twice.
- Odd files: repeated keys, `null`s, odd numbers and dates, a file that's cut short, doubled or not UTF-8, and the program's own output. Each was read rightly or refused.
- Names with commas, dashes, spaces, control characters and other scripts, in the records and after `--customer`.
- Printed invoices, read back in the years 1 and 9999, near the highest rate and with the last invoice numbers.
- The library from another program, with no list of customers, an empty one and a repeated name.
- 100,000 trips, with 20,000 named customers, with every customer renamed, with all tied in the ranking, and on just 200 containers. Each took under 3 s. Invoicing them all as open for a year took 10 s. Refusing 64,000 contracts that were each listed twice took 14 s, against 0.4 s for 16,000.

### For the owner to decide
None of these breaks a written rule, but each could hurt a user. Each starts from example/records.json, as of 2027-01-07.

1. **A misspelled `line` in a contract isn't caught, even with both lists.** Give `azure-acme` the line `AZURE`. Acme is billed 155.00 under the general terms, and not 300.00, with no warning. There's no list of lines.
2. **Without a `customers` list, a named run misses a misspelled trip.** Give AZRU2000022 the customer `ACME`. `invoice --customer Acme` accepts the name, since a contract has it, and gives 0.00 with no warning.
3. **A hold can still wipe out a bill, with no warning.** AZRU2000022 goes from 300.00 to 0.00, with no next charge, under an unreleased hold from the day after its gate-out, or one from 2026-12-26 that's released in 2072. So does AZRU3000033, from 225.00, if its hold is unreleased and dated a year before its discharge.
4. **A refusal with a mistyped date is ignored.** Change 2026-12-29 to 2025-12-29, which is outside every trip. The refused day is charged, and the bill rises by 92.50 with no warning.
5. **Correcting an invoiced container's number stops every command.** Invoice, copy the invoices in, and change the movement's AZRU2000022 to AZRU2000023. The records are refused, even once those days are credited by hand. To get the credit, the old number has to keep a made-up trip, such as one discharged in 2099.
6. **One customer's invoice sets the earliest date for everyone.** With Acme's weekly invoice of 2027-02-05 on record, Bolt can't be invoiced as of 2027-01-31. The ticket asks for this, so the month's run has to come before the next week's.
7. **The records are all that it knows.** Two named runs both print an invoice 1, unless the first is copied in between. An invoice that's left off is charged again, and removing Bolt's returned trip credits its 790.00 if the container has another. README.md warns of all three.
8. **Invoices on record may charge one day to two customers.** Copy Acme's invoice under Bolt's name and a new number, and every command accepts it. A run for everyone credits Bolt, but a run for Acme says nothing.
9. **Passing 9999-12-31 to the library's `rank` panics in the caller,** since that date isn't a `Today`. The other three calls take it, and the command refuses it with a message.

The open question in NOTES.md was tried too. That run is refused, as it says.

## 2027-01-07, second review, at 30b87f4
**No bug found.** This one looked where the first didn't.

### What was tried
- Three earlier builds (ac1c70a, 68d06f9 and f55bb2e), since "the same bills as before" is only tested on the example. On 600 generated sets of records, each corrected once, all 9,600 comparisons matched byte for byte, as tables and as JSON. Each build was given only the fields and commands that it had, and the oldest wasn't compared on `rank`, which has changed since.
- Every figure of the four tables against the JSON, in 4,800 answers, with dates around 1970 and the ends of February 2000, 2028 and 2100. The 24 given cases pass too.
- Each field of the example and its invoices, left out or given the wrong type, case or size: 2,424 files. None caused a panic, and each that was accepted is allowed by the rules. A rate with a fraction of a cent is refused, and never rounded.
- Options that are repeated, misplaced, shortened or left without a value, and 5,000 unknown names at once.
- Links, folders, a byte-order mark, closed streams, a size limit on the output, and pipes that stall for 70 s. Nothing was lost without an error, and all of 50,000 conflicts were printed.
- Corrections after invoicing: a changed rate, a late return, and two customers' trips swapped. Also the library's records and answers, written as JSON and read back by another program.
- 100,000 trips or so, with one customer, ten years of daily contracts, 365 tiers, a calendar of 33,000 dates, ten years of a small fleet, or every invoice repriced or copied twice. Each took 4 s at most, as did 780,000 refusals.

Three unlikely inputs need a lot of memory for 100,000 trips: a tariff with 365 tiers (2.5 GB), one container number for them all with 7,000 holds and refusals (7 GB and 10 s, to refuse them), and invoicing as of 2072 with a tenth of them open (10 GB and 39 s, to print 1.8 GB).

### For the owner to decide
These are besides the nine above, and none breaks a written rule. Each starts from example/records.json, as of 2027-01-07 unless it says otherwise. None gives a warning, and the two lists of names don't help.

10. **A trip whose discharge is mistyped into the future isn't billed.** Change AZRU3000033's 2026-12-23 to 2027-12-23. Its 225.00 leaves the statement, and it leaves the ranking, where it was first. If such a trip was invoiced already, it's credited in full.
11. **A return that's mistyped into the future keeps a bill growing.** Change AZRU1000011's 2027-01-05 to 2072-01-05. As of 2027-01-31 it owes 2455.00, and not 790.00.
12. **A mistyped container number can bill one trip twice.** List AZRU2000022's movement again as AZRU2000023. Acme is billed 300.00 for each, since check digits aren't verified.
13. **One trip's hold can excuse the next customer's days.** Give AZRU1000011 a second trip like its first, but for Acme, discharged on 2027-01-06 and still inside. As of 2027-01-31 it owes 1510.00. A hold placed on 2027-01-04 and released on 2027-01-20 cuts that to 60.00, though the container came back empty in between. With no release, that hold would be refused.
14. **A calendar doesn't say how far it goes.** If the only closed date is still last year's 2026-01-01, New Year's Day 2027 is priced as open, and Bolt's bills rise from 1015.00 to 1557.50.
15. **A customer whose contract has run out gets the general terms.** End `azure-acme` on 2026-12-23, and Acme is invoiced 155.00, and not 300.00. `charges` names the contract, but an invoice doesn't.
16. **Invoices don't record their currency.** Invoice, copy the invoices in, change `currency` to `EUR`, and add a refusal for AZRU1000011 on 2027-01-05. The day that was charged as 92.50 USD is credited as 92.50 EUR.
17. **`invoice` charges days that haven't happened.** With 2028-01-07 typed for 2027-01-07, it invoices 96215.00, and not 1315.00. Once those invoices are on record, it refuses every earlier date, so they can't be credited until then. If `--as-of` is given twice, the last one wins.
18. **A caller that reads `Records` with `json.decode` loses the check on field names.** With `refusal` for `refusals`, the refused days are charged, and the total is 1500.00, and not 1315.00. `Records.from_json`, which README.md shows and the command uses, refuses unknown fields.
