# Reviews

## 2027-01-07, at 402ea86
**No bug found.**

### What was tried
- A separate model, compared with all four commands of the built program on 500 generated sets of records. Each was corrected and invoiced six times, for everyone or for named customers. All 3,000 rounds agreed, including 641 with credits and 67 that were refused as billing a day twice.
- Odd files: repeated keys, `null`s, odd numbers and dates, a file that's cut short, doubled or not UTF-8, and the program's own output. Each was read rightly or refused.
- Names with commas, dashes, spaces, control characters and other scripts, in the records and after `--customer`.
- Printed invoices, read back in the years 1 and 9999, near the highest rate and with the last invoice numbers.
- The library from another program, with no list of customers, an empty one and a repeated name.
- 100,000 trips, with 20,000 named customers, with every customer renamed, with all tied in the ranking, and on just 200 containers. Each took under 3 s. Invoicing them all as open for a year took 10 s. Refusing 64,000 contracts that were each listed twice took 14 s, against 0.4 s for 16,000.

### For the owner to decide
None of these breaks a written rule, but each could hurt a user. Each starts from example/records.json, as of 2027-01-07.

1. **A misspelled `line` in a contract isn't caught, even with both lists.** Give `azure-acme` the line `AZURE`. Acme is billed 155.00 under the general terms, and not 300.00, with no warning. There's no list of lines.
2. **Without a `customers` list, a named run misses a misspelled trip.** Give AZRU2000022 the customer `ACME`. `invoice --customer Acme` accepts the name, since a contract has it, and gives 0.00 with no warning.
3. **A hold can still wipe out a bill, with no warning.** AZRU2000022 goes from 300.00 to 0.00, with no next charge, under an unreleased hold from the day after its gate-out, or one from 2026-12-26 that's released in 2072. So does AZRU3000033, from 225.00, if its hold is unreleased and dated a year before its discharge.
4. **A refusal with a mistyped date is ignored.** Change 2026-12-29 to 2025-12-29, which is outside every trip. The refused day is charged, and the bill rises by 92.50 with no warning.
5. **Correcting an invoiced container's number stops every command.** Invoice, copy the invoices in, and change the movement's AZRU2000022 to AZRU2000023. The records are refused, even once those days are credited by hand. To get the credit, the old number has to keep a made-up trip, such as one discharged in 2099.
6. **One customer's invoice sets the earliest date for everyone.** With Acme's weekly invoice of 2027-02-05 on record, Bolt can't be invoiced as of 2027-01-31. The ticket asks for this, so the month's run has to come before the next week's.
7. **The records are all that it knows.** Two named runs both print an invoice 1, unless the first is copied in between. An invoice that's left off is charged again, and removing Bolt's returned trip credits its 790.00 if the container has another. README.md warns of all three.
8. **Invoices on record may charge one day to two customers.** Copy Acme's invoice under Bolt's name and a new number, and every command accepts it. A run for everyone credits Bolt, but a run for Acme says nothing.
9. **Passing 9999-12-31 to the library's `rank` panics in the caller,** since that date isn't a `Today`. The other three calls take it, and the command refuses it with a message.

The open question in NOTES.md was tried too. That run is refused, as it says.
