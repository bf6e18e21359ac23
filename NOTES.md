# Notes

## Open questions
None.

## Rules that must always hold
A *conflict* is a place where the records disagree. While there is one, nothing is priced, whatever the `--as-of` date.

1. No day is billed twice. The day a container leaves the terminal is on one clock only, and two trips of one container that share a day are a conflict. A run of `invoice` never charges a day that would still stand invoiced, to that customer or another. So if the other customer isn't named, the run is refused until they're named too, or have been credited.
2. A day when the line refused the return is never charged, and never advances the tier. A refusal whose date is on no trip of its container is a conflict.
3. Free, excused and charged days add up to the whole span.
4. I get all my free days before I pay, and then each day costs its tier's rate. The tiers add up to the total.
5. Reporting a refusal, a hold or a closure never makes my bill larger.
6. I'm billed under the contract that fits my container best, and never under a guess. A movement with no contract, or with two that tie, is a conflict.
7. The ranking has every open container, dearest first, and it comes true. If a container stays where it is, tomorrow adds just what the ranking says. Its bill doesn't grow before the date of its next charge, and on that date it grows by just that amount.
8. A hold excuses days of one trip at most, and one with no release never excuses a day once its container has moved. So a hold is a conflict if it covers days of two trips, even if the terms count held days. It's also one if it has no release, and its container has a gate-out or a return on or after the day it was placed.
9. Where I list my customers, my equipment or my shipping lines, nothing is priced under a name that isn't on the list. Such a name in a movement or a contract is a conflict, even if the list is empty.
10. Invoicing settles what's owed. The new invoices are always accepted as records. Once those of a run for everyone are there, every day that costs something stands invoiced, to its customer at its price, and no other day does. So each customer's invoices add up to their bills, and invoicing again for that date gives nothing. A run for named customers does the same for them, and a later run for everyone still does it for all.
11. Invoices on record, if accepted, never change a bill, the ranking or a container's days.
12. A run for named customers never charges or credits an item that a run for everyone, on the same records and date, wouldn't.
13. Nothing is credited in a currency other than the one that its invoice gives. An invoice on record whose currency isn't exactly the records' is a conflict, even if it has no lines or has been credited in full.

## Other rules
### Conflicts
- A malformed or unknown field is reported alone, and conflicts are all listed at once.
- These are conflicts too: a terminal with no calendar, a repeated contract id, and a hold or a refusal for a container with no movement, even a withdrawn one. Such a refusal is reported just for that.
- In rules 1, 2 and 8, a trip has no end until it has a return.
- A hold that breaks rule 8 in both ways is reported once, for its missing release. Any other hold stands, even one that was placed before the discharge or after the gate-out, or released after the gate-out.
- A contract whose customer or equipment is `""` is a conflict, list or no list. It isn't also reported as missing from the list. A line that's `""` is a name like any other.
- Invoices on record are in conflict if two have one number, if a total isn't the sum of its lines, or if an item's charges less its credits come to neither 0 nor 1. So is a line that ends before it starts or after its invoice's date, whose `days`, sign aside, isn't the count of its dates, whose amount isn't days times rate, or whose container has no movement and isn't in `withdrawn_containers`.
- An invoice's customer needn't be on the `customers` list, so that a misspelled one can be credited.
- A list of names or of withdrawn numbers may repeat one. For those lists and an invoice's `currency`, `null` is the same as leaving the field out.
- A repeated invoice number is reported once, and so is a run of dates whose items are wrong in the same way.
- A trip that begins during several others is reported once, and if more than two contracts tie, two of them are named.
- A container number, even a withdrawn one, is capital letters and digits. Other names have to match exactly, including case.

### Pricing
- The terms in force on the day of discharge apply to the whole trip. A contract that names the customer beats one that names the terminal, which beats one that names the equipment. Then the latest start wins.
- A shared allowance has one ladder of rates, so the outside clock carries on where the inside one stopped.
- A refused day is excused even if the container was still inside, or came back that day.
- Under `excused_in_free_time`, a closed or held day straight after the last free day is charged.
- An excused day of discharge stays in the span, on whichever clock has it. It's excused even if it's also the day of return.
- A closure, hold or refusal may be listed twice. A day with several excuses is excused once. It's shown as a refusal if it is one, then as a hold, then as a closure, and then as the day of discharge.
- A held day outside all of its container's trips has no effect.
- Both clocks use the calendar of the terminal where the container was discharged.
- A gate-out or return after `--as-of` is ignored, and a container that's discharged after it is left out.
- Money has two decimal places. A rate is from 0 to ten billion, so that no bill can overflow. Rates usually rise from tier to tier, but needn't.
- `--as-of` is required, and has to be before 9999-12-31, which has no next day.

### The ranking
- The next day is tomorrow, so it's 0.00 if tomorrow is free or excused.
- The next day and the next charge both suppose that the container stays where it is, that an unreleased hold goes on, and that the closures, holds and refusals on record stand. So neither uses a gate-out or a return that's on record for a later day. No day after 9999-12-31 is looked at.
- The order is the dearest next day, then the earliest next charge (those with none last), then the dearest next charge, then the larger bill so far, and then the container number.

### Invoices
- An item is one date of one container, with its customer, clock, tier and rate. It's owed if the records, priced through `--as-of`, charge just that, at more than 0.00. It stands if the invoices on record charge it once more than they credit it.
- An item is credited as it was charged, and to the customer who was charged.
- Each customer with anything to charge or credit gets one invoice, dated `--as-of` and in the records' currency, even if its total is 0.00 or less. They're in order of name, by character code, and numbered on from the highest number on record, or from 1.
- A line is a longest run of consecutive dates with the same container, clock, tier and rate, all charged or all credited. It may run across two trips, or two earlier invoices.
- Lines go by container, then first date, credits before charges, inside before outside, tier, and rate.
- A line on record may have any tier, and any rate that a tariff could have. One at 0.00 is never owed, so it's credited.
- If `--as-of` is before several invoices on record, the message names the latest, and of those the one with the highest number.
- `invoice` refuses if a new invoice's number or total, or the sum of the new invoices, is too large to hold. Only the whole of a sum has to fit, so the order of its parts never matters.

### Invoices for named customers
- A repeated name counts once. The charges and credits that wait take no numbers.
- If the records lack any of the names, the message gives each such name once, in order of name.
- Rule 1 goes by the container and the date, on any clock and at any tier or rate. The message gives one such container, date and customer. A credit never has to wait for a charge.
- The records are checked as a whole, then the names, and then `--as-of`. Only the invoices that are issued have to fit.
