# Notes

## Open questions
None.

## Rules that must always hold
1. No day is billed twice. The day a container leaves the terminal is on one clock only.
2. A day when the line refused the return is never charged, and never advances the tier. Every refusal on record falls on a trip.
3. Free, excused and charged days add up to the whole span.
4. I get all my free days before I pay, and then each day costs its tier's rate. The tiers add up to the total.
5. Reporting a refusal, a hold or a closure never makes my bill larger.
6. I'm billed under the contract that fits my container best, and never under a guess.
7. The ranking has every open container, dearest first, at what one more day where it is would really add to its bill.
8. A hold excuses days of one trip at most. One with no release never excuses a day if its container has moved since it was placed.
9. If a container stays where it is, its bill doesn't grow before the date of its next charge, and on that date it grows by just that amount.
10. Where I list my customers, my equipment or my shipping lines, nothing is priced under a name that isn't on the list.
11. Records that were accepted before, and are still accepted, get the same bills, charges and credits as before.
12. The new invoices are always accepted as records. Once those of a run for everyone are there, every day that costs something stands invoiced exactly once, to its customer at its price, and no other day does. So each customer's invoices add up to their bills, and invoicing again for that date gives nothing. A run for named customers does the same for them, and a later run for everyone still does it for all.
13. Invoices on record, if accepted, never change a bill, the ranking or a container's days.
14. A run for named customers never charges or credits an item that a run for everyone, on the same records and date, wouldn't.
15. Nothing is credited in a currency other than the one that its invoice gives.
16. A named customer is never charged for a day that still stands invoiced to a customer who isn't named. That run is refused until the other customer is named too, or has been credited.

## Other rules
### Conflicts
- If any record is wrong, nothing is priced. A malformed or unknown field is reported alone, and conflicts between records are all listed at once.
- These are conflicts, whatever the `--as-of` date: a movement with no contract or with two that tie, a terminal with no calendar, a repeated contract id, a hold or refusal for a container with no movement, and two trips of one container that share a day.
- So is a hold with no release, if its container has a gate-out or a return on or after the day it was placed. So is a hold that covers days of two or more trips of its container, even if the terms count held days. A trip runs from discharge through return, and has no end until it has a return.
- A hold that's wrong in both ways is reported once, for its missing release. Any other hold stands, even one that was placed before the discharge or after the gate-out, or released after the gate-out.
- A refusal whose date is on no trip of its container is a conflict. One for a container with no movement is reported just for that.
- Where `customers`, `equipment` or `shipping_lines` is given, even as an empty list, such a name in a movement or a contract that isn't on it is a conflict. A list may repeat a name, and `null` is the same as no list.
- A contract whose customer or equipment is `""` is a conflict, list or no list. It isn't also reported as missing from the list. A line that's `""` is a name like any other.
- Invoices on record are in conflict if two have one number, if a total isn't the sum of its lines, or if an item's charges less its credits come to neither 0 nor 1. So is a line that ends before it starts or after its invoice's date, whose `days`, sign aside, isn't the count of its dates, whose amount isn't days times rate, or whose container has no movement and isn't in `withdrawn_containers`.
- `withdrawn_containers` may repeat a number, and `null` is the same as no list. It does nothing but let an invoice's line name those containers. One that has a movement is priced as usual, and a hold or a refusal still needs a movement.
- An invoice on record whose currency isn't exactly the records' is a conflict, even if it has no lines or has been credited in full. One with no `currency`, or `null`, is taken to be in the records'.
- An invoice's customer needn't be on the `customers` list, so that a misspelled one can be credited.
- A repeated invoice number is reported once, and so is a run of dates whose items are wrong in the same way.
- A trip that begins during several others is reported once, and if more than two contracts tie, two of them are named.
- A container number, even a withdrawn one, is capital letters and digits, and its check digit isn't verified. Other names have to match exactly, including case.

### Pricing
- The terms in force on the day of discharge apply to the whole trip. A contract that names the customer beats one that names the terminal, which beats one that names the equipment. Then the latest start wins.
- The day a container leaves the terminal is on the clock that the contract names, or else on the inside clock.
- A shared allowance has one ladder of rates, so the outside clock carries on where the inside one stopped.
- A refused day uses no free time. It's excused even if the container was still inside, or came back that day.
- Each tariff says whether closed days and held days are charged. If it doesn't, they're excused, on either clock.
- Under `excused_in_free_time`, a closed or held day straight after the last free day is charged.
- The day of return counts, and so does the day of discharge unless the terms excuse it. Then it stays in the span, on whichever clock has it, but isn't charged, uses no free time and doesn't advance the tier. That holds even if it's also the day of return.
- A closure, hold or refusal may be listed twice. A day with several excuses is excused once. It's shown as a refusal if it is one, then as a hold, then as a closure, and then as the day of discharge.
- A held day outside all of its container's trips has no effect.
- Both clocks use the calendar of the terminal where the container was discharged.
- A gate-out or return after `--as-of` is ignored, and a container that's discharged after it is left out.
- All the records use one currency, with two decimal places. A rate is from 0 to ten billion, so that no bill can overflow. Rates usually rise from tier to tier, but needn't.
- `--as-of` is required, and has to be before 9999-12-31, which has no next day.

### The ranking
- The next day is tomorrow, so it's 0.00 if tomorrow is free or excused.
- The next charge is the date and the amount of the first of the 60 days after `--as-of` that would cost more than 0.00. There may be none. No day after 9999-12-31 is looked at.
- Both suppose that the container stays where it is, that an unreleased hold goes on, and that the closures, holds and refusals on record stand. So neither uses a gate-out or a return that's on record for a later day.
- The order is the dearest next day, then the earliest next charge (those with none last), then the dearest next charge, then the larger bill so far, and then the container number.

### Invoices
- An item is one date of one container, with its customer, clock, tier and rate. It's owed if the records, priced through `--as-of`, charge just that, at more than 0.00. It stands if the invoices on record charge it once more than they credit it.
- Each item that's owed and doesn't stand is charged. Each that stands and isn't owed is credited, as it was charged and to the customer who was charged.
- Each customer with any such item gets one invoice, dated `--as-of` and in the records' currency, even if its total is 0.00 or less. They're in order of name, by character code, and numbered on from the highest number on record, or from 1.
- A line is a longest run of consecutive dates with the same container, clock, tier and rate, all charged or all credited. It may run across two trips, or two earlier invoices.
- Lines go by container, then first date, credits before charges, inside before outside, tier, and rate.
- A line on record may have any tier, and any rate that a tariff could have. One at 0.00 is never owed, so it's credited.
- `invoice` refuses an `--as-of` that's earlier than the date of an invoice on record. If there are several, it names the latest, and of those the one with the highest number.
- It also refuses if a new invoice's number or total, or the sum of the new invoices, is too large to hold. Only the whole of a sum has to fit, so the order of its parts never matters.

### Invoices for named customers
- Only the named customers get invoices, and a repeated name counts once. Everyone else's charges and credits wait, and take no numbers. In the library, an empty list names nobody.
- A name has to be the customer of a movement, a contract or an invoice on record, or be on the `customers` list. Otherwise nothing is invoiced, and the message gives each such name once, in order of name.
- Rule 16 goes by the container and the date, on any clock and at any tier or rate. The message gives one such container, date and customer. A credit never has to wait for a charge.
- The records are checked as a whole, then the names, and then `--as-of` against every invoice on record, whoever's it is. Only the invoices that are issued have to fit.
