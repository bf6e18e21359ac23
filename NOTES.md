# Notes

## Open questions
Each says what the program does until the owner decides.

1. **Is a container that's discharged and returned on one day charged for it, if the terms excuse the day of discharge?** No. The day of return counts, but it can be excused like any other.

## Rules that must always hold
1. No day is billed twice. The day a container leaves the terminal is on one clock only.
2. A day when the line refused the return is never charged, and never advances the tier.
3. Free, excused and charged days add up to the whole span.
4. I get all my free days before I pay, and then each day costs its tier's rate. The tiers add up to the total.
5. Reporting a refusal, a hold or a closure never makes my bill larger.
6. I'm billed under the contract that fits my container best, and never under a guess.
7. The ranking has every open container, dearest first, at what one more day where it is would really add to its bill.
8. A hold with no release never excuses a day if its container has moved since it was placed.
9. If a container stays where it is, its bill doesn't grow before the date of its next charge, and on that date it grows by just that amount.
10. Where I list my customers or my equipment, nothing is priced under a name that isn't on the list.
11. Records that were accepted before, and are still accepted, get the same bills as before.

## Other rules
### Conflicts
- If any record is wrong, nothing is priced. A malformed or unknown field is reported alone, and conflicts between records are all listed at once.
- These are conflicts, whatever the `--as-of` date: a movement with no contract or with two that tie, a terminal with no calendar, a repeated contract id, a hold or refusal for a container with no movement, and two trips of one container that share a day.
- So is a hold with no release, if its container has a gate-out or a return on or after the day it was placed. Any other hold stands, even one that was placed before the discharge or after the gate-out, or released after the gate-out.
- Where `customers` or `equipment` is given, even as an empty list, such a name in a movement or a contract that isn't on it is a conflict. A list may repeat a name, and `null` is the same as no list.
- A contract whose customer or equipment is `""` is a conflict, list or no list. It isn't also reported as missing from the list.
- A trip that begins during several others is reported once, and if more than two contracts tie, two of them are named.
- A container number is capital letters and digits, and its check digit isn't verified. Other names have to match exactly, including case.

### Pricing
- The terms in force on the day of discharge apply to the whole trip. A contract that names the customer beats one that names the terminal, which beats one that names the equipment. Then the latest start wins.
- The day a container leaves the terminal is on the clock that the contract names, or else on the inside clock.
- A shared allowance has one ladder of rates, so the outside clock carries on where the inside one stopped.
- A refused day uses no free time. It's excused even if the container was still inside, or came back that day.
- Each tariff says whether closed days and held days are charged. If it doesn't, they're excused, on either clock.
- Under `excused_in_free_time`, a closed or held day straight after the last free day is charged.
- The day of return counts, and so does the day of discharge unless the terms excuse it. Then it stays in the span, on whichever clock has it, but isn't charged, uses no free time and doesn't advance the tier.
- A closure, hold or refusal may be listed twice. A day with several excuses is excused once. It's shown as a refusal if it is one, then as a hold, then as a closure, and then as the day of discharge.
- A hold or a refusal on a day outside all of its container's trips has no effect.
- Both clocks use the calendar of the terminal where the container was discharged.
- A gate-out or return after `--as-of` is ignored, and a container that's discharged after it is left out.
- All the records use one currency, with two decimal places. A rate is from 0 to ten billion, so that no bill can overflow. Rates usually rise from tier to tier, but needn't.
- `--as-of` is required, and has to be before 9999-12-31, which has no next day.

### The ranking
- The next day is tomorrow, so it's 0.00 if tomorrow is free or excused.
- The next charge is the date and the amount of the first of the 60 days after `--as-of` that would cost more than 0.00. There may be none. No day after 9999-12-31 is looked at.
- Both suppose that the container stays where it is, that an unreleased hold goes on, and that the closures, holds and refusals on record stand. So neither uses a gate-out or a return that's on record for a later day.
- The order is the dearest next day, then the earliest next charge (those with none last), then the dearest next charge, then the larger bill so far, and then the container number.
