# Notes

## Open questions
SPEC.md is silent on these. Each says what the program does until the owner decides.

1. **Does a refused day use up free time?** No. If it did, every tier would arrive a day sooner.
2. **Which clock gets the day a container leaves the terminal?** The contract says. If it doesn't, the inside clock.
3. **Are closed days and days under a customs hold charged?** Each tariff says. If it doesn't, they're excused, on either clock.
4. **Under a shared allowance, do the tiers start again at the gate?** No. There's one ladder of rates, and the outside clock carries on where the inside one stopped.
5. **Which terms apply?** Those in force on the day of discharge, for the whole trip. A contract that names the customer beats one that names the terminal, which beats one that names the equipment. Then the latest start wins. A tie is an error.
6. **What about a refusal dated while the container was still inside, or on the day it came back?** The day is excused, since the spec says "never charged".
7. **Is "another day" tomorrow, or the next day that's charged?** Tomorrow. So a container whose tomorrow is free or excused ranks at 0.00, and on the eve of an excused weekend they all may.
8. **Should the ranking use a gate-out that's on record for tomorrow?** It doesn't. If the terms put that day on the outside clock, the ranking can show an inside rate for a day that turns out to be free.
10. **Should a name that matches no contract be an error?** It isn't. A movement for `ACME` gets the line's general terms, and not those for `Acme`, and a contract for the customer `""` isn't for everyone. Catching a misspelling would take a list of customers and of equipment.
11. **Do the day of discharge and the day of return count?** Both do. Some lines start free time on the day after discharge, which a contract can't say here.

## Rules that must always hold
1. No day is billed twice. The day a container leaves the terminal is on one clock only.
2. A day when the line refused the return is never charged, and never advances the tier.
3. Free, excused and charged days add up to the whole span.
4. I get all my free days before I pay, and then each day costs its tier's rate. The tiers add up to the total.
5. Reporting a refusal, a hold or a closure never makes my bill larger.
6. I'm billed under the contract that fits my container best, and never under a guess.
7. The ranking has every open container, dearest first, at what one more day where it is would really add to its bill.
8. A hold with no release never excuses a day once its container has moved.

## Other rules
- If any record is wrong, nothing is priced. A malformed or unknown field is reported alone, and conflicts between records are all listed at once.
- These are conflicts, whatever the `--as-of` date: a movement with no contract or with two that tie, a terminal with no calendar, a repeated contract id, a hold or refusal for a container with no movement, and two trips of one container that share a day.
- So is a hold with no release, if its container has a gate-out or a return on or after the day it was placed. Any other hold stands, even one that was placed before the discharge or after the gate-out, or released after the gate-out.
- A trip that begins during several others is reported once, and if more than two contracts tie, two of them are named.
- A hold or a refusal on a day outside all of its container's trips has no effect.
- A container number is capital letters and digits, and its check digit isn't verified. Other names have to match exactly, including case.
- Both clocks use the calendar of the terminal where the container was discharged.
- A closure, hold or refusal may be listed twice. A day with several excuses is excused once. It's shown as a refusal if it is one, then as a hold, then as a closure.
- Under `excused_in_free_time`, a closed or held day straight after the last free day is charged.
- A gate-out or return after `--as-of` is ignored, and a container that's discharged after it is left out.
- The next day's cost supposes that the container stays where it is, that an unreleased hold goes on, and that closures and refusals on record for tomorrow stand.
- Ties in the ranking go to the larger bill so far, and then by container number.
- All the records use one currency, with two decimal places. A rate is from 0 to ten billion, so that no bill can overflow. Rates usually rise from tier to tier, but needn't.
- `--as-of` is required, and has to be before 9999-12-31, which has no next day.
