# Notes

## Open questions
SPEC.md is silent on these. Each says what the program does until the owner decides.

1. **Does a refused day use up free time?** No. If it did, every tier would arrive a day sooner.
2. **Which clock gets the day a container leaves the terminal?** The contract says. If it doesn't, the inside clock.
3. **Are closed days and days under a customs hold charged?** Each tariff says. If it doesn't, they're excused, on either clock.
4. **Under a shared allowance, do the tiers start again at the gate?** No. There's one ladder of rates, and the outside clock carries on where the inside one stopped.
5. **Which terms apply?** Those in force on the day of discharge, for the whole trip. A contract that names the customer beats one that names the terminal, which beats one that names the equipment. Then the latest start wins. A tie is an error.
6. **What about a refusal dated while the container was still inside, or on the day it came back?** The day is excused, since the spec says "never charged".
7. **Is "another day" tomorrow, or the next day that's charged?** Tomorrow. So a container whose tomorrow is free or excused ranks at 0.00.

## Rules that must always hold
1. No day is billed twice. The day a container leaves the terminal is on one clock only.
2. A day when the line refused the return is never charged, and never advances the tier.
3. Free, excused and charged days add up to the whole span.
4. I get all my free days before I pay, and then each day costs its tier's rate. The tiers add up to the total.
5. Reporting a refusal, a hold or a closure never makes my bill larger.
6. I'm billed under the contract that fits my container best, and never under a guess.
7. The ranking has every open container, dearest first, at what one more day would really add to its bill.
