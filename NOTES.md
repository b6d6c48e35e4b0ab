# Notes
## Open questions
- SPEC.md says that people never know a thing was moved "unless they watched". May they come across it later? Here they may: seeing a thing in its new place counts as the last time they saw it.
- SPEC.md gives the game no end and no prices. Here it lasts eight weeks, so that scores can be compared, and purchases come out of a weekly allowance.

## Rules that must always hold
1. Every object is in exactly one hand or on one surface. Nothing vanishes, and nothing appears unless I buy it.
2. Nobody carries more than two things.
3. Nobody knows where a thing has gone unless they saw it there.
4. People search first where they last saw a thing.
5. Someone who needs a free hand uses the nearest surface that has room.
6. My score is the time spent searching before leaving the house, and nothing else.
7. I can't wall anyone or anything in, and I never pay for something that I didn't get.
