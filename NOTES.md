# Notes

## Open questions for the owner
SPEC.md is silent on these. Each says what the service does until you decide otherwise.

- **Who approves a bundle?** Personnel staff do. Planners only draft and check.
- **May the past be corrected?** Yes, by personnel staff, who can enter a record with any date and
  withdraw any approved bundle. A draft can't be approved once its date has passed.
- **Who approves for a vacant position?** Whoever holds the nearest filled position above it.
- **Can a person hold two positions, or two people share one?** No. So headcount is the number of
  filled positions.
- **How much of the future may a manager see?** Only their own team, with approved changes alone.

## Rules that must always hold
1. Nobody ever reports to themselves, directly or through others, on any date.
2. A bundle takes effect whole or not at all.
3. For every department and any two dates, starting headcount plus arrivals minus departures equals
   ending headcount.
4. Approving or withdrawing one bundle never breaks another that's already approved.
5. On every date, each position is in an open department and reports to an open position or to none,
   and nobody holds two positions.
6. Only personnel staff change the chart, and a manager sees no drafts and no other manager's team.
