# Notes

## Open questions for the owner
SPEC.md is silent on these. Each says what the service does until you decide otherwise.

- **Who approves a bundle?** Personnel staff do. Planners only draft and check.
- **May the past be corrected?** Yes, by personnel staff, who can enter a record with any date and
  withdraw any approved bundle. A draft can't be approved once its date has passed.
- **Who approves for a vacant position?** Whoever holds the nearest filled position above it.
- **Can a person hold two positions, or two people share one?** No. So headcount is the number of
  filled positions.
- **How much of the future may a manager see?** Only their own team and who approves for its
  positions, with approved changes alone. That includes the codes of the vacant positions that an
  approval skips. Up to today, they can find any position's approver, and so piece the chart together.
- **Does a manager who has left lose access?** Not until an admin revokes their token.
- **May a long replay delay other callers?** Yes, those on the same core, for seconds if a record is
  dated years back in a large company. So load history through a copy of the server that managers
  don't use. The alternative is to replay before the transaction, and again if the timeline has changed.
- **Which time zone says what today is?** UTC.

## Rules that must always hold
1. Nobody ever reports to themselves, directly or through others, on any date.
2. A bundle takes effect whole or not at all.
3. For every department and any two dates, starting headcount plus arrivals minus departures equals
   ending headcount.
4. Approving or withdrawing one bundle never breaks another that's already approved.
5. On every date, each position is in an open department and reports to an open position or to none,
   and nobody holds two positions.
6. Only personnel staff change the chart, and a manager sees no drafts and no team but their own.
7. A department or a position has at most one record for any date.
8. Checking a draft gives the answer that approving it would, if nothing changes in between.
9. Once a token has been revoked or replaced, nothing more is saved with it. Its holder can't put that
   off by sending more requests.

## Other rules
- A change takes effect at the start of its date, and lasts until another replaces it. A later bundle
  may replace what an earlier one set.
- All the changes of one date take effect together, in whatever order or bundles they're listed.
- No change may undo another on the same date, as by giving a position two superiors, or by altering
  it and closing it. What something opens with may be amended on that date only by the same bundle, or
  by a record once the date has passed.
- A position has to be vacated, on that date or before, to be closed or to be filled by someone else.
- Any number of positions may report to nobody. Departments don't nest, and lines may cross them.
- A code can be used again from the day after its department or position closes.
- A draft isn't checked against the timeline when it's saved, and never against other drafts. Its date
  has to be today or later. Any planner may edit or discard it, and `drafted_by` is its last editor.
- An approved bundle can't be edited. To move one, withdraw it and any that rely on it, and draft them
  again. A withdrawn bundle is kept, and can't be approved again.
- Only the first conflict is reported. Its `bundles` are those of that date which change something
  that the problem names. A refused record isn't saved, so its own id there leads nowhere.
- Headcount starts from the chart on `from`, and counts the changes after that day through `to`. A move
  between departments is a departure and an arrival, and a move within one is neither.
- A person is never deleted, and their name isn't dated.
- An account's role is fixed, and its token works until it's revoked or replaced.
- Account 1's only token is `ADMIN_TOKEN`, so revoking or replacing it gets 409. Change the setting.
- A bundle has 1 to 20,000 changes, in at most 8 MiB. A code has up to 64 lower-case letters, digits,
  hyphens and underscores, and a name or a title up to 200 characters. Years run from 2 to 9999.
