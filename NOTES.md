# Notes

## Rules that must always hold
1. Nobody ever reports to themselves, directly or through others, on any date.
2. A bundle or a replan takes effect whole or not at all, even through a crash or a race with another
   write, and no reader sees part of one. A moved bundle is never in effect twice, or lost.
3. For every department and any two dates, starting headcount plus arrivals minus departures equals
   ending headcount. Its line counts only its own people.
4. No approval, withdrawal or replan breaks a bundle that stays approved.
5. On every date, each position is in an open department and reports to an open position or to none,
   and nobody holds two positions.
6. Only personnel staff change the chart. A manager sees no drafts, and no team but their own, apart
   from what approvers and rule 11 tell them. Up to today, they can find any position's approver, and so
   piece the chart together. For a later date, they learn who approves for their own team's positions,
   and the codes of the vacant positions that an approval skips.
7. A department or a position has at most one row for any date.
8. If nothing changes in between, checking a draft gives the answer that approving it would, and
   checking a replan foretells its refusal, or the chart and the headcount that it leaves. The same
   request on the same timeline always gives the same conflict.
9. Once a token has been revoked or replaced, nothing more is saved with it, and its holder can't put
   that off by sending more requests. A write that's waiting or under way is refused, unless it's already
   being committed. A read that has begun may still be answered.
10. Each spell of a position's history agrees with the chart on every day that it covers, and no two
    overlap. Drafts and withdrawn bundles leave no trace in it.
11. A manager only gets the history of a position that's in their team today. It has that position's
    whole past, in whichever team it was, and nothing about an earlier position that had the same code.
    Of the later days, it has only those on which the code's position is in their team. A spell ends on
    the last such day, just as if the position closed, so they don't learn who will follow them in their
    own. If it comes back, so do its spells.
12. No edit of a draft is saved over a revision that its caller didn't name.

## Other rules
### Changes
- A change takes effect at the start of its date, and lasts until another replaces it. A later bundle
  may replace what an earlier one set. Today is the date in UTC.
- All the changes of one date take effect together, in whatever order or bundles they're listed.
- No change may undo another on the same date, as by giving a position two superiors, or by altering
  it and closing it. What something opens with may be amended on that date only by the same bundle, or
  by a record or a move once the date has passed.
- Two people can't share a position. It has to be vacated, on that date or before, to be closed or to be
  filled by someone else.
- Any number of positions may report to nobody. Departments don't nest, and lines may cross them.
- A code can be used again from the day after its department or position closes. What opens under it is
  another department or position, even with the same name.

### Bundles and replans
- A draft isn't checked against the timeline when it's saved, and only a replan or its check tries it
  with other drafts. Its date has to be today or later, both to save it and to approve it.
- Any planner may edit or discard a draft, and `drafted_by` is its last editor. Discarding needs no `revision`.
- An edit's other refusals come before 409 `wrong_revision`, and also before the 400 for having no `revision`.
- An approved bundle can't be edited, but it can be withdrawn or moved even after its date. A withdrawn
  bundle is kept, and can't be approved again.
- A moved bundle's copy counts as drafted and approved by whoever moved it. Withdrawing the copy doesn't
  bring the old one back, and both keep their links.
- A replan with a malformed entry, or a check with a bad period, gets 400 with no `entry`, before any
  bundle is looked at.
- Only the first conflict is reported. Its `bundles` are those of that date which change something
  that the problem names. A refused record has no id, so it's left out, in a replan too. A moved bundle
  goes by its old id.

### Headcount
- Headcount is the number of filled positions. It starts from the chart on `from`, and counts the changes
  after that day through `to`. A move between departments is a departure and an arrival, and a move
  within one is neither.
- Each department that's open on some day of the period has its own line, with its last name in that
  period. Lines of one code go oldest first.

### People and accounts
- A person is never deleted, and their name isn't dated.
- An account's role is fixed, and its token works until it's revoked or replaced. So a manager who has
  left keeps their access until an admin revokes it.
- Account 1's only token is `ADMIN_TOKEN`, so revoking or replacing it gets 409. Change the setting.
