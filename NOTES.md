# Notes

## Open questions for the owner
- Should discarding a draft need a `revision` too? It doesn't, so a planner can discard another's edit
  without having seen it.

## Rules that must always hold
1. Nobody ever reports to themselves, directly or through others, on any date.
2. A bundle or a replan takes effect whole or not at all, even through a crash or a race with another
   write, and no reader sees part of one.
3. For every department and any two dates, starting headcount plus arrivals minus departures equals
   ending headcount. Its line counts only its own people.
4. No approval, withdrawal or replan breaks a bundle that stays approved.
5. On every date, each position is in an open department and reports to an open position or to none,
   and nobody holds two positions.
6. Only personnel staff change the chart. A manager sees no drafts, and no team but their own, apart
   from what approvers tell them. Up to today, they can find any position's approver, and so piece the
   chart together. For a later date, they learn who approves for their own team's positions, and the
   codes of the vacant positions that an approval skips. A position that's in their team today shows
   them its whole past, in whichever team it was, but only those later days on which it's in theirs.
7. A department or a position has at most one record for any date.
8. If nothing changes in between, checking a draft gives the answer that approving it would, and
   checking a replan foretells its refusal, or the chart and the headcount that it leaves.
9. Once a token has been revoked or replaced, nothing more is saved with it. Its holder can't put that
   off by sending more requests.
10. A moved bundle is never in effect twice, or lost.
11. Each spell of a position's history agrees with the chart on every day that it covers, and no two
    overlap.
12. Drafts and withdrawn bundles leave no trace in a history.
13. A manager's history tells them nothing about an earlier position that had the same code.
14. No edit of a draft is saved over a revision that its caller didn't name.
15. The same request on the same timeline always gives the same conflict.

## Other rules
- Personnel staff approve bundles. Planners only draft and check.
- Personnel staff may correct the past: they can enter a record with any date, and withdraw or move any
  approved bundle. A draft can't be approved once its date has passed. Today is the date in UTC.
- Whoever holds the nearest filled position above a vacant one approves for it.
- Two people can't share a position, so headcount is the number of filled positions.
- A change takes effect at the start of its date, and lasts until another replaces it. A later bundle
  may replace what an earlier one set.
- All the changes of one date take effect together, in whatever order or bundles they're listed.
- No change may undo another on the same date, as by giving a position two superiors, or by altering
  it and closing it. What something opens with may be amended on that date only by the same bundle, or
  by a record or a move once the date has passed.
- A position has to be vacated, on that date or before, to be closed or to be filled by someone else.
- Any number of positions may report to nobody. Departments don't nest, and lines may cross them.
- A code can be used again from the day after its department or position closes.
- A draft isn't checked against the timeline when it's saved, and only a replan or its check tries it
  with other drafts. Its date has to be today or later. Any planner may edit or discard it, and
  `drafted_by` is its last editor.
- An edit's other refusals come before 409 `wrong_revision`, and also before the 400 for having no `revision`.
- An approved bundle can't be edited. Moving one withdraws it and records a copy on the new date, which
  the caller has drafted and approved. A withdrawn bundle is kept, and can't be approved again.
- A replan is judged only by the timeline that it leaves, and never by a state in between. Withdrawing
  a moved bundle's copy doesn't bring the old one back, and both keep their links.
- A replan with a malformed entry, or a check with a bad period, gets 400 with no `entry`, before any
  bundle is looked at.
- A write that isn't done in 30 s is stopped, and nothing is saved, even if it's a replan. Only revoking or
  replacing a token gets longer, 5 minutes.
- A write that's waiting or under way when its token is revoked or replaced is refused, unless it's already
  being committed. A read that has begun may still be answered.
- Only the first conflict is reported. Its `bundles` are those of that date which change something
  that the problem names. A refused record has no id, so it's left out, in a replan too. A moved bundle
  goes by its old id.
- Headcount starts from the chart on `from`, and counts the changes after that day through `to`. A move
  between departments is a departure and an arrival, and a move within one is neither.
- A department that opens under a closed one's code is another department, even with the same name. Each
  that's open on some day of a headcount's period has its own line, with its last name in that period. Lines
  of one code go oldest first.
- In a manager's history, a spell ends on the position's last day in their team, just as if it closed.
  So they don't learn who will follow them in their own. If it comes back, so do its spells.
- A person is never deleted, and their name isn't dated.
- An account's role is fixed, and its token works until it's revoked or replaced. So a manager who has
  left keeps their access until an admin revokes it.
- A long replay may delay other callers on the same core, for seconds if a record is dated years back
  in a large company. So load history through a copy of the server that managers don't use.
- Account 1's only token is `ADMIN_TOKEN`, so revoking or replacing it gets 409. Change the setting.
- A bundle has 1 to 20,000 changes, in at most 8 MiB. A code has up to 64 lower-case letters, digits,
  hyphens and underscores, and a name or a title up to 200 characters. Years run from 2 to 9999.
