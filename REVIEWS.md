# Reviews

## 2027-01-07, at 2529747
One bug, which takes a flood of requests to see. I found no wrong chart, headcount or history, no loop and no lost data.

### Bug: a token's holder can put off its revocation by sending more requests
**Input,** on an empty database:
1. Record a department and 20,000 positions on 2020-01-01. Then enter 40 records, on 1 January of 2050 to
   2089, that each retitle every position.
2. Make a personnel account and its token. With that token, start 800 clients over 20 s. Each sends this
   `POST /records` again and again until it gets 401, and waits 0.2 s after any other refusal. One alone takes 0.9 s.

       {"title": "t", "effective_on": "2021-01-01", "changes": [{"type": "retitle_position", "position": "p0", "title": "spam"}]}

3. After 15 s more, send `DELETE /accounts/:id/token` with `ADMIN_TOKEN`.

**The right answer** is 204, once the writes that are under way have ended. Rule 9 in NOTES.md says that a
token's holder can't put its revocation off by sending more requests.

**What it did:** in 2 runs of 9, the revocation got 503 `it can't be done now` after 30 s, and the token went on
working. In those runs, 22 and 10 records that were sent after the revocation was asked for were saved. A second
try got 204. The other 7 runs got 204 in 11 to 17 s, so expect to repeat it.

It also failed in 2 of 12 runs with other data and 200 to 2,000 clients. In one, 200 clients each sent a record of
20,000 changes, and two tries in a row got 503, so the token lasted a minute longer. It didn't fail in 5 runs with
8 to 100 clients. In the 4 runs where I counted the saved bundles, none was added after a 204.

### Gaps for the owner to decide
I saw each of these. All but the last are in NOTES.md or README.md already.
- **A manager sees another team's past through a code that's used again.** `x` was Cy's under `cfo` in 2020, closed,
  and opened under Bo in 2022. Bo's history of `x` has the old position's title, department and holder.
- **A manager can't tell a handover from a closure.** Di is to follow Bo as `cto` on 2099-01-01. Bo's history of
  `cto` ends on 2098-12-31, with no sign that days are left out. The ticket asks to show when the next holder starts.
- **A manager learns the codes of planned positions above them.** With two vacant ones planned above `cto`, Bo's
  approver for that date has `"skipped": ["new-vp", "new-unit"]`. A code can give away a plan.
- **A manager who has left can read today's approvers,** with their names and titles, until an admin revokes the token.
- **The largest move can't always be done.** With 64-character codes, moving 100 bundles of 20,000 reporting
  lines got 503 after 31 s, though its check said that it fits. Nothing was moved.
- **Enough later changes block a small earlier one.** With those 2 million changes approved, a record of one new title
  for tomorrow got 500, for needing over 1 GiB. It worked with 1.5 million, and as a replan, which may use 2 GiB.

### What else I tried
- 27,000 random records, approvals, withdrawals and replans, on seven days around today, against a model of my own.
  About 3,000 fitted. Verdicts, conflicts' dates, checks, charts, comparisons, headcounts, approvers and planners'
  and managers' histories all agreed.
- The first and last dates, codes such as `null` and `-`, odd Unicode, misspelled and doubled fields, ids at their
  limits, and paging through bundles of one date.
- No token, a manager on others' routes, repeated and reused idempotency keys, and twelve twins at once.
- Halves of a loop approved at once, admins revoking each other at once, and 12 kills during or just after a move
  of 20,000 changes, each with a restart and a retry.
- 20,000 and 50,000 positions with ten years of daily closures. A record before all of them took 2.5 and 6.3 s, and
  no read took over 0.6 s. Also 20,000 departments in one bundle, and a loop of 20,000 positions with the longest codes.
