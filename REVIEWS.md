# Reviews

## 2027-01-07, at 9c2b2e4
A second review, of what the one below left out. One small bug, in which reason a refusal gives. I found no wrong
verdict, chart or headcount, no loop and no lost approval. I didn't retry the bug below, and no code has changed since.

### Bug: a check and the approval that follows it can give different conflicts
**Input,** on an empty database:
1. On 2020-01-01, record departments `hq` and `ops`, and a position `boss` in `hq`. Then record `p0` to `p19999` on that
   date: the odd ones in `ops` with no superior, and the even ones in `hq` under `boss`.
2. For each n from 1 to 20, enter a record on 1 January of 2029 + n that retitles `p`n to `p19999`, as "Grade 2030"
   and so on. Wait 70 s, so that Postgres has analyzed the table.
3. Save this draft:

       {"title": "t", "effective_on": "2037-06-01", "changes": [
         {"type": "close_department", "department": "ops"}, {"type": "close_position", "position": "boss"}]}

4. Have two clients keep asking for `GET /positions/p7/history`, 20 ms after each reply. Nobody saves anything.
5. Send the draft's `/check` and then its `/approve`, 100 times. Do the same with `POST /replans/check` and
   `POST /replans`, for a replan that only approves it.

**The right answer** is the same `conflict` from both requests of a pair. Rule 8 in NOTES.md says that if nothing
changes in between, a draft's check gives the answer that approving it would, and a replan's check foretells its refusal.

**What it did:** 11 pairs of 200 differed, and 7 of those in their reason. For one, the check said `superior_not_open`
of `p2` and `boss`, and the approval got 409 with the code `department_not_open`, of `p19999`. Both problems are real,
and `fits` and the date always agreed. With no other readers, none of 200 pairs differed.

It depends on the data and the date. With the draft on 2040-06-01, none differed. In another company of 20,000, with
15 years of new titles, 6 of 20 pairs named different positions for a record in 2017, and none did for 2012 or 2099.

### Gaps for the owner to decide
I saw each of these. README.md or NOTES.md gives the rule behind each, but not what it can do to a user.
- **A large company can't correct its older past at all.** It had 30,000 positions with UUIDs as codes, and 36 changes
  a day since 2012, two of them closures. A record of one new title took 6.6 s if dated 2019. Dated 2016 or earlier,
  it got 500 at the limit of 10 s, and so did a replan in 2012. The reply says "it may have been done", but nothing
  was saved. NOTES.md says that a record can have any date.
- **One planner's check makes `/healthz` fail.** In that company, a replan's check dated 2020 took 8.7 s, and 55 of 71
  health checks got 503 meanwhile, while most other requests worked. That's the server library's way with a busy core,
  but a monitor could take the server out of service or restart it.
- **One planner's edit of a draft silently replaces another's.** Two start from revision 1, and each adds a change.
  Both get 200, and the first one's change is gone for good. `PUT` refuses a `revision`, and ignores `If-Match`.
- **A headcount merges two departments that used one code.** `x` was Sales, with one person, until 2022, and opened
  as Legal in 2023. From 2021 to 2024 there's no Sales, and Legal starts with 1 and has a departure, though it never had anyone.

### What else I tried
- Twelve writers at once on two copies, with 89,000 random records, drafts, approvals, withdrawals and moves, about
  9,000 hang-ups, 231 database connections cut, and retries under the same keys. About 3,500 bundles were approved,
  and 288 of them were moves. Every chart matched my own replay of the approved bundles, and none was lost or doubled.
- An upgrade from the first version's database (e9a9e92), both versions writing to it, and then a dump and a restore.
- A copy frozen partway through a write. The other's write waited 20 s and was saved, and none of the frozen one's was.
- A token revoked on one copy, and then used on a connection that was still open to the other.
- Large writes after many small ones, on fresh and stale statistics, and ten years entered backwards. None took over 7 s.
- Listing 100 drafts of 20,000 long titles, reads and writes during eight long checks, and a repeated replan of 100 records.
- Odd paths, empty and doubled query values, one list's `next` on another, and invisible names. An unknown query name
  is ignored, so `/chart?date=2019-01-01` gives today's chart, though the reply's `on` says so.

I didn't try a request that runs across midnight.

## 2027-01-07, at 2529747
One bug, which takes a flood of requests to see. I found no wrong chart, headcount or history, no loop and no lost data.

### Bug: a token's holder can put off its revocation by sending more requests
**Input,** on an empty database:
1. Record a department and 20,000 positions on 2020-01-01. Then enter 40 records, on 1 January of 2050 to
   2089, that each retitle every position.
2. Make a personnel account and its token. With that token, start 800 clients over 20 s. Each sends this
   `POST /records` again and again until it gets 401, and waits 0.2 s after any other refusal. One alone takes 0.9 s.

       {"title": "t", "effective_on": "2021-01-01", "changes": [{"type": "retitle_position", "position": "p0", "title": "spam"}]}

3. After 15 s more, send `DELETE /accounts/:id/token` with `ADMIN_TOKEN`.

**The right answer** is 204, once the writes that are under way have ended. Rule 9 in NOTES.md says that a
token's holder can't put its revocation off by sending more requests.

**What it did:** in 2 runs of 9, the revocation got 503 `it can't be done now` after 30 s, and the token went on
working. In those runs, 22 and 10 records that were sent after the revocation was asked for were saved. A second
try got 204. The other 7 runs got 204 in 11 to 17 s, so expect to repeat it.

It also failed in 2 of 12 runs with other data and 200 to 2,000 clients. In one, 200 clients each sent a record of
20,000 changes, and two tries in a row got 503, so the token lasted a minute longer. It didn't fail in 5 runs with
8 to 100 clients. In the 4 runs where I counted the saved bundles, none was added after a 204.

### Gaps for the owner to decide
I saw each of these. All but the last are in NOTES.md or README.md already.
- **A manager sees another team's past through a code that's used again.** `x` was Cy's under `cfo` in 2020, closed,
  and opened under Bo in 2022. Bo's history of `x` has the old position's title, department and holder.
- **A manager can't tell a handover from a closure.** Di is to follow Bo as `cto` on 2099-01-01. Bo's history of
  `cto` ends on 2098-12-31, with no sign that days are left out. The ticket asks to show when the next holder starts.
- **A manager learns the codes of planned positions above them.** With two vacant ones planned above `cto`, Bo's
  approver for that date has `"skipped": ["new-vp", "new-unit"]`. A code can give away a plan.
- **A manager who has left can read today's approvers,** with their names and titles, until an admin revokes the token.
- **The largest move can't always be done.** With 64-character codes, moving 100 bundles of 20,000 reporting
  lines got 503 after 31 s, though its check said that it fits. Nothing was moved.
- **Enough later changes block a small earlier one.** With those 2 million changes approved, a record of one new title
  for tomorrow got 500, for needing over 1 GiB. It worked with 1.5 million, and as a replan, which may use 2 GiB.

### What else I tried
- 27,000 random records, approvals, withdrawals and replans, on seven days around today, against a model of my own.
  About 3,000 fitted. Verdicts, conflicts' dates, checks, charts, comparisons, headcounts, approvers and planners'
  and managers' histories all agreed.
- The first and last dates, codes such as `null` and `-`, odd Unicode, misspelled and doubled fields, ids at their
  limits, and paging through bundles of one date.
- No token, a manager on others' routes, repeated and reused idempotency keys, and twelve twins at once.
- Halves of a loop approved at once, admins revoking each other at once, and 12 kills during or just after a move
  of 20,000 changes, each with a restart and a retry.
- 20,000 and 50,000 positions with ten years of daily closures. A record before all of them took 2.5 and 6.3 s, and
  no read took over 0.6 s. Also 20,000 departments in one bundle, and a loop of 20,000 positions with the longest codes.
