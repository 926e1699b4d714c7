# Org Chart on Any Date

An HTTP service on Postgres that keeps a company's org chart for every date, past and future.
Planners draft *bundles* of changes that take effect together. A bundle is only approved if the chart
still makes sense on every date from then on, along with all the bundles that are approved already.

## Running it
It needs Postgres 14 or later. This starts it on a development database:

    stet build
    export ADMIN_TOKEN=$(openssl rand -hex 16)
    kit/bin/with-database tmp/main &

In production, set `DATABASE_URL` and `ADMIN_TOKEN`, and as needed `HOST` (127.0.0.1), `PORT` (8080)
and `HOSTS` (the names that it answers to). It creates its own tables, and copies can share them. Each opens up to
`SQL_POOL` (16) connections, and up to four more so that tokens can be revoked when those are all busy.

    api() { curl -s "127.0.0.1:8080$1" -H "Authorization: Bearer $ADMIN_TOKEN" ${2:+--json} ${2:+"$2"}; echo; }

    api /people '{"name": "Ada"}'
    api /records '{"title": "Founding", "effective_on": "2020-01-01", "changes": [
      {"type": "open_department", "department": "hq", "name": "Head office"},
      {"type": "open_position", "position": "ceo", "title": "CEO", "department": "hq"},
      {"type": "open_position", "position": "cfo", "title": "CFO", "department": "hq", "reports_to": "ceo"},
      {"type": "open_position", "position": "cto", "title": "CTO", "department": "hq", "reports_to": "ceo"},
      {"type": "fill_position", "position": "ceo", "person": 1}]}'
    api /positions/cto/approver    # Ada

    api /bundles '{"title": "Tech under finance", "effective_on": "2099-06-01", "changes": [
      {"type": "set_reporting_line", "position": "cto", "reports_to": "cfo"}]}'
    api /bundles/2/approve '{"revision": 1}'
    api '/team/compare?person=1&from=2020-01-01&to=2099-06-01'

    api /bundles '{"title": "Finance under tech", "effective_on": "2099-04-01", "changes": [
      {"type": "set_reporting_line", "position": "cfo", "reports_to": "cto"}]}'
    api /bundles/3/check

That last bundle is fine in April, but not once June's takes effect:

    {"revision":1,"fits":false,"conflict":{"on":"2099-06-01","problem":{"reason":"reporting_loop","positions":["cto","cfo"]},"bundles":[2]}}

An approval, a record, a withdrawal or a replan that doesn't fit gets 409 with such a `conflict`.
src/problem.stet lists the reasons.

## Routes
The roles are manager, planner, personnel and admin, and each may do all that the earlier ones may.

| Role | Route | What it does |
|-|-|-|
| manager | `GET /team?on=` | The caller's position and all below it. Planners may add `person=` |
| | `GET /team/compare?from=&to=` | What differs in that team, with `before` and `after` |
| | `GET /positions/:code/approver?on=` | The nearest filled position above this one |
| | `GET /positions/:code/history` | The position's spells, past and planned |
| planner | `GET /chart?on=`, `GET /chart/compare?from=&to=` | The whole company, or what differs in it |
| | `GET /headcount?from=&to=` | Each department's `starting`, `arrivals`, `departures` and `ending` |
| | `GET /people`, `GET /bundles?status=&from=`, `GET /bundles/:id` | |
| | `POST /bundles`, `DELETE /bundles/:id` | Drafts: `{title, effective_on, changes}` |
| | `PUT /bundles/:id` | The same, and the `revision` that the editor read. Any but the current one gets 409 |
| | `GET /bundles/:id/check` | Whether a draft fits the timeline as it is now |
| | `POST /replans/check?from=&to=` | Whether a replan fits, and what it would change |
| personnel | `POST /bundles/:id/approve` | Approves the `{revision}` that the approver read |
| | `POST /bundles/:id/withdraw` | Takes back an approved bundle |
| | `POST /records` | Enters and approves a bundle in one step, on any date |
| | `POST /replans` | Withdraws, moves, approves and records several bundles in one step |
| | `POST /people`, `PUT /people/:id` | `{name}` |
| admin | `GET /accounts`, `POST /accounts` | `{name, role, person}`. A manager needs a `person` |
| | `POST /accounts/:id/token`, `DELETE /accounts/:id/token` | Replaces or revokes its bearer token |
| anyone | `GET /healthz` | |

`on` is today unless it's given. Lists of people, bundles and accounts take `limit`, and `after` with
the last page's `next`. To retry a write safely, send an `Idempotency-Key` header.

| A change's `type` | Its other fields |
|-|-|
| `open_department`, `rename_department` | `department`, `name` |
| `close_department` | `department` |
| `open_position` | `position`, `title`, `department`, and `reports_to` unless it's at the top |
| `retitle_position` | `position`, `title` |
| `move_position` | `position`, `department` |
| `set_reporting_line` | `position`, and `reports_to` unless it goes to the top |
| `fill_position`, `vacate_position` | `position`, `person` |
| `close_position` | `position` |

## Replans
A replan is judged only by the timeline that it leaves. This one ends June's plan, so that April's fits:

    api '/replans/check?from=2099-01-01&to=2099-12-31' '{"withdraw": [2], "approve": [{"id": 3, "revision": 1}]}'
    api /replans '{"withdraw": [2], "approve": [{"id": 3, "revision": 1}]}'

| List | Each entry | The reply's list |
|-|-|-|
| `withdraw` | An approved bundle's id | `withdrawn` |
| `move` | `{id, effective_on}`, for an approved bundle | `moved`, which has the new bundles |
| `approve` | `{id, revision}`, for a draft | `approved` |
| `record` | `{title, effective_on, changes}` | `recorded` |

It has 1 to 100 entries in at most 8 MiB, and names no bundle twice. A move withdraws the bundle and
records a copy on the new date. The copy's `replaces` and the old one's `replaced_by` are each other's ids.
The first entry that's wrong in itself is refused as its own route would refuse it, with an `entry`
such as `"move[0]"`. A move is refused as a withdrawal is, or with `same_date`.

A check saves nothing, and answers with `fits` and any `conflict`. If it's given a period and the replan
fits, it adds the `headcount` that there would be, and the `differences` that it would make to the chart on `to`.

## Histories
A history lists a position's `spells`, oldest first. Each is a run of days over which its title, department,
superior and holder stay the same. `through` is its last day, or null if it has no end.

    api /positions/ceo/history

    {"code":"ceo","spells":[{"from":"2020-01-01","through":null,"title":"CEO","department":"hq","reports_to":null,"holder":{"id":1,"name":"Ada"}}]}

Planners may ask about any code that's open on some date, and a manager about a position that's in their team
today. Any other code gets 404. Planners get every use of the code. A manager gets all of the past since today's
position opened, but only the later days on which it's in their team.

## What's proved, checked and tested
A *replay* starts from one day's chart and applies the later bundles, a date at a time. Its result is saved as
dated *rows*, each of which describes one department or position over a run of days. Reads are made from those rows.

**Proved,** for every input:
- No chart has a reporting loop, a position in a closed department or under a closed position, or a
  person in two positions. Any loop that the service finds is real.
- If a replay succeeds, those rules hold on every date that it covers, even one with no bundle. No bundle is
  left out, and a department or a position only changes on a date when a bundle names it.
- An approval, a record, a withdrawal or a replan only succeeds if its replay does. No other route can change
  which bundles are approved.
- That replay starts before the earliest date that's affected. It has the bundles that are being added, and the
  other approved ones from that date on, which are read under a lock that all such writes take.
- A replan is judged on all of its entries, and nothing else. A move counts as the bundle's withdrawal, and the
  same changes once on the new date.
- A check makes the same replay as the real thing. A replan's check only says `fits` if that succeeds. For a
  draft's check, passing in the right draft and reporting the result are only tested.
- An edit of a draft only succeeds if it names the revision that was read under the draft's lock.
- A day's chart has exactly the positions of that day's rows. That `GET /chart` shows all of the right day's
  chart is only tested.
- Every line of a headcount adds up, in a check too. Its `starting` and `ending` are the numbers of its department's
  filled positions on those dates, or 0 if it isn't open then. One that never has anyone has no arrivals or departures.
  A code's departments are open on just the days of its rows, so no line reaches across a closure.
- A team has the person's position and all below it, once each, and no others. Reporting lines
  elsewhere make no difference to who is in it. The team routes only fetch a manager their own team.
- The approver's position is the nearest filled one above. That the reply names its holder is only tested.
- For a future date, a manager only gets the approver of a position in their team on that date. If the approver is
  outside the team, its title, department and superior are left out. The vacant positions that are `skipped` aren't.
- A planner's history says just what the position's rows do, on every day. The spells are oldest first, each is
  as long as it can be, and no two overlap unless two rows do.
- A manager's history is made in the same way, and only for a position that's in their team today. Of the
  later days, it has just those on which the position is in their team. Of the past, it has nothing from before a day on
  which the code had no row.

These rules share two gaps, which tests cover:
- The proofs take the rows and bundles that were read as given. They don't show that the right ones are read, or
  that a replay's result is turned into the right rows, either to save or for a check's headcount.
- They say what's true when a request succeeds, and not that a good request does.

**Checked on every call:** each of a day's changes can be seen in that day's chart, or the bundle is
refused. For an opening, that only asks that the department or the position is there. Rows that
break a chart's rules fail the read, and are never shown as a chart.

**Checked by the database at every commit,** whoever writes:
- No two rows of a department or of a position overlap, and nobody holds two positions on one date.
- An approved bundle keeps its date and its changes, and can only be withdrawn. A withdrawn one stays
  as it is, and neither can be deleted.
- A bundle that has been replaced is withdrawn, and it and its one replacement name each other.

An upgrade checks the stored rows too, and the server won't start if any overlap. It also
revokes any token that account 1 has besides `ADMIN_TOKEN`.
The database doesn't look for loops or dangling lines, so it wouldn't stop another program saving one.

**Only tested:**
- That the statements read the right bundles and rows, that the saved rows match the replay,
  and that a change leaves the rest of its position alone. That bundles which fit are accepted, that a
  check foretells its approval, and that a headcount has the right departments, names, order, arrivals and
  departures. For all of these the server is compared with a plain model, over random records, drafts,
  approvals, withdrawals and replans, on dates a month apart and on days running, and with codes that are used again.
- That the same request on the same timeline gives the same conflict, whatever order the rows are read in.
- That a replan saves the bundles that it was judged by, and reports the earliest conflict. That its check
  foretells the refusal, or the chart and the headcount. These are compared with the model too.
- That a history is made from the right rows and reporting lines, and so agrees with each day's chart and
  has no trace of a draft or a withdrawn bundle. That a manager gets one for each position in their team, with
  all of its past, and that a day with no row lies between two positions of one code. These are compared with the
  model too.
- That a department or a position opens with the details that its bundle gives it, whatever else is
  approved for that date. Only a record or a move that corrects the past may amend them.
- That an approval, a withdrawal or a replan is saved whole or not at all, through crashes and lost
  replies, and that no reader sees part of a replan.
- That any of those which race can't make a loop, or double or lose a moved bundle, and that an edit which
  races an approval isn't approved unseen. Approvals and moves are also raced on two copies of the server.
- That a refused edit saves nothing, and that of several edits of one revision at once, just one is saved.
- That no write is saved after its token is revoked or replaced, and that neither waits for the requests that the
  token has queued. slow/floods.py tries that on the built server, with up to 1,500 clients.
- That a manager's replies are the same with and without a draft and another team's plans.
- Who the caller is, what each role may do, and what a comparison of two dates lists.

With 10,000 positions and 100,000 past changes, reading a chart or approving a future change took
under 0.1 s, and a headcount over all of those years under 0.2 s. A record that was dated before all
of those changes took under 1 s if it named one position, and under 3 s if it named every one.
Each later date on which something closes adds a pass over the chart. A replay is stopped after 10 s of
computing, and then nothing is saved.

With 20,000 positions, a replan of 8 MiB took a few seconds at most. The largest move, of 100 bundles with
20,000 changes each on 100 dates, took 28 s of the 30 that a write may take. Its check took 4 s and 1.2 GB.

With 20,000 positions, a history took under 0.1 s. A planner's scans the rows, and took under 0.2 s with
2 million. A manager's also reads the whole company's planned reporting lines. After 100 future bundles of 20,000
new titles it took 3 to 4 s, and with as many new reporting lines, up to 7 s and 0.8 GB of the 1 GiB that it may use.

Revoking or replacing a token took under 0.1 s while 200 to 24,000 clients sent records with it. It does share the cores
with other requests, and took up to about 8 s while 1,500 clients sent checks of up to 4 s each. It's given 5 minutes. The limit is a
flood that keeps the admin's request from reaching the server at all, as by filling the network or the system's queue of
new connections. Block that in front of the server, or revoke through a copy that the holder can't reach.
