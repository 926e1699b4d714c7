# Org Chart on Any Date

This is an HTTP service that keeps a company's org chart for every date, past and future, in Postgres. It's for a
company that has several reorganizations planned at once, and needs to know that they all fit together.

A planner drafts a *bundle*, which is a list of changes that take effect together on one date. Personnel staff approve
it, but only if the chart still makes sense on every date from then on, along with all the bundles that are approved
already. They can also enter a *record*, which is a bundle that's approved in the same step and may be in the past.
Managers can see their team on any day, compare two dates, and find who approves for a vacant position.

## Trying it
You need Stet, curl, and Postgres 14 or later installed. Paste this into a shell in the project's folder. It builds the
server, starts it on a new, temporary database with its log in tmp/server.log, and waits until it answers.

    stet build
    export ADMIN_TOKEN=$(openssl rand -hex 16)
    DATA=$(mktemp -d) kit/bin/with-database tmp/main 2> tmp/server.log &
    curl -sf --retry 60 --retry-delay 1 --retry-all-errors -o /dev/null 127.0.0.1:8080/healthz

    api() { curl -s "127.0.0.1:8080$1" -H "Authorization: Bearer $ADMIN_TOKEN" ${2:+--json} ${2:+"$2"}; echo; }

Enter a small company, and ask who approves for its vacant CTO position. The answer is Ada.

    api /people '{"name": "Ada"}'
    api /records '{"title": "Founding", "effective_on": "2020-01-01", "changes": [
      {"type": "open_department", "department": "hq", "name": "Head office"},
      {"type": "open_position", "position": "ceo", "title": "CEO", "department": "hq"},
      {"type": "open_position", "position": "cfo", "title": "CFO", "department": "hq", "reports_to": "ceo"},
      {"type": "open_position", "position": "cto", "title": "CTO", "department": "hq", "reports_to": "ceo"},
      {"type": "fill_position", "position": "ceo", "person": 1}]}'
    api /positions/cto/approver

Draft and approve a reorganization for June, and see what it does to Ada's team. Then draft one for April, and check it.

    api /bundles '{"title": "Tech under finance", "effective_on": "2099-06-01", "changes": [
      {"type": "set_reporting_line", "position": "cto", "reports_to": "cfo"}]}'
    api /bundles/2/approve '{"revision": 1}'
    api '/team/compare?person=1&from=2020-01-01&to=2099-06-01'

    api /bundles '{"title": "Finance under tech", "effective_on": "2099-04-01", "changes": [
      {"type": "set_reporting_line", "position": "cfo", "reports_to": "cto"}]}'
    api /bundles/3/check
    # {"revision":1,"fits":false,"conflict":{"on":"2099-06-01","problem":{"reason":"reporting_loop","positions":["cto","cfo"]},"bundles":[2]}}

April's bundle is fine in April, but it makes a loop once June's takes effect. A *replan* decides several bundles in one
step, so one can withdraw June's and approve April's. Check it, carry it out, look at a position's history, and stop the server.

    api '/replans/check?from=2099-01-01&to=2099-12-31' '{"withdraw": [2], "approve": [{"id": 3, "revision": 1}]}'
    api /replans '{"withdraw": [2], "approve": [{"id": 3, "revision": 1}]}'
    api /positions/ceo/history
    # {"code":"ceo","spells":[{"from":"2020-01-01","through":null,"title":"CEO","department":"hq","reports_to":null,"holder":{"id":1,"name":"Ada"}}]}
    kill $!

## Running it in production
Set `DATABASE_URL` and `ADMIN_TOKEN`. You may also set `HOST` (127.0.0.1), `PORT` (8080) and `HOSTS`, which lists the names
that the server answers to. It creates its own tables, and several copies can share them. Each copy opens up to `SQL_POOL` (16)
connections, and up to four more so that tokens can be revoked when those are all busy.

An upgrade checks the stored data, and the server won't start if any dates overlap. It also revokes any token that account 1
has besides `ADMIN_TOKEN`.

## Routes
The roles are manager, planner, personnel and admin, and each may do all that the earlier ones may. NOTES.md has the finer rules.

| Role | Route | What it does |
|-|-|-|
| manager | `GET /team?on=` | The caller's position and all below it. Planners may add `person=` |
| | `GET /team/compare?from=&to=` | What differs in that team, with `before` and `after` |
| | `GET /positions/:code/approver?on=` | The nearest filled position above this one |
| | `GET /positions/:code/history` | The position's spells, past and planned |
| planner | `GET /chart?on=`, `GET /chart/compare?from=&to=` | The whole company, or what differs in it |
| | `GET /headcount?from=&to=` | Each department's `starting`, `arrivals`, `departures` and `ending` |
| | `GET /people`, `GET /bundles?status=&from=`, `GET /bundles/:id` | |
| | `POST /bundles`, `DELETE /bundles/:id` | Drafts: `{title, effective_on, changes}` |
| | `PUT /bundles/:id` | The same, and the `revision` that the editor read. Any but the current one gets 409 |
| | `GET /bundles/:id/check` | Whether a draft fits the timeline as it is now |
| | `POST /replans/check?from=&to=` | Whether a replan fits, and what it would change |
| personnel | `POST /bundles/:id/approve` | Approves the `{revision}` that the approver read |
| | `POST /bundles/:id/withdraw` | Takes back an approved bundle |
| | `POST /records` | Enters and approves a bundle in one step, on any date |
| | `POST /replans` | Withdraws, moves, approves and records several bundles in one step |
| | `POST /people`, `PUT /people/:id` | `{name}` |
| admin | `GET /accounts`, `POST /accounts` | `{name, role, person}`. A manager needs a `person` |
| | `POST /accounts/:id/token`, `DELETE /accounts/:id/token` | Replaces or revokes its bearer token |
| anyone | `GET /healthz` | |

`on` is today unless it's given. The lists of people, bundles and accounts take `limit`, and `after` with the last page's
`next`. To retry a write safely, send an `Idempotency-Key` header.

A comparison goes by code. If one department closes and another opens under its code, the comparison shows one
department that has changed, where a headcount has a line for each. Positions are compared by code too.

### Bundles
| A change's `type` | Its other fields |
|-|-|
| `open_department`, `rename_department` | `department`, `name` |
| `close_department` | `department` |
| `open_position` | `position`, `title`, `department`, and `reports_to` unless it's at the top |
| `retitle_position` | `position`, `title` |
| `move_position` | `position`, `department` |
| `set_reporting_line` | `position`, and `reports_to` unless it goes to the top |
| `fill_position`, `vacate_position` | `position`, `person` |
| `close_position` | `position` |

An approval, a record, a withdrawal or a replan that doesn't fit gets 409, with a `conflict` like the one above.
src/problem.stet lists the reasons.

### Replans
A replan is judged only by the timeline that it leaves, and never by a state in between. It may name no bundle twice.

| List | Each entry | The reply's list |
|-|-|-|
| `withdraw` | An approved bundle's id | `withdrawn` |
| `move` | `{id, effective_on}`, for an approved bundle | `moved`, which has the new bundles |
| `approve` | `{id, revision}`, for a draft | `approved` |
| `record` | `{title, effective_on, changes}` | `recorded` |

A move withdraws the bundle and records a copy on the new date. The copy's `replaces` and the old one's `replaced_by` are each
other's ids. The first entry that's wrong in itself is refused as its own route would refuse it, with an `entry` such as
`"move[0]"`. A move is refused as a withdrawal is, or with `same_date`.

A check saves nothing, and answers with `fits` and any `conflict`. If it's given a period and the replan
fits, it adds the `headcount` that there would be, and the `differences` that it would make to the chart on `to`.

### Histories
A history lists a position's `spells`, oldest first. Each is a run of days over which its title, department,
superior and holder stay the same. `through` is its last day, or null if it has no end.

Planners may ask about any code that's open on some date, and get every use of it. A manager may ask about a position that's in
their team today. They get all of its past, but only the later days on which it's in their team. Any other code gets 404.

## Limits
### What a request may have
- A bundle has 1 to 20,000 changes, and a replan has 1 to 100 entries. Each has to fit in 8 MiB.
- A code has up to 64 lower-case letters, digits, hyphens and underscores, and a name or a title has up to 200 characters.
  Years run from 2 to 9999.
- A page has up to 100 bundles or accounts, or up to 1,000 people.
- An unknown name in a body gets 400, but an unknown query name is ignored. So `/chart?date=2019-01-01` gives today's chart.

### Time and memory
- A write that isn't done in 30 s is stopped, and nothing is saved, even if it's a replan. Revoking or replacing a token
  gets 5 minutes.
- Judging a bundle means playing through all the later ones. It's allowed 10 s of computing, and 1 GiB, or 2 GiB in a replan.
  Each later date on which something closes adds a pass over the chart. So with 30,000 positions and daily closures since 2012,
  a record dated 2012 gets 500, and nothing is saved.
- Behind 2 million planned changes with the longest codes, a small record gets 500 for lack of memory. Moving all of those
  changes gets 503, though its check says that it fits.
- A long request delays others on the same core. During a check of several seconds, `/healthz` often gets 503, so a monitor
  shouldn't restart the server for that alone. Load history through a copy of the server that managers don't use.
- A flood can keep an admin's request to revoke a token from reaching the server at all, as by filling the network or the
  system's queue of new connections. Block that in front of the server, or revoke through a copy that the holder can't reach.

| With | This | Took |
|-|-|-|
| 10,000 positions and 100,000 past changes | Reading a chart, or approving a future change | Under 0.1 s |
| | A headcount over all of those years | Under 0.2 s |
| | A record dated before all of those changes | Under 1 s if it named one position, and 3 s if it named all |
| 20,000 positions | A replan of 8 MiB | A few seconds at most |
| | Moving 100 bundles of 20,000 changes, on 100 dates | 28 s, and its check 4 s and 1.2 GB |
| | A history | Under 0.1 s |
| 20,000 positions and 2 million planned changes | A planner's history | Under 0.2 s |
| | A manager's history | 3 to 4 s for new titles, and up to 7 s and 0.8 GB for new reporting lines |
| 200 to 24,000 clients sending records with a token | Revoking or replacing it | Under 0.1 s |
| 1,500 clients sending checks of up to 4 s each | The same | Up to about 8 s |

### What a code gives away
When a manager asks who will approve for their team, they're told the codes of the vacant positions that are skipped, even
those that are only planned. So the code of a planned vacant position can give a plan away.

## What's proved, and what's only tested
To judge a decision, the server does a *replay*: it starts from one day's chart and applies the later bundles, a date at a time.
It saves the result as dated *rows*, each of which describes one department or position over a run of days. Charts, teams,
headcounts and histories are read from those rows.

A proof holds for every input, but all of the proofs here share two gaps. They take the rows and bundles that were read as given,
and they say what's true when a request succeeds, but not that a good request does. Tests cover both gaps, by comparing the server
with a slow, plain model over random records, drafts, approvals, withdrawals and replans. Those use dates that are a month apart,
days running, and codes that are used again.

### The chart makes sense on every date
**Proved.** No chart has a reporting loop, a position in a closed department or under a closed position, or a person in two
positions. Any loop that the service finds is real. If a replay succeeds, those rules hold on every date that it covers. It leaves
out no bundle, and a department or a position only changes on a date when a bundle names it. The chart that's made from a day's
rows has exactly their positions.

**Checked on every call.** Each of a day's changes can be seen in that day's chart, or the bundle is refused. For an opening, that
only asks that the department or the position is there. Rows that break a chart's rules fail the read, and are never shown as a chart.

**Only tested.** The right rows and bundles are read, the saved rows match the replay, and `GET /chart` shows all of the right day's
chart. A change leaves the rest of its position alone. What a bundle opens has the details that it gives, unless a correction of the
past amends them. A comparison lists just what differs.

### No bundle is decided without a replay
**Proved.** An approval, a record, a withdrawal or a replan only succeeds if its replay does, and no other route can change which
bundles are approved. The replay starts before the earliest date that's affected. It has the bundles that are being added, and the
other approved ones from that date on, which are read under a lock that all such writes take. A replan is judged on all of its
entries and nothing else, and a move counts as a withdrawal and the same changes once on the new date. A check makes the same replay
as the real thing, and a replan's check only says `fits` if that succeeds. An edit only succeeds if it names the revision that was
read under the draft's lock.

**Only tested.** A bundle that fits is accepted, and a replan saves the bundles that it was judged by. The earliest conflict is the
one that's reported, whatever order the rows are read in. A draft's check looks at the right draft and foretells its approval, and a
replan's check foretells its refusal, or its chart and headcount. A refused edit saves nothing.

### A bundle takes effect whole or not at all
**Only tested.** An approval, a withdrawal or a replan is saved whole or not at all, through crashes and lost replies, and no reader
sees part of a replan. Writes that race can't make a loop, double or lose a moved bundle, approve an edit unseen, or save two edits of
one revision. Approvals and moves are also raced on two copies of the built server.

**Checked by the database at every commit,** whoever writes. No two rows of a department or of a position overlap, and nobody holds two
positions on one date. An approved bundle keeps its date and its changes, and can only be withdrawn. A withdrawn one stays as it is, and
neither can be deleted. A bundle that has been replaced is withdrawn, and it and its one replacement name each other. The database
doesn't look for loops or dangling lines, so it wouldn't stop another program from saving one.

### Headcounts add up
**Proved.** In every line, even in a replan's check, `starting` plus `arrivals` minus `departures` equals `ending`. `starting` and
`ending` are the numbers of the department's filled positions on those dates, or 0 if it isn't open then. A department that never has
anyone has no arrivals or departures, and no line reaches across a closure of its code.

**Only tested.** A headcount has the right departments, names and order, and the exact arrivals and departures. A check's headcount is
made from the right rows.

### Teams, approvers and histories
**Proved.** A team has the person's position and all below it, once each, and no others. Reporting lines elsewhere make no difference
to who is in it. The approver's position is the nearest filled one above. A planner's history says just what the position's rows do,
on every day. Its spells are oldest first, each is as long as it can be, and no two overlap unless two rows do.

**Only tested.** The reply names the approver's holder. A history is made from the right rows, so it agrees with each day's chart and
has no trace of a draft or a withdrawn bundle.

### Who may see and do what
**Proved.** The team routes only fetch a manager their own team. For a future date, a manager only gets the approver of a position
that's in their team on that date. If that approver is outside the team, its title, department and superior are left out. A manager
only gets the history of a position that's in their team today. It's made as a planner's is, but of the later days it has just those
on which the position is in their team. Of the past, it has nothing from before a day on which the code had no row.

**Only tested.** A manager gets a history for each position in their team, with all of its past, and it goes by the right reporting
lines. A day with no row lies between any two positions of one code. A manager's replies are the same with and without a draft and
another team's plans. Each token signs in its own account, and each route keeps to the roles, in a test that finds the routes by itself.
No write is saved after its token is revoked or replaced, and neither of those waits for the requests that the token has queued.
slow/floods.py tries that on the built server, with up to 1,500 clients.

### Running the checks
`stet prove` checks the proofs, and `stet test --scripts` runs the tests, which takes several minutes. The tests of the whole server
are in src/scenes, in a file for each topic.
