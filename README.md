# Org Chart on Any Date

An HTTP service on Postgres that keeps a company's org chart for every date, past and future.
Planners draft *bundles* of changes that take effect together. A bundle is only approved if the chart
still makes sense on every date from then on, along with all the bundles that are approved already.

## Running it
It needs Postgres 14 or later. This starts it on a development database:

    stet build
    export ADMIN_TOKEN=$(openssl rand -hex 16)
    kit/bin/with-database tmp/main &

In production, set `DATABASE_URL` and `ADMIN_TOKEN`, and as needed `HOST` (127.0.0.1), `PORT` (8080)
and `HOSTS` (the names that it answers to). It creates its own tables, and copies can share them.

    api() { curl -s "127.0.0.1:8080$1" -H "Authorization: Bearer $ADMIN_TOKEN" ${2:+--json} ${2:+"$2"}; echo; }

    api /people '{"name": "Ada"}'
    api /records '{"title": "Founding", "effective_on": "2020-01-01", "changes": [
      {"type": "open_department", "department": "hq", "name": "Head office"},
      {"type": "open_position", "position": "ceo", "title": "CEO", "department": "hq"},
      {"type": "open_position", "position": "cfo", "title": "CFO", "department": "hq", "reports_to": "ceo"},
      {"type": "open_position", "position": "cto", "title": "CTO", "department": "hq", "reports_to": "ceo"},
      {"type": "fill_position", "position": "ceo", "person": 1}]}'
    api /positions/cto/approver    # Ada

    api /bundles '{"title": "Tech under finance", "effective_on": "2099-06-01", "changes": [
      {"type": "set_reporting_line", "position": "cto", "reports_to": "cfo"}]}'
    api /bundles/2/approve '{"revision": 1}'
    api '/team/compare?person=1&from=2020-01-01&to=2099-06-01'

    api /bundles '{"title": "Finance under tech", "effective_on": "2099-04-01", "changes": [
      {"type": "set_reporting_line", "position": "cfo", "reports_to": "cto"}]}'
    api /bundles/3/check

That last bundle is fine in April, but not once June's takes effect:

    {"revision":1,"fits":false,"conflict":{"on":"2099-06-01","problem":{"reason":"reporting_loop","positions":["cto","cfo"]},"bundles":[2]}}

An approval, a record or a withdrawal that doesn't fit gets 409 with such a `conflict`.
src/problem.stet lists the reasons.

## Routes
The roles are manager, planner, personnel and admin, and each may do all that the earlier ones may.

| Role | Route | What it does |
|-|-|-|
| manager | `GET /team?on=` | The caller's position and all below it. Planners may add `person=` |
| | `GET /team/compare?from=&to=` | What differs in that team, with `before` and `after` |
| | `GET /positions/:code/approver?on=` | The nearest filled position above this one |
| planner | `GET /chart?on=`, `GET /chart/compare?from=&to=` | The whole company, or what differs in it |
| | `GET /headcount?from=&to=` | Each department's `starting`, `arrivals`, `departures` and `ending` |
| | `GET /people`, `GET /bundles?status=&from=`, `GET /bundles/:id` | |
| | `POST /bundles`, `PUT /bundles/:id`, `DELETE /bundles/:id` | Drafts: `{title, effective_on, changes}` |
| | `GET /bundles/:id/check` | Whether a draft fits the timeline as it is now |
| personnel | `POST /bundles/:id/approve` | Approves the `{revision}` that the approver read |
| | `POST /bundles/:id/withdraw` | Takes back an approved bundle |
| | `POST /records` | Enters and approves a bundle in one step, on any date |
| | `POST /people`, `PUT /people/:id` | `{name}` |
| admin | `GET /accounts`, `POST /accounts` | `{name, role, person}`. A manager needs a `person` |
| | `POST /accounts/:id/token`, `DELETE /accounts/:id/token` | Replaces or revokes its bearer token |
| anyone | `GET /healthz` | |

`on` is today unless it's given. Lists of people, bundles and accounts take `limit`, and `after` with
the last page's `next`. To retry a write safely, send an `Idempotency-Key` header.

| A change's `type` | Its other fields |
|-|-|
| `open_department`, `rename_department` | `department`, `name` |
| `close_department` | `department` |
| `open_position` | `position`, `title`, `department`, and `reports_to` unless it's at the top |
| `retitle_position` | `position`, `title` |
| `move_position` | `position`, `department` |
| `set_reporting_line` | `position`, and `reports_to` unless it goes to the top |
| `fill_position`, `vacate_position` | `position`, `person` |
| `close_position` | `position` |

## What's proved, checked and tested
**Proved,** for every input:
- No chart that the service works out or shows has a reporting loop, a position in a closed
  department or under a closed position, or a person in two positions. Any loop that it finds is real.
- Every line of a headcount report adds up.
- Given a chart and a position, the team has all the positions below it and no others, and the
  approver is the nearest filled position above it.
- An approval, a record or a withdrawal only succeeds after a replay of the timeline has.

**Checked on every call:** each of a day's changes can be seen in that day's chart, or the bundle is
refused. A chart that's read from the database goes through the same checks as a bundle.

**Only tested:**
- That the replay covers every later bundle, that bundles which fit are accepted, that the saved
  records match the replay, and that each headcount figure is right. The server is compared with a
  plain model over random records and withdrawals.
- That a bundle is saved whole or not at all, through crashes and lost replies.
- That approvals which race, even on two copies of the server, can't make a loop.
- What each role may see and do, and comparisons of dates.

With 10,000 positions and 100,000 past changes, reading a chart or approving a future change took
under 0.1 s. A record that was dated before all of those changes took about 1 s.
