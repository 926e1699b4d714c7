#!/usr/bin/env python3
"""Runs two copies of the built server on one database, with a large company and the largest
bundles and replans, and races approvals and moves between them."""
import datetime
import json
import os
import subprocess
import threading
import time
import urllib.error
import urllib.request
from concurrent.futures import ThreadPoolExecutor

TOKEN = "the-admin-token-for-this-script"
PORTS = [int(os.environ["PORT"]), int(os.environ["PORT"]) + 1]
POSITIONS = 20_000  # Also the most changes that a bundle may have.
PEOPLE = 2_000
PLANS = 30


def call(method, path, body=None, port=PORTS[0], token=TOKEN):
    request = urllib.request.Request(
        f"http://127.0.0.1:{port}{path}",
        method=method,
        data=None if body is None else json.dumps(body).encode(),
        headers={"Authorization": f"Bearer {token}", "Content-Type": "application/json"},
    )
    try:
        with urllib.request.urlopen(request, timeout=60) as reply:
            return reply.status, reply.read()
    except urllib.error.HTTPError as refusal:
        return refusal.code, refusal.read()


def expect(status, method, path, body=None, token=TOKEN):
    got, text = call(method, path, body, token=token)
    assert got == status, (method, path, got, text[:300])
    return json.loads(text)


def day(offset):
    return str(datetime.date.today() + datetime.timedelta(days=offset))


def bundle(offset, changes):
    return {"title": "A plan", "effective_on": day(offset), "changes": changes}


def change(kind, number, **fields):
    return {"type": kind, "position": f"p{number}", **fields}


def report(number, boss):
    return change("set_reporting_line", number, reports_to=f"p{boss}")


def wait_for(port):
    for _ in range(300):
        try:
            return call("GET", "/healthz", port=port)
        except OSError:
            time.sleep(0.1)
    raise SystemExit("the server didn't start")


def build_one_long_chain(pool):
    list(pool.map(lambda n: expect(201, "POST", "/people", {"name": f"No. {n}"}), range(PEOPLE)))
    departments = [{"type": "open_department", "department": code, "name": code} for code in "ab"]
    chain = [
        change("open_position", n, title="x" * 200, department="a",
               reports_to=f"p{n - 1}" if n else None)
        for n in reversed(range(POSITIONS))
    ]
    hires = [change("fill_position", n, person=n + 1) for n in range(PEOPLE)]
    for offset, changes in [(-30, departments), (-20, chain), (-10, hires)]:
        expect(201, "POST", "/records", bundle(offset, changes))
    for n in range(PLANS):
        expect(201, "POST", "/records", bundle(10 + n, [change("move_position", n, department="b")]))


def approve_the_largest_bundle(_):
    titles = [change("retitle_position", n, title="Clerk") for n in range(POSITIONS)]
    expect(400, "POST", "/bundles", bundle(5, titles + titles[:1]))
    path = f"/bundles/{expect(201, 'POST', '/bundles', bundle(5, titles))['id']}"
    assert expect(200, "PUT", path, {**bundle(6, titles), "revision": 1})["revision"] == 2
    assert expect(200, "GET", path)["changes"] == titles
    assert expect(200, "GET", f"{path}/check")["fits"]
    expect(200, "POST", f"{path}/approve", {"revision": 2})
    expect(200, "POST", f"{path}/withdraw")
    expect(201, "POST", "/records", bundle(5, titles))


def refuse_the_longest_loop(_):
    refusal = expect(409, "POST", "/records", bundle(2, [report(0, POSITIONS - 1)]))
    assert len(refusal["conflict"]["problem"]["positions"]) == POSITIONS


def read_every_report(_):
    period = f"from={day(0)}&to=9999-12-31"
    for path in ["/chart", "/team?person=1", f"/chart/compare?{period}",
                 f"/team/compare?person=1&{period}"]:
        assert len(expect(200, "GET", path)["positions"]) == POSITIONS
    found = expect(200, "GET", f"/positions/p{POSITIONS - 1}/approver")
    assert found["approver"]["holder"]["id"] == PEOPLE
    a, b = expect(200, "GET", f"/headcount?{period}")["departments"]
    assert (a["starting"], a["departures"], a["ending"]) == (PEOPLE, PLANS, PEOPLE - PLANS)
    assert (b["starting"], b["arrivals"], b["ending"]) == (0, PLANS, PLANS)


def read_many_at_once(pool):
    list(pool.map(lambda n: expect(200, "GET", f"/team?person={n + 1}"), range(32)))


def read_the_deepest_history(_):
    account = expect(201, "POST", "/accounts", {"name": "Top", "role": "manager", "person": 1})
    token = expect(201, "POST", f"/accounts/{account['id']}/token")["token"]
    expect(201, "POST", "/records", bundle(45, [change("set_reporting_line", 1)]))
    expect(201, "POST", "/records", bundle(47, [report(1, 0)]))

    def runs_seen(token):
        spells = expect(200, "GET", f"/positions/p{POSITIONS - 1}/history", token=token)["spells"]
        return [(spell["from"], spell["through"]) for spell in spells]

    assert runs_seen(TOKEN) == [(day(-20), day(4)), (day(5), None)]
    assert runs_seen(token) == [(day(-20), day(4)), (day(5), day(44)), (day(47), None)]


def race_halves_of_a_loop(pool):
    for n in range(POSITIONS, POSITIONS + 10, 2):
        peers = [change("open_position", m, title="Peer", department="a") for m in (n, n + 1)]
        expect(201, "POST", "/records", bundle(100, peers))
        halves = [bundle(101, [report(n, n + 1)]), bundle(102, [report(n + 1, n)])]
        ids = [expect(201, "POST", "/bundles", half)["id"] for half in halves]
        replies = pool.map(
            lambda id, port: call("POST", f"/bundles/{id}/approve", {"revision": 1}, port), ids, PORTS)
        assert sorted(status for status, _ in replies) == [200, 409]


def check_and_replan(body):
    period = f"from={day(-40)}&to=9999-12-31"
    verdict = expect(200, "POST", f"/replans/check?{period}", body)
    done = expect(200, "POST", "/replans", body)
    assert verdict["headcount"] == expect(200, "GET", f"/headcount?{period}")
    return done, len(verdict["differences"]["positions"])


def carry_out_the_largest_replans(_):
    titles = [change("retitle_position", n % POSITIONS, title="Aide") for n in range(122_000)]
    largest = {"record": [bundle(50 + n % 2, titles[n::100]) for n in range(100)]}
    assert (8 << 20) - 100_000 < len(json.dumps(largest)) <= 8 << 20
    done, differences = check_and_replan(largest)
    assert differences == POSITIONS
    moves = [{"id": old["id"], "effective_on": day(-5)} for old in done["recorded"]]
    done, differences = check_and_replan({"move": moves})
    assert differences == POSITIONS
    done, differences = check_and_replan({"withdraw": [new["id"] for new in done["moved"]]})
    assert (len(done["withdrawn"]), differences) == (100, 0)


def race_moves_in_opposite_orders(pool):
    ids = [expect(201, "POST", "/records",
                  bundle(150, [change("retitle_position", n, title="Mover")]))["id"] for n in range(3)]
    for offset in range(151, 155):
        moves = [{"id": id, "effective_on": day(offset)} for id in ids]
        (won, reply), (lost, _) = sorted(pool.map(
            lambda listed, port: call("POST", "/replans", {"move": listed}, port),
            [moves, moves[::-1]], PORTS))
        assert (won, lost) == (200, 409)
        ids = [new["id"] for new in json.loads(reply)["moved"]]
        approved = expect(200, "GET", f"/bundles?status=approved&from={day(150)}")["items"]
        assert [each["id"] for each in approved] == ids


def revoke_a_token_that_keeps_writing(pool):
    account = expect(201, "POST", "/accounts", {"name": "Eve", "role": "personnel"})
    path = f"/accounts/{account['id']}/token"
    token = expect(201, "POST", path)["token"]

    def write_until_refused(n):
        record = bundle(200, [change("retitle_position", n, title="Spam")])
        for _ in range(20):
            status, _ = call("POST", "/records", record, PORTS[n % 2], token)
            if status != 201:
                return status
            has_written.set()

    has_written = threading.Event()
    last_statuses = pool.map(write_until_refused, range(4))
    assert has_written.wait(60)
    assert call("DELETE", path)[0] == 204
    assert list(last_statuses) == [401] * 4


servers = [
    subprocess.Popen([os.environ["PROGRAM"]], stderr=open(f"{port}.log", "w"),
                     env={**os.environ, "PORT": str(port), "ADMIN_TOKEN": TOKEN})
    for port in PORTS
]
try:
    for port in PORTS:
        wait_for(port)
    with ThreadPoolExecutor(16) as pool:
        for stage in [build_one_long_chain, approve_the_largest_bundle, refuse_the_longest_loop,
                      read_every_report, read_many_at_once, read_the_deepest_history,
                      race_halves_of_a_loop, carry_out_the_largest_replans,
                      race_moves_in_opposite_orders, revoke_a_token_that_keeps_writing]:
            began = time.monotonic()
            stage(pool)
            print(f"{stage.__name__}: {time.monotonic() - began:.1f} s", flush=True)
finally:
    for server in servers:
        server.terminate()
        server.wait()
