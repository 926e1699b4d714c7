#!/usr/bin/env python3
"""Revokes and replaces a token while its holder floods the built server. It takes about ten minutes,
so the gate doesn't run it. It needs an empty database:

    stet build && DATA=$(mktemp -d) kit/bin/with-database slow/floods.py tmp/main [FLOOD ...]
"""
import collections
import datetime
import http.client
import json
import os
import subprocess
import sys
import threading
import time

TOKEN = "the-admin-token-for-this-script"
PORT = int(os.environ.get("PORT", 8091))
POSITIONS = 20_000
HEAD_START = 35  # in seconds, as are all times here


def call(method, path, body=None, token=TOKEN):
    connection = http.client.HTTPConnection("127.0.0.1", PORT, timeout=330)
    try:
        connection.request(method, path, body,
                           {"Authorization": f"Bearer {token}", "Content-Type": "application/json"})
        reply = connection.getresponse()
        return reply.status, reply.read()
    except (OSError, http.client.HTTPException):
        return None, b""
    finally:
        connection.close()


def create(path, body=None):
    status, text = call("POST", path, json.dumps(body) if body else None)
    assert status == 201, (path, status, text[:300])
    return json.loads(text)


def bundle(year, changes):
    return {"title": "A plan", "effective_on": f"{year}-01-01", "changes": changes}


def titles(title, count=POSITIONS):
    return [{"type": "retitle_position", "position": f"p{n}", "title": title} for n in range(count)]


CHECK = "/replans/check?from=2020-01-01&to=2099-01-01", {"record": [bundle(2021, titles("Spam", 1))]}


# How long a revocation may take, how many clients there are, and what each sends again and again.
FLOODS = {
    "large": (10, 200, "/records", bundle(2021, titles("Spam"))),
    "small": (10, 1500, "/records", bundle(2021, titles("Spam", 1))),
    "checks": (30, 1500, *CHECK),
    "long-checks": (300, 1500, *CHECK),
}


def found_company():
    create("/records", bundle(2020, [{"type": "open_department", "department": "hq", "name": "HQ"}]))
    create("/records", bundle(2020, [
        {"type": "open_position", "position": f"p{n}", "title": "Clerk", "department": "hq"}
        for n in range(POSITIONS)]))
    for year in range(2050, 2090):
        create("/records", bundle(year, titles(f"Grade {year}")))


def slow_down_replays():
    """Each date on which something closes adds a pass over the chart."""
    def record(n):
        kind = {"type": "close_department"} if n % 2 else {"type": "open_department", "name": "Lab"}
        day = datetime.date(2100, 1, 1) + datetime.timedelta(days=n)
        return {"title": "A plan", "effective_on": str(day), "changes": [{**kind, "department": "lab"}]}

    for first in range(0, 16_000, 100):
        body = json.dumps({"record": [record(n) for n in range(first, first + 100)]})
        assert call("POST", "/replans", body)[0] == 200


def count_saved():
    return int(subprocess.check_output(
        ["psql", os.environ["DATABASE_URL"], "-Atc", "select count(*) from bundle"]))


def add_account(role):
    token_path = f"/accounts/{create('/accounts', {'name': 'Someone', 'role': role})['id']}/token"
    return token_path, create(token_path)["token"]


def end_token_in_flood(name, method, admin_token):
    patience, clients, path, body = FLOODS[name]
    body = json.dumps(body).encode()
    token_path, token = add_account("personnel")
    statuses, is_over = [], threading.Event()

    def send_until_refused():
        while not is_over.is_set():
            status, _ = call("POST", path, body, token)
            statuses.append(status)
            if status == 401:
                return
            time.sleep(0.2)

    senders = [threading.Thread(target=send_until_refused) for _ in range(clients)]
    for sender in senders:
        sender.start()
    time.sleep(HEAD_START)

    before, began = count_saved(), time.monotonic()
    status, _ = call(method, token_path, token=admin_token)
    took, saved = time.monotonic() - began, count_saved()
    is_over.set()
    for sender in senders:
        sender.join()

    print(f"{name}: {method} got {status} in {took:.1f} s, with {saved - before} saved meanwhile. "
          f"The holder got {dict(collections.Counter(statuses))}.", flush=True)
    assert status == (204 if method == "DELETE" else 201) and took < patience
    assert count_saved() == saved and call("POST", path, body, token)[0] == 401


server = subprocess.Popen([sys.argv[1]], stderr=open(os.environ.get("LOG", os.devnull), "w"),
                          env={**os.environ, "PORT": str(PORT), "ADMIN_TOKEN": TOKEN})
try:
    for _ in range(300):
        if call("GET", "/healthz")[0] == 200:
            break
        time.sleep(0.1)
    found_company()
    for name in sys.argv[2:] or FLOODS:
        if name == "long-checks":
            slow_down_replays()
        end_token_in_flood(name, "DELETE", TOKEN)
        end_token_in_flood(name, "POST", add_account("admin")[1])
finally:
    server.terminate()
    server.wait()
