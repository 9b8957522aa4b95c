#!/usr/bin/env python3
"""Runs the largest tender and a crowded line through two copies of the built server.

BIDDERS sets the size of the crowd.
"""
import http.client
import json
import os
import subprocess
import time
from collections import Counter
from concurrent.futures import ThreadPoolExecutor
from contextlib import contextmanager
from datetime import datetime, timezone
from decimal import Decimal
from itertools import count

ADMIN = "the-admin-token-for-this-script"
PORTS = [int(os.environ["PORT"]), int(os.environ["PORT"]) + 1]
BIDDERS = int(os.environ.get("BIDDERS", 200))
MOST = 1_000_000_000
requests_sent = count()


def call(token, method, path, body=None, expect=200, key=None):
    """Sends the request to each copy of the server in turn."""
    port = PORTS[next(requests_sent) % len(PORTS)]
    connection = http.client.HTTPConnection("127.0.0.1", port, timeout=60)
    headers = {"authorization": f"Bearer {token}", "content-type": "application/json"}
    if key:
        headers["idempotency-key"] = key
    connection.request(method, path, None if body is None else json.dumps(body), headers)
    reply = connection.getresponse()
    text = reply.read()
    connection.close()
    assert reply.status == expect, f"{method} {path}: {reply.status} {text[:300]}"
    return json.loads(text, parse_float=Decimal)


def at_once(function, items):
    with ThreadPoolExecutor(16) as pool:
        return list(pool.map(function, items))


def wait_until(is_done, seconds=120):
    give_up_at = time.time() + seconds
    while not is_done():
        assert time.time() < give_up_at, "it took too long"
        time.sleep(0.2)


@contextmanager
def timed(what):
    began = time.time()
    yield
    print(f"{time.time() - began:6.2f} s  {what}", flush=True)


def new_account(name, role):
    added = call(ADMIN, "POST", "/accounts", {"name": name, "role": role}, 201)
    return added["id"], call(added["invitation"], "POST", "/token", expect=201)["token"]


def rfc3339(seconds):
    return datetime.fromtimestamp(seconds, timezone.utc).isoformat()


def publish(buyer, lines, max_share_percent, closes_at, key=None):
    return call(buyer, "POST", "/tenders", {
        "title": "Stock",
        "currency": "EUR",
        "deadline": rfc3339(closes_at),
        "max_share_percent": max_share_percent,
        "lines": lines,
    }, 201, key)


def extend(buyer, tender, closes_at, expect=200):
    return call(buyer, "PATCH", f"/tenders/{tender['id']}", {"deadline": rfc3339(closes_at)}, expect)


def report(buyer, tender):
    return call(buyer, "GET", f"/tenders/{tender['id']}/report")["lines"]


def wait_for_awards(buyer, tender, closes_at):
    time.sleep(max(0, closes_at - time.time()))
    with timed("opening"):
        wait_until(lambda: all(line["state"] != "sealed" for line in report(buyer, tender)))


def all_awards(buyer, tender, status=""):
    awards, after = [], ""
    while after is not None:
        page = call(buyer, "GET", f"/awards?tender_id={tender['id']}&status={status}&after={after}")
        awards += page["items"]
        after = page.get("next")
    return awards


def largest_tender(buyer):
    """The most lines, with the longest texts, the largest quantities and the highest prices."""
    _, supplier = new_account("dearest", "supplier")
    line = {"item": "🔩" * 200, "unit": "🔩" * 20, "quantity": MOST}
    bid = {"pack_size": 1, "pack_price": 10_000_000, "delivery_per_pack": 10_000_000, "capacity": MOST}
    closes_at = time.time() + 20
    with timed("publishing 1000 lines"):
        tender = publish(buyer, [line] * 1000, 100, closes_at)
    closes_at += 1
    with timed("bidding on each, while it's extended"), ThreadPoolExecutor(1) as aside:
        extended = aside.submit(lambda: time.sleep(0.2) or extend(buyer, tender, closes_at))
        placed = at_once(lambda each: call(supplier, "PUT", f"/lines/{each['id']}/bid", bid), tender["lines"])
    assert extended.result()["lines"] == tender["lines"]
    assert len(placed) == 1000
    assert call(supplier, "GET", f"/tenders/{tender['id']}/bids")["items"] == placed

    tender_without_bids(buyer)  # This fills the wait for the deadline.
    wait_for_awards(buyer, tender, closes_at)
    with timed("reading the report and the awards"):
        assert [each["awaiting"] for each in report(buyer, tender)] == [MOST] * 1000
        assert [award["cost"] for award in all_awards(buyer, tender)] == [20_000_000 * MOST] * 1000
    assert extend(buyer, tender, time.time() + 60, 409)["code"] == "cannot_extend"
    whole = call(buyer, "GET", f"/tenders/{tender['id']}/report")
    assert str(whole["awaiting_cost"]) == "20000000000000000000.00" and str(whole["confirmed_cost"]) == "0.00"
    assert [each["awaiting_cost"] for each in whole["lines"]] == [20_000_000 * MOST] * 1000


def tender_without_bids(buyer):
    """The most lines are sealed again, first while they're being opened and then once all are."""
    closes_at = time.time() + 2
    tender = publish(buyer, [{"item": "Bolt", "unit": "piece", "quantity": 1}] * 1000, 100, closes_at)
    wait_until(lambda: any(line["state"] != "sealed" for line in report(buyer, tender)))
    closes_at = time.time() + 5
    with timed("extending 1000 lines as they're opened"):
        extend(buyer, tender, closes_at)
    assert all(line["state"] == "sealed" for line in report(buyer, tender)) or time.time() >= closes_at

    wait_for_awards(buyer, tender, closes_at)
    with timed("extending 1000 opened lines"):
        assert extend(buyer, tender, time.time() + 3600)["original_deadline"] == tender["deadline"]
    assert all(line["state"] == "sealed" for line in report(buyer, tender))


def longest_reply():
    """The tender whose reply has the most bytes is retried. JSON takes six for a control character."""
    _, buyer = new_account("\x01" * 100, "buyer")
    line = {
        "item": "\x01" * 200, "unit": "\x01" * 20,
        "quantity": MOST // 2, "max_surplus": MOST // 2, "max_unit_cost": 20_000_000,
    }
    closes_at = time.time() + 3600
    first = publish(buyer, [line] * 1000, 100, closes_at, key="k")
    buyer = call(buyer, "POST", "/token", expect=201)["token"]
    with timed("retrying 1000 lines with a new token"):
        assert at_once(lambda _: publish(buyer, [line] * 1000, 100, closes_at, key="k"), range(2)) == [first] * 2
    assert len(call(buyer, "GET", "/tenders")["items"]) == 1


def crowded_line(buyer):
    """Half of the bidders win 10 units each. They all decline at once, so the others win.

    Half of those are above the ceiling, and only win once it's removed.
    """
    suppliers = at_once(lambda n: new_account(f"supplier {n}", "supplier"), range(BIDDERS))
    tokens, half = dict(suppliers), BIDDERS // 2
    closes_at = time.time() + 5 + BIDDERS / 40
    bolts = {"item": "Bolt", "unit": "piece", "quantity": half * 10, "max_unit_cost": BIDDERS * 3 // 20}
    tender = publish(buyer, [bolts], 50, closes_at)
    line = f"/lines/{tender['lines'][0]['id']}"
    with timed(f"{BIDDERS} bids on one line"):
        at_once(
            lambda n: call(suppliers[n][1], "PUT", f"{line}/bid", {"pack_size": 5, "pack_price": n, "capacity": 10}),
            range(BIDDERS),
        )

    def answer_all(confirmed):
        at_once(
            lambda award: call(tokens[award["supplier_id"]], "POST", f"/awards/{award['id']}/answer", {"confirmed": confirmed}),
            all_awards(buyer, tender, "proposed"),
        )

    wait_for_awards(buyer, tender, closes_at)
    with timed("reading the ranking"):
        assert [bid["supplier_id"] for bid in call(buyer, "GET", f"{line}/ranking")["items"]] == list(tokens)
    with timed(f"{half} declines"):
        answer_all(0)
    assert report(buyer, tender)[0]["uncovered"] > 0
    with timed("removing the ceiling"):
        call(buyer, "PATCH", line, {"max_unit_cost": None})
    with timed(f"{half} confirmations"):
        answer_all(10)

    kept = all_awards(buyer, tender, "confirmed")
    assert [award["supplier_id"] for award in kept] == list(tokens)[half:]
    assert report(buyer, tender)[0]["state"] == "covered"
    with timed("reading the last award"):
        passed_over = call(buyer, "GET", f"/awards/{kept[-1]['id']}")["passed_over"]
    assert Counter(bid["constraint"] for bid in passed_over) == {"declined": half, "capacity": half - 1}


def is_listening(port):
    try:
        http.client.HTTPConnection("127.0.0.1", port).connect()
        return True
    except ConnectionRefusedError:
        return False


servers = [
    subprocess.Popen(
        [os.environ["PROGRAM"]],
        env={**os.environ, "PORT": str(port), "ADMIN_TOKEN": ADMIN},
        stdout=subprocess.DEVNULL,
        stderr=open(f"server-{port}.log", "w"),
    )
    for port in PORTS
]
try:
    wait_until(lambda: all(is_listening(port) for port in PORTS))
    _, buyer_token = new_account("buyer", "buyer")
    longest_reply()
    crowded_line(buyer_token)
    largest_tender(buyer_token)
finally:
    for server in servers:
        server.terminate()
        server.wait()
