#!/usr/bin/env python3
"""A full archive takes 1,000 holds of any kind, whichever writes filled it."""
import itertools
import json
import random

from support.archive import TAX, fill, fill_with_addresses, log_in_and_hold, small_server, sweep
from support.server import call, request, send_all

LARGEST = {"case": "c1", "values": {"address": "a" * 131_000}}


def hold_with_the_longest_reason():
    with small_server() as server:
        id, addresses = fill_with_addresses()
        hold = {"scope": {"case": "c1"}, "reason": "a" * 4000}
        holds = [call("legal", "POST", "/holds", hold, 201, key)["id"] for key in [None, "k"]]
        server.kill_and_restart()
        assert all(call("legal", "GET", f"/holds/{each}")["reason"] == "a" * 4000 for each in holds)
        assert sweep()["records_faded"] == addresses
        income = call("legal", "GET", f"/records/{id}")["values"]["income"]
        assert income == {"state": "exact", "value": 52340}


def send_until_full(requests):
    assert {status for status, _ in send_all(requests)} - {200, 201} == {507}


def fill_with_filings():
    fill("tax", LARGEST)


def fill_with_corrections():
    ids = [call("officer", "POST", "/forms/tax/records", LARGEST, 201)["id"] for _ in range(96)]
    send_until_full(
        request("officer", "POST", f"/records/{id}/corrections", {"version": n, "reason": "amended", "case": "c2"})
        for n in range(1, 20)
        for id in ids
    )


def fill_with_forms():
    steps = [{"event": "e" * 64, "keep": "nothing"}] * 4
    form = {"fields": [{"name": f"{n:064}", "kind": "text", "steps": steps} for n in range(100)]}
    send_until_full(request("officer", "PUT", f"/forms/f{n}", form) for n in itertools.count())


def fill_with_events():
    paths = (f"/cases/{n:064}/events/{n:064}" for n in itertools.count())
    send_until_full(request("officer", "PUT", path, {"on": "2020-01-01"}) for path in paths)


def fill_with_idempotency_keys():
    """Each of these has its reply stored, which lists 20 events."""
    send_until_full(
        request("officer", "PUT", f"/cases/c1/events/{n % 20:064}", {"on": "2020-01-01"}, f"k{n}")
        for n in itertools.count()
    )


def place_any_hold_after(fill_archive):
    draw = random.Random(fill_archive.__name__)
    with small_server():
        call("officer", "PUT", "/forms/tax", TAX, 201)
        id = call("officer", "POST", "/forms/tax/records", LARGEST, 201)["id"]
        fill_archive()

        holds = []
        for n in range(1000):
            letter = draw.choice('a"\0é€😀')
            size = draw.choice([4000, draw.randint(4, 4000)])
            scope = draw.choice([{"record": id}, {"case": f"{n:064}"}, {"subject": f"s{n}"}])
            holds.append({"scope": scope, "reason": letter * (size // len(letter.encode()))})

        keys = [draw.choice([None, f"k{n}"]) for n in range(1000)]
        replies = send_all(request("legal", "POST", "/holds", *each) for each in zip(holds, keys))
        for hold, (status, text) in zip(holds, replies, strict=True):
            assert status == 201 and json.loads(text)["reason"] == hold["reason"], (fill_archive, text)
        log_in_and_hold()


hold_with_the_longest_reason()
place_any_hold_after(fill_with_filings)
place_any_hold_after(fill_with_corrections)
place_any_hold_after(fill_with_forms)
place_any_hold_after(fill_with_events)
place_any_hold_after(fill_with_idempotency_keys)
