#!/usr/bin/env python3
"""When a full archive's room for holds runs out, the refusal says so, and sweeps and logins go on."""
import itertools
import json
import random

from support.archive import date, fill, fill_with_addresses, log_in_and_hold, new_hold, small_server, sweep
from support.server import call, log_in, request, send_all


def hold_until_refused(holds, at_once):
    """Returns the ids of those that were placed."""
    replies = list(send_all((request("legal", "POST", "/holds", *each) for each in holds), at_once))
    log_in("legal")
    refusals = {(status, json.loads(text)["message"]) for status, text in replies if status != 201}
    assert refusals == {(507, "there's no room, so the hold wasn't placed, and fading goes on")}, refusals
    return [json.loads(text)["id"] for status, text in replies if status == 201]


def place_a_thousand_of_the_longest():
    with small_server():
        fill_with_addresses()
        ids = [call("legal", "POST", "/holds", new_hold(n, "a" * 4000), 201)["id"] for n in range(1000)]
        call("legal", "POST", f"/holds/{ids[0]}/release")


def sweep_when_the_room_has_run_out():
    with small_server():
        id, addresses = fill_with_addresses()
        hold_until_refused(([new_hold(n, "a" * 1000)] for n in range(50_000)), at_once=1)
        assert sweep()["records_faded"] == addresses + 1
        assert call("legal", "GET", f"/records/{id}")["values"]["income"] == {"state": "erased"}
        search = {"where": {"address": {"starts_with": "aaab"}}}
        assert call("researcher", "POST", "/forms/tax/count", search)["possible"] == addresses
        log_in_and_hold()


def sweep_after_all_that_staff_can_store(longest_reason, key_share):
    """These records take over ten times the memory once they're swept."""
    draw = random.Random(longest_reason)
    holds = (
        (new_hold(n, "a" * draw.randint(1, longest_reason)), f"k{n}" if draw.random() < key_share else None)
        for n in itertools.count()
    )

    with small_server() as server:
        steps = [{"event": "closed", "keep": {"band": 10**9}}]
        fields = [{"name": f"f{n}", "kind": "number", "steps": steps} for n in range(200)]
        call("officer", "PUT", "/forms/f", {"fields": fields}, 201)
        date("c1", "2020-01-01")
        count = fill("f", {"case": "c1", "values": {field["name"]: 0 for field in fields}})

        ids = hold_until_refused(holds, at_once=32)
        assert len(ids) >= 1000
        releases = (request("legal", "POST", f"/holds/{id}/release", {}, id) for id in ids)
        assert {status for status, _ in send_all(releases)} == {200}
        server.kill_and_restart()
        hold_until_refused(holds, at_once=32)
        assert sweep()["records_faded"] == count

        sweeps = (request("officer", "POST", "/sweeps", {}, f"k{n}") for n in range(90_000))
        assert {status for status, _ in send_all(sweeps)} == {202}
        log_in("legal")
        sweep()


place_a_thousand_of_the_longest()
sweep_when_the_room_has_run_out()
sweep_after_all_that_staff_can_store(longest_reason=10, key_share=0.5)
sweep_after_all_that_staff_can_store(longest_reason=2000, key_share=1)
