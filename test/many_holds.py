#!/usr/bin/env python3
"""Uses up a full archive's room for holds, on the built server. It starts as run.py does."""
import json

from archive import fill_with_addresses, log_in_and_hold, new_archive, new_hold, request, send_all
from run import call, sweep


def hold_until_refused(holds, at_once):
    """Returns how many were placed."""
    replies = list(send_all((request("legal", "POST", "/holds", *each) for each in holds), at_once))
    call(None, "POST", "/login", {"name": "legal", "password": "legal password"})
    refusals = {(status, json.loads(text)["message"]) for status, text in replies if status != 201}
    assert refusals == {(507, "there's no room, so the hold wasn't placed, and fading goes on")}, refusals
    return sum(status == 201 for status, _ in replies)


def place_a_thousand_of_the_longest():
    with new_archive():
        fill_with_addresses()
        ids = [call("legal", "POST", "/holds", new_hold(n, "a" * 4000), 201)["id"] for n in range(1000)]
        call("legal", "POST", f"/holds/{ids[0]}/release")


def sweep_when_the_room_has_run_out():
    with new_archive():
        id, addresses = fill_with_addresses()
        hold_until_refused(([new_hold(n, "a" * 1000)] for n in range(50_000)), at_once=1)
        assert sweep()["records_faded"] == addresses + 1
        assert call("legal", "GET", f"/records/{id}")["values"]["income"] == {"state": "erased"}
        search = {"where": {"address": {"starts_with": "aaab"}}}
        assert call("researcher", "POST", "/forms/tax/count", search)["possible"] == addresses
        log_in_and_hold()


place_a_thousand_of_the_longest()
sweep_when_the_room_has_run_out()
