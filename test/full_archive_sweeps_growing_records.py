#!/usr/bin/env python3
"""Small numbers take more memory once they're bands. A sweep of a full archive of them finishes,
and a step whose sweep wouldn't fit is refused."""
from support.archive import date, fill, log_in_and_hold, small_server, sweep
from support.server import call

STEPS = [{"event": "closed", "keep": {"band": 10000}}]
RECORD = {"case": "c1", "values": {f"f{n}": 0 if n % 5 else 52340 for n in range(100)}}


def wide(steps):
    return {"fields": [{"name": name, "kind": "number", "steps": steps} for name in RECORD["values"]]}


def sweep_wide_records():
    with small_server() as server:
        call("officer", "PUT", "/forms/wide", wide(STEPS), 201)
        date("c1", "2020-01-01")
        count = fill("wide", RECORD)
        assert count >= 100_000, count
        assert sweep()["records_faded"] == count

        search = {"where": {"f0": {"equals": 52340}}}
        assert call("researcher", "POST", "/forms/wide/count", search) == {"definite": 0, "possible": count}
        log_in_and_hold()
        server.kill_and_restart()
        log_in_and_hold()


def add_steps_too_late():
    with small_server():
        form = call("officer", "PUT", "/forms/wide", wide([]), 201)
        date("c1", "2020-01-01")
        fill("wide", RECORD)
        call("officer", "PUT", "/forms/wide", wide(STEPS), 507)
        assert call("officer", "GET", "/forms/wide") == form


sweep_wide_records()
add_steps_too_late()
