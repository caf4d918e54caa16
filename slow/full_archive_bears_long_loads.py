#!/usr/bin/env python3
"""Holds and sweeps go on in a full archive, under loads and shapes of record that take too many
minutes for the gate. Run it as `slow/full_archive_bears_long_loads.py tmp/main`."""
import concurrent.futures
import itertools
import pathlib
import sys

sys.path.append(str(pathlib.Path(__file__).resolve().parent.parent / "test"))
from support.archive import date, fill, fill_with_addresses, log_in_and_hold, new_hold, small_server, sweep
from support.drawn_shapes import a_few_numbers, dates_and_numbers, long_texts, small_numbers
from support.drawn_shapes import sweep_what_is_accepted
from support.researcher_loads import hold_and_sweep_during, sending_again_and_again
from support.server import call, log_in, request, run_by_hand, send, send_all


def log_out_until_refused(client, keys):
    for n in keys:
        log_in("researcher", who=client)
        status, _ = send(client, "POST", "/logout", key=f"{client}-{n}")
        if status != 204:
            return status


def hold_and_sweep_after_logouts():
    """Each logout leaves its idempotency key in memory."""
    with small_server(), concurrent.futures.ThreadPoolExecutor(4) as pool:
        _, addresses = fill_with_addresses()

        # An account may have this many. The clients share them, since the memory for one's login
        # can get the others refused early, and the last then has to use up the room alone.
        keys = iter(range(100_000))
        statuses = list(pool.map(log_out_until_refused, "abcd", [keys] * 4))
        assert statuses == [507] * 4, statuses
        for n in range(1000):
            call("legal", "POST", "/holds", new_hold(n, "a" * 4000), 201)
        log_in_and_hold()
        assert sweep()["records_faded"] == addresses + 1


def sweep_rows_that_hardly_grow(letters, zeros):
    """After a restart their blocks are all of one size, and the sweep moves them all to the next."""
    steps = [{"event": "closed", "keep": {"band": 10000}}]
    numbers = [{"name": f"f{n}", "kind": "number", "steps": steps} for n in range(zeros)]
    record = {"case": "c1", "values": {"a": "a" * letters} | {field["name"]: 0 for field in numbers}}
    with small_server() as server:
        call("officer", "PUT", "/forms/f", {"fields": [{"name": "a", "kind": "text"}] + numbers}, 201)
        date("c1", "8000-01-01")
        count = fill("f", record)
        sweep()
        server.kill_and_restart()
        count += fill("f", record)
        holds = (request("legal", "POST", "/holds", new_hold(n, "a" * 1700), f"k{n}") for n in itertools.count())
        assert {status for status, _ in send_all(holds)} == {201, 507}
        date("c1", "2020-01-01")
        assert sweep()["records_faded"] == count


with run_by_hand(port=18081):
    slow_count = {"where": {"a": {"starts_with": "a" * 1499}}}
    hold_and_sweep_during(sending_again_and_again("/forms/f/count", slow_count, 12))
    hold_and_sweep_after_logouts()
    sweep_rows_that_hardly_grow(letters=150, zeros=8)
    sweep_rows_that_hardly_grow(letters=750, zeros=30)
    shapes = [small_numbers, a_few_numbers, dates_and_numbers, long_texts]
    for each in itertools.product(shapes, [False, True], range(2)):
        sweep_what_is_accepted(*each)
