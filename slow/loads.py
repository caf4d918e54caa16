#!/usr/bin/env python3
"""Tries the loads that are too slow for test/researchers.py and test/shapes.py. They take minutes,
so the gate leaves this out. Run it as `slow/loads.py tmp/main`."""
import concurrent.futures
import itertools
import os
import pathlib
import sys
import tempfile

sys.path.append(str(pathlib.Path(__file__).resolve().parent.parent / "test"))
from archive import fill_with_addresses, log_in_and_hold, new_archive, new_hold
from researchers import hold_and_sweep_during, sending_again_and_again
from run import call, send, sweep, tokens
from shapes import a_few_numbers, dates_and_numbers, long_texts, small_numbers, sweep_what_is_accepted


def log_out_until_refused(client):
    login = {"name": "researcher", "password": "researcher password"}
    for n in range(25_000):  # Between them, the clients may have 100,000 keys.
        tokens[client] = call(None, "POST", "/login", login)["token"]
        status, _ = send(client, "POST", "/logout", key=f"{client}-{n}")
        if status != 204:
            return status


def hold_and_sweep_after_logouts():
    """Each logout leaves its idempotency key in memory."""
    with new_archive(), concurrent.futures.ThreadPoolExecutor(4) as pool:
        _, addresses = fill_with_addresses()
        assert set(pool.map(log_out_until_refused, "abcd")) == {507}
        for n in range(1000):
            call("legal", "POST", "/holds", new_hold(n, "a" * 4000), 201)
        log_in_and_hold()
        assert sweep()["records_faded"] == addresses + 1


os.environ |= {"PROGRAM": os.path.abspath(sys.argv[1]), "PORT": "18081"}
with tempfile.TemporaryDirectory() as folder:
    os.chdir(folder)
    slow_count = {"where": {"a": {"starts_with": "a" * 1499}}}
    hold_and_sweep_during(sending_again_and_again("/forms/f/count", slow_count, 12))
    hold_and_sweep_after_logouts()
    shapes = [small_numbers, a_few_numbers, dates_and_numbers, long_texts]
    for each in itertools.product(shapes, [False, True], range(2)):
        sweep_what_is_accepted(*each)
