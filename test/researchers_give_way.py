#!/usr/bin/env python3
"""Holds, logins and sweeps go on in a full archive, while a researcher keeps the server busy."""
import time

from support.archive import fill_with_addresses, new_hold, small_server
from support.researcher_loads import hold_and_sweep_during, never_reading, sending_again_and_again
from support.server import call


def hold_during_searches():
    with sending_again_and_again("/forms/tax/search?limit=1000", {}, 32):
        for n in range(100):
            call("legal", "POST", "/holds", new_hold(n, "appeal"), 201)
            time.sleep(0.05)


with small_server():
    fill_with_addresses()
    hold_during_searches()

long_search = {"where": {"a": {"equals": "a" * 130_000}}}
hold_and_sweep_during(sending_again_and_again("/forms/f/search?limit=1000", {}, 32))
hold_and_sweep_during(never_reading("/forms/f/search?limit=200", {}, 900))
hold_and_sweep_during(never_reading("/forms/large", {}, 900, method="GET"))
hold_and_sweep_during(never_reading("/forms/f/search", long_search, 900, is_cut_short=True))
