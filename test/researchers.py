#!/usr/bin/env python3
"""Places holds in a full archive while a researcher keeps the built server busy. It starts as run.py
does."""
import concurrent.futures
import contextlib
import threading
import time

from archive import fill_with_addresses, new_archive, new_hold
from run import call, send


@contextlib.contextmanager
def sending_again_and_again(path, body, connections):
    done = threading.Event()

    def keep_sending():
        statuses = set()
        while not done.is_set():
            statuses.add(send("researcher", "POST", path, body)[0])
        return statuses

    with concurrent.futures.ThreadPoolExecutor(connections) as pool:
        clients = [pool.submit(keep_sending) for _ in range(connections)]
        try:
            yield
        finally:
            done.set()
    statuses = set().union(*(client.result() for client in clients))
    assert statuses in [{200}, {200, 503}], statuses


def hold_during_searches():
    with sending_again_and_again("/forms/tax/search?limit=1000", {}, 32):
        for n in range(100):
            call("legal", "POST", "/holds", new_hold(n, "appeal"), 201)
            time.sleep(0.05)


with new_archive():
    fill_with_addresses()
    hold_during_searches()
