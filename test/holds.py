#!/usr/bin/env python3
"""Places holds in a full archive, on the built server. It starts as run.py does."""
from archive import fill_with_addresses, new_archive
from run import call, sweep


def hold_with_the_longest_reason():
    with new_archive() as restart:
        id, addresses = fill_with_addresses()
        hold = {"scope": {"case": "c1"}, "reason": "a" * 4000}
        holds = [call("legal", "POST", "/holds", hold, 201, key)["id"] for key in [None, "k"]]
        restart()
        assert all(call("legal", "GET", f"/holds/{each}")["reason"] == "a" * 4000 for each in holds)
        assert sweep()["records_faded"] == addresses
        income = call("legal", "GET", f"/records/{id}")["values"]["income"]
        assert income == {"state": "exact", "value": 52340}


hold_with_the_longest_reason()
