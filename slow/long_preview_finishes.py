#!/usr/bin/env python3
"""Previews an archive that takes over a minute to read through. Filing it takes several minutes,
so the gate leaves this out. Run it as `slow/long_preview_finishes.py tmp/main`."""
import itertools
import pathlib
import sys

sys.path.append(str(pathlib.Path(__file__).resolve().parent.parent / "test"))
from support.archive import date
from support.server import call, request, run_by_hand, running_server, send_all


def preview_a_large_archive():
    steps = [{"event": "closed", "years": n, "keep": {"band": 2**n}} for n in range(1, 21)]
    fields = [{"name": f"f{n}", "kind": "number", "steps": steps} for n in range(200)]
    call("officer", "PUT", "/forms/f", {"fields": fields}, 201)
    date("c1", "9000-01-01")
    filing = request("officer", "POST", "/forms/f/records", {"case": "c1", "values": {"f0": 5}})
    assert {status for status, _ in send_all(itertools.repeat(filing, 400_000))} == {201}

    # As on most days, too little is due to fill a page, so it has to read every record.
    due = call("officer", "POST", "/forms/f/records", {"case": "c2", "values": {"f0": 5}}, 201)["id"]
    date("c2", "8000-01-01")
    preview = call("officer", "GET", "/preview?on=8001-01-01", timeout=900)
    assert [record["id"] for record in preview["records"]] == [due] and "next" not in preview


with run_by_hand(port=18080), running_server():
    preview_a_large_archive()
