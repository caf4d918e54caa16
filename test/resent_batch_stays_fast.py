#!/usr/bin/env python3
"""A batch of 20,000 is about as fast to send again after each of its records was corrected."""
import json
import time

from support.archive import TAX, small_server
from support.server import call, request, send_all


def filing(case, n, **more):
    body = {"case": case, "subject": f"s{n}", "values": {"income": n}} | more
    return request("officer", "POST", "/forms/tax/records", body)


def file_batch(case, subjects):
    replies = send_all(filing(case, n) for n in subjects)
    return [(n, json.loads(text)["id"]) for n, (_, text) in zip(subjects, replies, strict=True)]


def seconds_to_send_again(case, batch):
    began = time.monotonic()
    replies = list(send_all((filing(case, n, once=True) for n, _ in batch), at_once=1))
    assert [(status, json.loads(text)["id"]) for status, text in replies] == [(200, id) for _, id in batch]
    return time.monotonic() - began


def send_again_after(changes):
    with small_server():
        call("officer", "PUT", "/forms/tax", TAX, 201)
        corrected, untouched = file_batch("c1", range(20_000)), file_batch("c3", range(20_000, 40_000))
        correction = {"version": 1, "reason": "mistake"} | changes
        corrections = (request("officer", "POST", f"/records/{id}/corrections", correction) for _, id in corrected)
        assert {status for status, _ in send_all(corrections)} == {200}

        # The batches take turns, so that a busy machine slows both alike.
        usual = taken = 0
        for at in range(0, 20_000, 200):
            usual += seconds_to_send_again("c3", untouched[at:at + 200])
            taken += seconds_to_send_again(changes.get("case", "c1"), corrected[at:at + 200])
            assert taken < 2 * usual + 2, (taken, usual)


send_again_after({"case": "c2"})
send_again_after({"values": {"income": -1}})
