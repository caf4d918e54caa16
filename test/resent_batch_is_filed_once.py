#!/usr/bin/env python3
"""A batch of 1,000 that stopped after 600 is filed once, though several clients resend it at once."""
import concurrent.futures
import json

from support.server import call, running_server, send


def send_a_batch_again():
    call("officer", "PUT", "/forms/batch", {"fields": [{"name": "n", "kind": "number"}]}, 201)
    batch = [{"case": "c4", "subject": f"t{n}", "values": {"n": n}} for n in range(1000)]
    first = [call("officer", "POST", "/forms/batch/records", each, 201)["id"] for each in batch[:600]]

    def send_all(_):
        return [send("officer", "POST", "/forms/batch/records", each | {"once": True}) for each in batch]

    with concurrent.futures.ThreadPoolExecutor(4) as pool:
        replies = list(zip(*pool.map(send_all, range(4))))
    for n, copies in enumerate(replies):
        assert sorted(status for status, _ in copies) == [200, 200, 200, 200 if n < 600 else 201]
        (id,) = {json.loads(text)["id"] for _, text in copies}
        assert n >= 600 or id == first[n]
    assert call("researcher", "POST", "/forms/batch/count", {})["definite"] == 1000


with running_server():
    send_a_batch_again()
