"""Helpers for the scripts that fill the built server's memory, under a limit of 200 MB."""
import collections
import contextlib
import itertools
import json
import os
import socket
import tempfile
import time

from run import call, log_in, start, tokens

TAX = {"fields": [
    {"name": "income", "kind": "number", "steps": [
        {"event": "closed", "years": 2, "keep": {"band": 10000}},
        {"event": "closed", "years": 10, "keep": "nothing"}]},
    {"name": "address", "kind": "text", "steps": [
        {"event": "closed", "years": 2, "keep": {"prefix": 3}}]},
]}


@contextlib.contextmanager
def new_archive():
    """Runs a server on an empty folder, and gives a function that kills and restarts it."""
    with tempfile.TemporaryDirectory(dir=".") as folder:
        server = start(DATA=folder, STET_MEMORY="200M")

        def restart():
            nonlocal server
            server.kill()
            server.wait()
            server = start(DATA=folder, STET_MEMORY="200M")

        try:
            for name in ["root", "officer", "legal", "researcher"]:
                log_in(name)
            yield restart
        finally:
            server.kill()
            server.wait()


def connect():
    return socket.create_connection(("127.0.0.1", int(os.environ["PORT"])), timeout=60)


def request(who, method, path, body, key=None):
    """Returns a request's bytes."""
    text = json.dumps(body, separators=(",", ":"))
    lines = [f"{method} {path} HTTP/1.1", "host: 127.0.0.1", f"authorization: Bearer {tokens[who]}"]
    lines += ["content-type: application/json", f"content-length: {len(text)}"]
    lines += [f"idempotency-key: {key}"] if key else []
    return "\r\n".join(lines + ["", text]).encode()


def read_reply(stream):
    status, length = int(stream.readline().split()[1]), 0
    while line := stream.readline().strip():
        if line.startswith(b"content-length:"):
            length = int(line.split(b":")[1])
    return status, stream.read(length)


def send_all(requests, at_once=32):
    """Yields the reply to each request, until some get 507. It's much faster than `send`."""
    requests = iter(requests)
    with contextlib.ExitStack() as stack:
        sockets = [stack.enter_context(connect()) for _ in range(at_once)]
        streams = [stack.enter_context(each.makefile("rb")) for each in sockets]
        while group := list(itertools.islice(requests, at_once)):
            for each, sent in zip(sockets, group):
                each.sendall(sent)
            replies = [read_reply(stream) for stream in streams[:len(group)]]
            yield from replies
            if any(status == 507 for status, _ in replies):
                return


def fill(form, record):
    """Files copies of a record until one that's sent alone gets 507. Returns how many were filed."""
    copies = itertools.repeat(request("officer", "POST", f"/forms/{form}/records", record))
    statuses = collections.Counter(status for status, _ in send_all(copies))
    time.sleep(2)  # The server frees what those connections used.
    statuses.update(status for status, _ in send_all(copies, 1))
    assert set(statuses) <= {201, 507}, statuses
    return statuses[201]


def date(case, on, event="closed"):
    call("officer", "PUT", f"/cases/{case}/events/{event}", {"on": on})


def fill_with_addresses():
    """Makes the owner's full archive. Returns the id of its one income, and how many addresses."""
    call("officer", "PUT", "/forms/tax", TAX, 201)
    income = {"case": "c1", "values": {"income": 52340}}
    id = call("officer", "POST", "/forms/tax/records", income, 201)["id"]
    date("c1", "2010-01-01")
    date("c2", "2020-01-01")
    addresses = fill("tax", {"case": "c2", "values": {"address": "a" * 1500}})
    assert addresses >= 55_000, addresses
    return id, addresses


def new_hold(n, reason):
    return {"scope": {"subject": f"s{n}"}, "reason": reason}


def log_in_and_hold():
    login = {"name": "legal", "password": "legal password"}
    tokens["legal"] = call(None, "POST", "/login", login)["token"]
    call("legal", "POST", "/holds", new_hold(0, "a" * 4000), 201)
