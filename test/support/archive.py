"""What officers and legal staff do in the scripts, and ways to fill the archive."""
import collections
import itertools
import time

from support.server import call, log_in, request, running_server, send_all

TAX = {"fields": [
    {"name": "income", "kind": "number", "steps": [
        {"event": "closed", "years": 2, "keep": {"band": 10000}},
        {"event": "closed", "years": 10, "keep": "nothing"}]},
    {"name": "address", "kind": "text", "steps": [
        {"event": "closed", "years": 2, "keep": {"prefix": 3}}]},
]}


def small_server():
    """It has the least memory limit that README.md allows."""
    return running_server(STET_MEMORY="200M")


def date(case, on, event="closed"):
    call("officer", "PUT", f"/cases/{case}/events/{event}", {"on": on})


def correct(id, version, key=None, **changes):
    body = {"version": version, "reason": "mistake"} | changes
    return call("officer", "POST", f"/records/{id}/corrections", body, key=key)


def sweep():
    path = "/sweeps/" + call("officer", "POST", "/sweeps", status=202)["id"]
    for _ in range(1200):
        report = call("officer", "GET", path)
        if "finished_at" in report:
            return report
        time.sleep(0.05)
    raise AssertionError("the sweep didn't finish")


def fill(form, record):
    """Files copies of a record until one that's sent alone gets 507. Returns how many were filed."""
    copies = itertools.repeat(request("officer", "POST", f"/forms/{form}/records", record))
    statuses = collections.Counter(status for status, _ in send_all(copies))
    time.sleep(2)  # The server frees what those connections used.
    statuses.update(status for status, _ in send_all(copies, 1))
    assert set(statuses) <= {201, 507}, statuses
    return statuses[201]


def fill_with_addresses():
    """Files one income and then addresses, all overdue. Returns its id, and how many of those."""
    call("officer", "PUT", "/forms/tax", TAX, 201)
    income = {"case": "c1", "values": {"income": 52340}}
    id = call("officer", "POST", "/forms/tax/records", income, 201)["id"]
    date("c1", "2010-01-01")
    date("c2", "2020-01-01")
    addresses = fill("tax", {"case": "c2", "values": {"address": "a" * 1500}})
    assert addresses >= 55_000, addresses
    return id, addresses


def new_hold(n, reason):
    return {"scope": {"subject": f"s{n}"}, "reason": reason}


def log_in_and_hold():
    log_in("legal")
    call("legal", "POST", "/holds", new_hold(0, "a" * 4000), 201)
