#!/usr/bin/env python3
"""Checks the built server on records that have as many versions as they may: with memory full of
them, and at their largest."""
import concurrent.futures
import json

from run import sweep_when_memory_is_full
from support.archive import correct, date, sweep
from support.server import call, running_server, send


def file_with_versions(record):
    """Files a record and gives it 20 versions, or as many as there's room for. Returns how many."""
    status, text = send("officer", "POST", "/forms/f/records", record)
    versions = 0
    while status in (200, 201):
        versions += 1
        if versions == 20:
            return versions
        change = {"version": versions, "reason": "amended", "subject": "s1"}
        status, text = send("officer", "POST", f"/records/{json.loads(text)['id']}/corrections", change)
    assert status in (503, 507), (status, text)
    return versions


def fill_memory(record):
    count = 0
    while (versions := file_with_versions(record)) == 20:
        count += 1
    return count + (versions > 0)


def file_small_records(record):
    """A batch of these has few bytes of values, but thousands of versions."""
    small = record | {"values": {"secret": record["values"]["secret"]}}
    with concurrent.futures.ThreadPoolExecutor(4) as pool:
        assert set(pool.map(file_with_versions, [small] * 300)) == {20}
    return 300


def texts(count, size):
    step = {"event": "filed", "keep": {"prefix": size - 1}}
    fields = [{"name": f"f{n}", "kind": "text", "steps": [step]} for n in range(count)]
    return fields, {field["name"]: "x" * size for field in fields}


def use_every_route_on(name, form, values, count):
    call("officer", "PUT", f"/forms/{name}", form, 201)
    record = {"case": name, "values": values}
    ids = [call("officer", "POST", f"/forms/{name}/records", record, 201)["id"] for _ in range(count)]
    for id in ids:
        for version in range(1, 19):
            correct(id, version, values=values)
    date(name, "2020-01-01", "e")
    once = record | {"once": True}
    assert call("officer", "POST", f"/forms/{name}/records", once)["id"] == min(ids)

    assert len(call("officer", "GET", "/preview?limit=1000")["records"][0]["earlier"]) == 18
    assert len(call("legal", "GET", f"/records/{ids[0]}/versions")["versions"]) == 19
    assert sweep()["records_faded"] == count
    assert call("officer", "POST", f"/forms/{name}/records", once, 409)["id"] == min(ids)

    # Each of these values is cut, by what 19 versions show.
    before = call("legal", "GET", f"/records/{ids[0]}")["values"]
    assert correct(ids[0], 19, values=values)["values"] == before
    assert len(call("legal", "GET", f"/records/{ids[0]}/versions")["versions"]) == 20


def use_the_largest_inputs():
    names = [f"{n:064}" for n in range(200)]
    steps = [{"event": "e", "keep": {"band": 2**n}} for n in range(1, 21)]
    fields = [{"name": name, "kind": "number", "steps": steps} for name in names]
    computed = [{"name": f"c{n}", "add": names} for n in range(50)]
    values = {name: 10**15 - 1 for name in names}
    use_every_route_on("largest-form", {"fields": fields, "computed": computed}, values, 20)

    steps = [{"event": "e", "keep": {"prefix": 130_020 - n}} for n in range(20)]
    fields = [{"name": "a", "kind": "text", "steps": steps}]
    use_every_route_on("longest-text", {"fields": fields}, {"a": "x" * 131_000}, 20)


sweep_when_memory_is_full(*texts(1, 131_000), fill_memory)
sweep_when_memory_is_full(*texts(199, 640), fill_memory)
sweep_when_memory_is_full(*texts(1, 131_000), file_small_records)

with running_server():
    use_the_largest_inputs()
