#!/usr/bin/env python3
"""The routes work on the largest form and the longest text, in many records or in many versions."""
from support.archive import correct, date, sweep
from support.server import call, running_server

NAMES = [f"{n:064}" for n in range(200)]
BANDS = [{"event": "e", "keep": {"band": 2**n}} for n in range(1, 21)]
LARGEST_FORM = {
    "fields": [{"name": name, "kind": "number", "steps": BANDS} for name in NAMES],
    "computed": [{"name": f"c{n}", "add": NAMES} for n in range(50)],
}
LONGEST_TEXT = {"a": "x" * 131_000}


def text_form(prefixes):
    steps = [{"event": "e", "keep": {"prefix": length}} for length in prefixes]
    return {"fields": [{"name": "a", "kind": "text", "steps": steps}]}


def use_many_records(name, form, values, count):
    call("officer", "PUT", f"/forms/{name}", form, 201)
    for _ in range(count):
        call("officer", "POST", f"/forms/{name}/records", {"case": name, "values": values}, 201)
    date(name, "2020-01-01", "e")

    named = form["fields"] + form.get("computed", [])
    search = {"where": {f["name"]: {"from": 0} for f in named if f.get("kind") != "text"}}
    assert call("officer", "GET", "/preview?limit=1000")["records"]
    assert call("officer", "GET", f"/cases/{name}/records?limit=1000")["records"]
    assert call("researcher", "POST", f"/forms/{name}/search?limit=1000", search)["definite"]
    assert sweep()["records_faded"] == count
    assert call("researcher", "POST", f"/forms/{name}/count", search)["definite"] == count


def use_many_versions(name, form, values, count):
    call("officer", "PUT", f"/forms/{name}", form, 201)
    record = {"case": name, "values": values}
    ids = [call("officer", "POST", f"/forms/{name}/records", record, 201)["id"] for _ in range(count)]
    for id in ids:
        for version in range(1, 19):
            correct(id, version, values=values)
    date(name, "2020-01-01", "e")
    once = record | {"once": True}
    assert call("officer", "POST", f"/forms/{name}/records", once)["id"] == min(ids)

    assert len(call("officer", "GET", "/preview?limit=1000")["records"][0]["earlier"]) == 18
    assert len(call("legal", "GET", f"/records/{ids[0]}/versions")["versions"]) == 19
    assert sweep()["records_faded"] == count
    assert call("officer", "POST", f"/forms/{name}/records", once, 409)["id"] == min(ids)

    # Each of these values is cut, by what 19 versions show.
    before = call("legal", "GET", f"/records/{ids[0]}")["values"]
    assert correct(ids[0], 19, values=values)["values"] == before
    assert len(call("legal", "GET", f"/records/{ids[0]}/versions")["versions"]) == 20


with running_server() as server:
    use_many_records("largest-form", LARGEST_FORM, dict.fromkeys(NAMES, 10**15), 1000)
    use_many_records("longest-text", text_form([130_000]), LONGEST_TEXT, 300)
    server.stop_cleanly()

with running_server():
    use_many_versions("largest-form", LARGEST_FORM, dict.fromkeys(NAMES, 10**15 - 1), 20)
    use_many_versions("longest-text", text_form(range(130_020, 130_000, -1)), LONGEST_TEXT, 20)
