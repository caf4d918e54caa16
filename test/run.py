#!/usr/bin/env python3
"""Checks the built server for what a simulation can't show: the bytes of its real files, the
largest forms and records, and a full memory."""
import datetime
import pathlib

from support.archive import correct, date, small_server, sweep
from support.server import call, running_server, send


def is_in_files(*spellings):
    contents = [path.read_bytes() for path in pathlib.Path().rglob("*") if path.is_file()]
    return any(spelling in each for spelling in spellings for each in contents)


def is_number_in_files(n):
    """The store writes a number's significant bytes, lowest first."""
    return is_in_files(str(n).encode(), n.to_bytes(8, "little").rstrip(b"\0"))


def is_date_in_files(text):
    """The store writes a date as its days since 1970. Thousands of years on, that's a marker and
    three bytes, which are enough not to be there by chance."""
    days = (datetime.date.fromisoformat(text) - datetime.date(1970, 1, 1)).days
    return is_in_files(text.encode(), b"\x1a" + days.to_bytes(3, "little"))


def fade_a_record():
    income, held_income = 918_273_645_546, 564_738_291_928
    call("officer", "PUT", "/forms/tax", {
        "fields": [
            {"name": "income", "kind": "number", "steps": [{"event": "closed", "keep": {"band": 10**9}}]},
            {"name": "address", "kind": "text", "steps": [{"event": "closed", "keep": {"prefix": 3}}]},
        ],
        "computed": [{"name": "total", "add": ["income"]}],
    }, 201)
    record = {"case": "c1", "values": {"income": income, "address": "12 Quince Lane"}}
    faded = call("officer", "POST", "/forms/tax/records", record, 201, key="k1")["id"]
    record = {"case": "c1", "values": {"income": held_income}}
    held = call("officer", "POST", "/forms/tax/records", record, 201)["id"]
    call("legal", "POST", "/holds", {"scope": {"record": held}, "reason": "appeal"}, 201)
    date("c1", "2020-01-01")
    call("officer", "GET", "/preview")
    call("researcher", "POST", "/forms/tax/search", {"where": {"total": {"equals": income}}}, key="k2")

    # Finding them first shows that this search of the files works.
    assert is_number_in_files(income) and is_in_files(b"Quince")
    sweep()
    again = {"case": "c1", "once": True, "values": {"income": income, "address": "12 Quince Lane"}}
    assert call("officer", "POST", "/forms/tax/records", again, 409, key="k8")["id"] == faded
    assert not is_number_in_files(income) and not is_in_files(b"Quince")
    assert is_number_in_files(held_income)
    return faded


def fade_in_two_steps():
    """What the first step keeps has to go with the second. A total is never in the files at all."""
    born, held_born, month = "8765-04-23", "7654-09-12", ["8765-04-01", "8765-04-30"]
    wage, tips = 827_364_555_463, 1_928_374
    band = [wage - wage % 1009, wage - wage % 1009 + 1008]
    call("officer", "PUT", "/forms/staff", {
        "fields": [
            {"name": "born", "kind": "date", "steps": [
                {"event": "left", "keep": "month"}, {"event": "closed", "keep": "year"}]},
            {"name": "wage", "kind": "number", "steps": [
                {"event": "left", "keep": {"band": 1009}}, {"event": "closed", "keep": "nothing"}]},
            {"name": "tips", "kind": "number"},
        ],
        "computed": [{"name": "pay", "add": ["wage", "tips"]}],
    }, 201)
    record = {"case": "c2", "values": {"born": born, "wage": wage, "tips": tips}}
    call("officer", "POST", "/forms/staff/records", record, 201, key="k3")
    record = {"case": "c2", "subject": "s2", "values": {"born": held_born}}
    call("officer", "POST", "/forms/staff/records", record, 201)
    call("legal", "POST", "/holds", {"scope": {"subject": "s2"}, "reason": "appeal"}, 201)
    search = {"where": {"born": {"equals": born}, "pay": {"equals": wage + tips}}}
    assert call("researcher", "POST", "/forms/staff/search", search, key="k4")["definite"]
    assert is_date_in_files(born) and is_number_in_files(wage)
    assert not is_number_in_files(wage + tips)

    date("c2", "2020-01-01", "left")
    call("officer", "GET", "/preview")
    sweep()
    assert not is_date_in_files(born) and not is_number_in_files(wage)
    assert all(map(is_date_in_files, month)) and all(map(is_number_in_files, band))

    date("c2", "2020-01-01")
    sweep()
    assert not any(map(is_date_in_files, month)) and not any(map(is_number_in_files, band))
    assert is_date_in_files("8765-01-01") and is_date_in_files(held_born)


def fade_a_corrected_record():
    """Every version's detail has to go, and a value that's cut must never be written at all."""
    filed, corrected, cut = 736_251_948_372, 645_372_819_463, 554_637_281_954
    record = {"case": "c3", "values": {"income": filed, "address": "34 Damson Way"}}
    id = call("officer", "POST", "/forms/tax/records", record, 201)["id"]
    correct(id, 1, key="k5", values={"income": corrected, "address": "56 Sorrel Row"})
    correct(id, 2, key="k6", case="c1")
    call("legal", "GET", f"/records/{id}/versions")
    assert all(map(is_number_in_files, [filed, corrected])) and is_in_files(b"Damson")

    assert sweep()["records_faded"] == 1
    assert not any(map(is_number_in_files, [filed, corrected]))
    assert not is_in_files(b"Damson", b"Sorrel")

    correct(id, 3, key="k7", values={"income": cut, "address": "98 Medlar Road"})
    assert is_number_in_files(554 * 10**9)
    assert not is_number_in_files(cut) and not is_in_files(b"Medlar")


def use_every_route_on(name, form, values, count):
    call("officer", "PUT", f"/forms/{name}", form, 201)
    for _ in range(count):
        call("officer", "POST", f"/forms/{name}/records", {"case": name, "values": values}, 201)
    date(name, "2020-01-01", "e")

    named = form["fields"] + form.get("computed", [])
    search = {"where": {f["name"]: {"from": 0} for f in named if f.get("kind") != "text"}}
    assert call("officer", "GET", "/preview?limit=1000")["records"]
    assert call("officer", "GET", f"/cases/{name}/records?limit=1000")["records"]
    assert call("researcher", "POST", f"/forms/{name}/search?limit=1000", search)["definite"]
    assert sweep()["records_faded"] == count
    assert call("researcher", "POST", f"/forms/{name}/count", search)["definite"] == count


def use_the_largest_inputs():
    names = [f"{n:064}" for n in range(200)]
    values = {name: 10**15 for name in names}
    steps = [{"event": "e", "keep": {"band": 2**n}} for n in range(1, 21)]

    fields = [{"name": name, "kind": "number", "steps": steps} for name in names]
    computed = [{"name": f"c{n}", "add": names} for n in range(50)]
    use_every_route_on("largest-form", {"fields": fields, "computed": computed}, values, 1000)

    fields = [{"name": "a", "kind": "text", "steps": [{"event": "e", "keep": {"prefix": 130_000}}]}]
    use_every_route_on("longest-text", {"fields": fields}, {"a": "x" * 131_000}, 300)


def sweep_when_memory_is_full(fields, values, file_first=lambda record: 0):
    """Files these values, and a secret that's due to be erased, until the server has no room.
    `file_first` may add records of its own before that, and returns how many."""
    secret = {"name": "secret", "kind": "text", "steps": [{"event": "filed", "keep": "nothing"}]}
    record = {"case": "c1", "values": values | {"secret": "Medlar Road"}}

    # A full server may turn away any large request. With `once`, this one is still compared with
    # every version of every record.
    small = {"case": "c1", "values": {"secret": "Medlar Road"}}
    with small_server():
        call("officer", "PUT", "/forms/f", {"fields": fields + [secret]}, 201)
        call("officer", "POST", "/forms/f/records", small, 201)
        count = 1 + file_first(record)
        while (status := send("officer", "POST", "/forms/f/records", record)[0]) == 201:
            count += 1
        assert status in (503, 507) and is_in_files(b"Medlar Road")
        call("officer", "POST", "/forms/f/records", small | {"once": True}, 200)

        assert sweep()["records_faded"] == count
        call("officer", "POST", "/forms/f/records", small | {"once": True}, 409)
        assert not is_in_files(b"Medlar Road")


def sweep_every_shape_when_memory_is_full():
    """A record may be large by one text, by many, or by numbers, and may stay large as it fades."""
    for texts, size, numbers in [(1, 20_000, 0), (1, 130_000, 0), (199, 600, 0), (1, 8_000, 198)]:
        fields, values = [], {}
        for n in range(texts + numbers):
            kind, keep, value = "number", {"band": 1000}, 10**15 - 1
            if n < texts:
                kind, keep, value = "text", {"prefix": size - 1}, "x" * size
            fields.append({"name": f"f{n}", "kind": kind, "steps": [{"event": "filed", "keep": keep}]})
            values[f"f{n}"] = value
        sweep_when_memory_is_full(fields, values)


if __name__ == "__main__":
    sweep_every_shape_when_memory_is_full()

    with running_server() as server:
        faded = fade_a_record()
        fade_in_two_steps()
        fade_a_corrected_record()

        server.kill_and_restart()
        assert call("legal", "GET", f"/records/{faded}")["values"]["income"]["from"] == 918 * 10**9

        use_the_largest_inputs()
        server.stop_cleanly()
