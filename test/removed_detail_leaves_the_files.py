#!/usr/bin/env python3
"""Detail that a sweep or a correction removes is nowhere in the real files, or the log."""
from support.archive import correct, date, sweep
from support.files import is_date_in_files, is_in_files, is_number_in_files
from support.server import call, running_server


def fade_a_record():
    income, held_income = 918_273_645_546, 564_738_291_928
    call("officer", "PUT", "/forms/tax", {
        "fields": [
            {"name": "income", "kind": "number", "steps": [{"event": "closed", "keep": {"band": 10**9}}]},
            {"name": "address", "kind": "text", "steps": [{"event": "closed", "keep": {"prefix": 3}}]},
        ],
        "computed": [{"name": "total", "add": ["income"]}],
    }, 201)
    record = {"case": "c1", "values": {"income": income, "address": "12 Quince Lane"}}
    faded = call("officer", "POST", "/forms/tax/records", record, 201, key="k1")["id"]
    record = {"case": "c1", "values": {"income": held_income}}
    held = call("officer", "POST", "/forms/tax/records", record, 201)["id"]
    call("legal", "POST", "/holds", {"scope": {"record": held}, "reason": "appeal"}, 201)
    date("c1", "2020-01-01")
    call("officer", "GET", "/preview")
    call("researcher", "POST", "/forms/tax/search", {"where": {"total": {"equals": income}}}, key="k2")

    # Finding them first shows that this search of the files works.
    assert is_number_in_files(income) and is_in_files(b"Quince")
    sweep()
    again = {"case": "c1", "once": True, "values": {"income": income, "address": "12 Quince Lane"}}
    assert call("officer", "POST", "/forms/tax/records", again, 409, key="k8")["id"] == faded
    assert not is_number_in_files(income) and not is_in_files(b"Quince")
    assert is_number_in_files(held_income)
    return faded


def fade_in_two_steps():
    """What the first step keeps has to go with the second. A total is never in the files at all."""
    born, held_born, month = "8765-04-23", "7654-09-12", ["8765-04-01", "8765-04-30"]
    wage, tips = 827_364_555_463, 1_928_374
    band = [wage - wage % 1009, wage - wage % 1009 + 1008]
    call("officer", "PUT", "/forms/staff", {
        "fields": [
            {"name": "born", "kind": "date", "steps": [
                {"event": "left", "keep": "month"}, {"event": "closed", "keep": "year"}]},
            {"name": "wage", "kind": "number", "steps": [
                {"event": "left", "keep": {"band": 1009}}, {"event": "closed", "keep": "nothing"}]},
            {"name": "tips", "kind": "number"},
        ],
        "computed": [{"name": "pay", "add": ["wage", "tips"]}],
    }, 201)
    record = {"case": "c2", "values": {"born": born, "wage": wage, "tips": tips}}
    call("officer", "POST", "/forms/staff/records", record, 201, key="k3")
    record = {"case": "c2", "subject": "s2", "values": {"born": held_born}}
    call("officer", "POST", "/forms/staff/records", record, 201)
    call("legal", "POST", "/holds", {"scope": {"subject": "s2"}, "reason": "appeal"}, 201)
    search = {"where": {"born": {"equals": born}, "pay": {"equals": wage + tips}}}
    assert call("researcher", "POST", "/forms/staff/search", search, key="k4")["definite"]
    assert is_date_in_files(born) and is_number_in_files(wage)
    assert not is_number_in_files(wage + tips)

    date("c2", "2020-01-01", "left")
    call("officer", "GET", "/preview")
    sweep()
    assert not is_date_in_files(born) and not is_number_in_files(wage)
    assert all(map(is_date_in_files, month)) and all(map(is_number_in_files, band))

    date("c2", "2020-01-01")
    sweep()
    assert not any(map(is_date_in_files, month)) and not any(map(is_number_in_files, band))
    assert is_date_in_files("8765-01-01") and is_date_in_files(held_born)


def fade_a_corrected_record():
    """Every version's detail has to go, and a value that's cut must never be written at all."""
    filed, corrected, cut = 736_251_948_372, 645_372_819_463, 554_637_281_954
    record = {"case": "c3", "values": {"income": filed, "address": "34 Damson Way"}}
    id = call("officer", "POST", "/forms/tax/records", record, 201)["id"]
    correct(id, 1, key="k5", values={"income": corrected, "address": "56 Sorrel Row"})
    correct(id, 2, key="k6", case="c1")
    call("legal", "GET", f"/records/{id}/versions")
    assert all(map(is_number_in_files, [filed, corrected])) and is_in_files(b"Damson")

    assert sweep()["records_faded"] == 1
    assert not any(map(is_number_in_files, [filed, corrected]))
    assert not is_in_files(b"Damson", b"Sorrel")

    correct(id, 3, key="k7", values={"income": cut, "address": "98 Medlar Road"})
    assert is_number_in_files(554 * 10**9)
    assert not is_number_in_files(cut) and not is_in_files(b"Medlar")


with running_server() as server:
    faded = fade_a_record()
    fade_in_two_steps()
    fade_a_corrected_record()

    server.kill_and_restart()
    assert call("legal", "GET", f"/records/{faded}")["values"]["income"]["from"] == 918 * 10**9
    server.stop_cleanly()
