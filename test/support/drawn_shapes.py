"""Fills the archive with records of a drawn shape, and sweeps them through each of their steps."""
import concurrent.futures
import itertools
import json
import random
import time

from support.archive import date, fill, log_in_and_hold, new_hold, small_server, sweep
from support.server import call, request, send, send_all

EVENTS = ["e0", "e1"]


def small_numbers(draw):
    width = 10 ** draw.randint(3, 12)
    keeps = [{"band": width}, draw.choice([{"band": width * 1000}, "nothing"])]
    return [("number", draw.choice([0, -1, 7, -300]), keeps)] * draw.randint(120, 200)


def a_few_numbers(draw):
    return small_numbers(draw)[:draw.randint(20, 50)]


def dates_and_numbers(draw):
    """Dates take no more memory as they fade, but leave less of a row for the numbers."""
    return [("date", "2020-02-29", ["month", "year"])] * draw.randint(80, 100) + small_numbers(draw)[:25]


def long_texts(draw):
    count = draw.randint(1, 3)
    kept = draw.randint(700, 950) // count
    return [("text", "a" * (draw.randint(1100, 1500) // count), [{"prefix": kept}, "nothing"])] * count


def sweep_while_holding():
    with concurrent.futures.ThreadPoolExecutor(1) as pool:
        report = pool.submit(sweep)
        for n in itertools.takewhile(lambda _: not report.done(), range(99)):
            call("legal", "POST", "/holds", new_hold(n, "a" * 4000), 201)
            time.sleep(0.05)
        return report.result()


def sweep_what_is_accepted(draw_shape, are_steps_added_later, seed=0):
    shape = draw_shape(random.Random(f"{draw_shape.__name__} {are_steps_added_later} {seed}"))
    record = {"case": "c1", "values": {f"f{n}": value for n, (_, value, _) in enumerate(shape)}}
    fields = [
        {"name": f"f{n}", "kind": kind, "steps": [{"event": e, "keep": k} for e, k in zip(EVENTS, keeps)]}
        for n, (kind, _, keeps) in enumerate(shape)
    ]

    with small_server() as server:
        first = [field | {"steps": []} for field in fields] if are_steps_added_later else fields
        call("officer", "PUT", "/forms/f", {"fields": first}, 201)
        for event in EVENTS:
            date("c1", "8000-01-01", event)  # A full archive can still redate it.

        # Up to 30,000 earlier versions, which fade too.
        filing = request("officer", "POST", "/forms/f/records", record)
        ids = [json.loads(text)["id"] for _, text in send_all([filing] * 1600)]
        corrections = (
            request("officer", "POST", f"/records/{id}/corrections", {"version": n, "reason": "amended", "case": "c1"})
            for n, id in itertools.product(range(1, 20), ids)
        )
        assert {status for status, _ in send_all(corrections)} <= {200, 507}

        status, _ = send("officer", "PUT", "/forms/f", {"fields": fields})
        if status == 507 and are_steps_added_later:
            assert not any(field["steps"] for field in call("officer", "GET", "/forms/f")["fields"])
            return

        assert status == 200
        server.kill_and_restart()
        count = len(ids) + fill("f", record)
        for event in EVENTS:
            holds = [request("legal", "POST", "/holds", new_hold(n, "a" * 4000)) for n in range(400)]
            assert {status for status, _ in send_all(holds)} == {201}
            date("c1", "2020-01-01", event)
            assert sweep_while_holding()["records_faded"] == count
            log_in_and_hold()
