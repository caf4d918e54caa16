"""Ways for a researcher to keep the server busy, and a check that holds and sweeps go on."""
import concurrent.futures
import contextlib
import threading
import time

from support.archive import date, fill, log_in_and_hold, new_hold, small_server, sweep
from support.server import call, connect, request, send, send_all


@contextlib.contextmanager
def sending_again_and_again(path, body, connections):
    done = threading.Event()

    def keep_sending():
        statuses = set()
        while not done.is_set():
            statuses.add(send("researcher", "POST", path, body)[0])
        return statuses

    with concurrent.futures.ThreadPoolExecutor(connections) as pool:
        clients = [pool.submit(keep_sending) for _ in range(connections)]
        try:
            yield
        finally:
            done.set()
    statuses = set().union(*(client.result() for client in clients))
    assert statuses in [{200}, {200, 503}], statuses


@contextlib.contextmanager
def never_reading(path, body, connections, method="POST", is_cut_short=False):
    sent = request("researcher", method, path, body)
    with contextlib.ExitStack() as stack:
        for _ in range(connections):
            client = stack.enter_context(connect())
            client.settimeout(0.02)
            with contextlib.suppress(OSError):  # The server needn't take it.
                client.sendall(sent[:-1] if is_cut_short else sent)
        yield


def hold_and_sweep_during(load):
    """The sweep replaces every record, and a search keeps the old ones in memory until it ends."""
    with small_server():
        steps = [{"event": "closed", "keep": {"prefix": 1499}}]
        fields = [{"name": "a", "kind": "text", "steps": steps}]
        call("officer", "PUT", "/forms/f", {"fields": fields}, 201)
        fields = [{"name": f"f{n}", "kind": "text", "steps": steps * 20} for n in range(200)]
        call("officer", "PUT", "/forms/large", {"fields": fields}, 201)
        date("c1", "2020-01-01")
        count = fill("f", {"case": "c1", "values": {"a": "a" * 1500}})
        holds = [request("legal", "POST", "/holds", new_hold(n, "a" * 4000)) for n in range(900)]
        assert {status for status, _ in send_all(holds)} == {201}

        with load, concurrent.futures.ThreadPoolExecutor(1) as pool:
            report = pool.submit(sweep)
            for n in range(99):
                call("legal", "POST", "/holds", new_hold(n, "\0" * 4000), 201, f"k{n}")
                time.sleep(0.01)
            log_in_and_hold()
            assert report.result()["records_faded"] == count
