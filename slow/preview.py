#!/usr/bin/env python3
"""Previews an archive that takes over a minute to read through. Filing it takes several minutes,
so the gate leaves this out. Run it as `slow/preview.py tmp/main`."""
import concurrent.futures
import http.client
import json
import os
import subprocess
import sys
import tempfile

PORT, RECORDS, CLIENTS = 18080, 400_000, 32


def connect():
    return http.client.HTTPConnection("127.0.0.1", PORT, timeout=900)


def call(token, method, path, body=None, connection=None):
    connection = connection or connect()
    headers = {"content-type": "application/json", "authorization": f"Bearer {token}"}
    connection.request(method, path, None if body is None else json.dumps(body), headers)
    reply = connection.getresponse()
    text = reply.read()
    assert reply.status < 300, (method, path, reply.status, text[:300])
    return json.loads(text)


def file_records(officer):
    connection = connect()
    for _ in range(RECORDS // CLIENTS):
        call(officer, "POST", "/forms/f/records", {"case": "c1", "values": {"f0": 5}}, connection)


def preview_a_large_archive():
    login = {"name": "officer", "password": "officer password"}
    root = call("", "POST", "/login", {"name": "root", "password": "root password"})["token"]
    call(root, "POST", "/users", login | {"role": "officer"})
    officer = call("", "POST", "/login", login)["token"]

    steps = [{"event": "closed", "years": n, "keep": {"band": 2**n}} for n in range(1, 21)]
    fields = [{"name": f"f{n}", "kind": "number", "steps": steps} for n in range(200)]
    call(officer, "PUT", "/forms/f", {"fields": fields})
    call(officer, "PUT", "/cases/c1/events/closed", {"on": "9000-01-01"})
    with concurrent.futures.ThreadPoolExecutor(CLIENTS) as pool:
        list(pool.map(file_records, [officer] * CLIENTS))

    # As on most days, too little is due to fill a page, so it has to read every record.
    due = call(officer, "POST", "/forms/f/records", {"case": "c2", "values": {"f0": 5}})["id"]
    call(officer, "PUT", "/cases/c2/events/closed", {"on": "8000-01-01"})
    preview = call(officer, "GET", "/preview?on=8001-01-01")
    assert [record["id"] for record in preview["records"]] == [due] and "next" not in preview


with tempfile.TemporaryDirectory() as data:
    settings = {"ADMIN_NAME": "root", "ADMIN_PASSWORD": "root password", "DATA": data, "PORT": str(PORT)}
    server = subprocess.Popen(
        [sys.argv[1]], env=os.environ | settings, stdout=subprocess.PIPE, stderr=subprocess.DEVNULL
    )
    try:
        assert server.stdout.readline().startswith(b"ready"), "the server didn't start"
        preview_a_large_archive()
    finally:
        server.kill()
        server.wait()
