"""Starts the built server, and sends it requests.

`stet test --scripts` runs each script in an empty folder, with PROGRAM and PORT set."""
import contextlib
import http.client
import itertools
import json
import os
import socket
import subprocess
import sys
import tempfile

# Each caller's session, by the name that's passed as `who`.
tokens = {}


@contextlib.contextmanager
def run_by_hand(port):
    """Sets up a script in slow/ as the gate does one in test/. Its argument is the built server."""
    os.environ |= {"PROGRAM": os.path.abspath(sys.argv[1]), "PORT": str(port)}
    with tempfile.TemporaryDirectory() as folder:
        os.chdir(folder)
        yield


class Server:
    def __init__(self, settings):
        self.settings = {"ADMIN_NAME": "root", "ADMIN_PASSWORD": "root password"} | settings

    def start(self):
        with open("server.log", "a") as log:
            self.process = subprocess.Popen(
                [os.environ["PROGRAM"]], env=os.environ | self.settings, stdout=subprocess.PIPE, stderr=log
            )
        assert self.process.stdout.readline().startswith(b"ready"), "the server didn't start"

    def kill(self):
        self.process.kill()
        self.process.wait()

    def kill_and_restart(self):
        self.kill()
        self.start()

    def stop_cleanly(self):
        self.process.terminate()
        assert self.process.wait(30) == 0, "the server didn't stop cleanly"


@contextlib.contextmanager
def running_server(**settings):
    """Runs a server on an empty folder, with "officer", "legal" and "researcher" logged in."""
    with tempfile.TemporaryDirectory(dir=".") as folder:
        server = Server({"DATA": f"{folder}/data"} | settings)
        try:
            server.start()
            log_in("root")
            for role in ["officer", "legal", "researcher"]:
                call("root", "POST", "/users", {"name": role, "password": f"{role} password", "role": role}, 201)
                log_in(role)
            yield server
        finally:
            server.kill()


def log_in(name, who=None):
    """Pass `who` to keep the session apart from the account's others."""
    tokens[who or name] = call(None, "POST", "/login", {"name": name, "password": f"{name} password"})["token"]


def send(who, method, path, body=None, key=None, timeout=60):
    """Returns the reply's status and bytes. `key` is an idempotency key."""
    headers = {"content-type": "application/json"}
    if who:
        headers["authorization"] = f"Bearer {tokens[who]}"
    if key:
        headers["idempotency-key"] = key
    connection = http.client.HTTPConnection("127.0.0.1", int(os.environ["PORT"]), timeout=timeout)
    connection.request(method, path, None if body is None else json.dumps(body), headers)
    reply = connection.getresponse()
    text = reply.read()
    connection.close()
    return reply.status, text


def call(who, method, path, body=None, status=200, key=None, timeout=60):
    """Returns the JSON of a reply, which has to have this status."""
    got, text = send(who, method, path, body, key, timeout)
    assert got == status, (method, path, got, text[:300])
    return json.loads(text)


def connect():
    return socket.create_connection(("127.0.0.1", int(os.environ["PORT"])), timeout=60)


def request(who, method, path, body, key=None):
    """Returns a request's bytes."""
    text = json.dumps(body, separators=(",", ":"))
    lines = [f"{method} {path} HTTP/1.1", "host: 127.0.0.1", f"authorization: Bearer {tokens[who]}"]
    lines += ["content-type: application/json", f"content-length: {len(text)}"]
    lines += [f"idempotency-key: {key}"] if key else []
    return "\r\n".join(lines + ["", text]).encode()


def read_reply(stream):
    status, length = int(stream.readline().split()[1]), 0
    while line := stream.readline().strip():
        if line.startswith(b"content-length:"):
            length = int(line.split(b":")[1])
    return status, stream.read(length)


def send_all(requests, at_once=32):
    """Yields the reply to each request, until some get 507. It's much faster than `send`."""
    requests = iter(requests)
    with contextlib.ExitStack() as stack:
        sockets = [stack.enter_context(connect()) for _ in range(at_once)]
        streams = [stack.enter_context(each.makefile("rb")) for each in sockets]
        while group := list(itertools.islice(requests, at_once)):
            for each, sent in zip(sockets, group):
                each.sendall(sent)
            replies = [read_reply(stream) for stream in streams[:len(group)]]
            yield from replies
            if any(status == 507 for status, _ in replies):
                return
