"""Helpers for the scripts that put the built server under load."""
import http.client
import json
import os
import socket
import subprocess
import threading
import time
from collections import defaultdict
from concurrent.futures import ThreadPoolExecutor
from contextlib import contextmanager

PORT = int(os.environ.get("PORT", 8099))
PASSWORD = "a long password"
times, local = defaultdict(list), threading.local()


@contextmanager
def running(program, folder, **settings):
    """Runs the server on the data in that folder, and then kills it."""
    settings |= {"PORT": str(PORT), "MANAGER_NAME": "boss", "MANAGER_PASSWORD": PASSWORD}
    with open(os.path.join(folder, "log"), "a") as log:
        began = time.monotonic()
        server = subprocess.Popen(
            [os.path.abspath(program)],
            cwd=folder,
            env=os.environ | settings,
            stdout=subprocess.PIPE,
            stderr=log,
        )
        try:
            assert server.stdout.readline(), "the server didn't start"
            print(f"started in {time.monotonic() - began:.1f} s")
            yield
            with open(f"/proc/{server.pid}/status") as status:
                print(*[line for line in status if line.startswith("VmHWM")], end="")
        finally:
            server.kill()
            server.wait()
            vars(local).clear()


def send(label, token, method, path, body=None, source="127.0.0.1"):
    """Returns the reply's status and JSON."""
    connection = http.client.HTTPConnection("127.0.0.1", PORT, 60, (source, 0))
    headers = {"content-type": "application/json", "connection": "close"}
    if token:
        headers["authorization"] = f"Bearer {token}"
    began = time.monotonic()
    connection.request(method, path, body and json.dumps(body), headers)
    response = connection.getresponse()
    text = response.read()
    times[label].append(time.monotonic() - began)
    connection.close()
    return response.status, json.loads(text) if text else None


def status_of(token, method, path, body=""):
    """Like `send`, but on a connection that stays open, for when there are very many."""
    if not hasattr(local, "stream"):
        local.stream = socket.create_connection(("127.0.0.1", PORT), 60).makefile("rwb")
    head = f"{method} {path} HTTP/1.1\r\nhost: 127.0.0.1\r\nauthorization: Bearer {token}\r\n"
    head += f"content-type: application/json\r\ncontent-length: {len(body)}\r\n\r\n"
    local.stream.write((head + body).encode())
    local.stream.flush()
    status = int(local.stream.readline().split()[1])
    headers = dict(line.lower().split(b":", 1) for line in iter(local.stream.readline, b"\r\n"))
    local.stream.read(int(headers.get(b"content-length", 0)))
    if b"close" in headers.get(b"connection", b""):
        del local.stream
    return status


def call(label, token, method, path, body=None, expect=(200, 201, 204), source="127.0.0.1"):
    status, reply = send(label, token, method, path, body, source)
    assert status in expect, (method, path, status, reply)
    return reply


def each(items, work):
    with ThreadPoolExecutor(4) as pool:
        return list(pool.map(work, items))


def address_for(number):
    """Where that member joins from, since each address may only have so many sign-ups."""
    group = number // 500
    return f"127.0.{1 + group // 250}.{1 + group % 250}"


def join(name, source="127.0.0.1"):
    login = {"name": name, "password": PASSWORD}
    return call("join", None, "POST", "/join", login, [200], source)["token"]


def manager():
    return call("log in", None, "POST", "/login", {"name": "boss", "password": PASSWORD})["token"]


def open_page(label, token, query):
    return call(label, token, "POST", f"/pages?{query}", expect=[201])


def react(token, page, post):
    call("react", token, "PUT", f"/pages/{page['id']}/reactions/{post['id']}", expect=[204])


def print_times():
    for label, taken in times.items():
        median, worst = sorted(taken)[len(taken) // 2] * 1000, max(taken) * 1000
        print(f"{label:30}{len(taken):7} calls, median {median:6.1f} ms, worst {worst:6.1f} ms")
