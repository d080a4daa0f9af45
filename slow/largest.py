#!/usr/bin/env python3
"""Takes the built server to its quotas, and prints how long each kind of request took.

Usage: slow/largest.py PROGRAM [PORT]. It takes a few minutes.
"""
import http.client
import json
import os
import subprocess
import sys
import tempfile
import time
from collections import defaultdict
from concurrent.futures import ThreadPoolExecutor

PROGRAM = os.path.abspath(sys.argv[1])
PORT = int(sys.argv[2]) if len(sys.argv) > 2 else 8099
PASSWORD = "a long password"
FOLLOWS, POSTS, PAGES, SCROLL = 5_000, 50_000, 10_000, 501
times = defaultdict(list)


def call(label, token, method, path, body=None, expect=(200, 201, 204), source="127.0.0.1"):
    connection = http.client.HTTPConnection("127.0.0.1", PORT, 60, (source, 0))
    headers = {"content-type": "application/json", "connection": "close"}
    if token:
        headers["authorization"] = f"Bearer {token}"
    began = time.monotonic()
    connection.request(method, path, body and json.dumps(body), headers)
    response = connection.getresponse()
    text = response.read()
    times[label].append(time.monotonic() - began)
    connection.close()
    assert response.status in expect, (method, path, response.status, text)
    return json.loads(text) if text else None


def each(items, work):
    with ThreadPoolExecutor(4) as pool:
        return list(pool.map(work, items))


def join(number):
    # Sign-ups are limited for each address.
    login = {"name": f"m{number}", "password": PASSWORD}
    return call("join", None, "POST", "/join", login, source=f"127.0.1.{1 + number // 500}")["token"]


def open_page(label, token, query):
    return call(label, token, "POST", f"/pages?{query}")


def react(token, page, post):
    call("react", token, "PUT", f"/pages/{page['id']}/reactions/{post['id']}")


def run():
    boss = call("log in", None, "POST", "/login", {"name": "boss", "password": PASSWORD})["token"]
    reader, star, *others = each(range(FOLLOWS + 2), join)
    weights = {"name": "mixed", "freshness": 1, "closeness": 50, "popularity": 100}
    call("manage", boss, "POST", "/rankings", weights)
    trial = call("manage", boss, "POST", "/trials", {"proposed": "mixed", "percent": 100})["id"]

    each(range(POSTS), lambda _: call("post", star, "POST", "/posts", {"text": "a" * 4_000}))
    call("refused", star, "POST", "/posts", {"text": "a"}, expect=[409])
    call("list posts", reader, "GET", "/members/m1/posts?limit=200")

    def take_part(token):
        call("follow", token, "PUT", "/following/m1")
        page = open_page("page, following 1", token, "size=50")
        for post in page["posts"][:5]:
            react(token, page, post)
        call("post", token, "POST", "/posts", {"text": "hello"})

    each(others, take_part)
    each(range(1, FOLLOWS + 1), lambda n: call("follow", reader, "PUT", f"/following/m{n}"))
    call("refused", reader, "PUT", f"/following/m{FOLLOWS + 1}", expect=[409])
    call("list follows", reader, "GET", "/following?limit=200")

    last, seen = "", []
    for _ in range(SCROLL):
        page = open_page("page, in the longest scroll", reader, f"size=1&after={last}")
        last = page["id"]
        seen += [post["id"] for post in page["posts"]]
    assert len(seen) == len(set(seen)) == 500
    for _ in range(PAGES - SCROLL):
        page = open_page("page, following 5,000", reader, "size=50")
    call("refused", reader, "POST", "/pages", expect=[409])
    react(reader, page, page["posts"][0])

    report = call("report", boss, "GET", f"/trials/{trial}/report")
    assert report["readers"] == len(others) + 1
    assert sum(report["reactions"].values()) == 5 * len(others) + 1
    call("list readers", boss, "GET", f"/trials/{trial}/readers?limit=200")
    print({name: report[name] for name in ["wins", "losses", "ties", "p_value", "winner"]})


with tempfile.TemporaryDirectory() as folder, open(os.path.join(folder, "log"), "w") as log:
    settings = {"PORT": str(PORT), "MANAGER_NAME": "boss", "MANAGER_PASSWORD": PASSWORD}
    server = subprocess.Popen(
        [PROGRAM], cwd=folder, env=os.environ | settings, stdout=subprocess.PIPE, stderr=log
    )
    try:
        assert server.stdout.readline(), "the server didn't start"
        run()
        with open(f"/proc/{server.pid}/status") as status:
            print(*[line for line in status if line.startswith("VmHWM")], end="")
    finally:
        server.terminate()
        server.wait()
        for label, taken in times.items():
            median, worst = sorted(taken)[len(taken) // 2] * 1000, max(taken) * 1000
            print(f"{label:30}{len(taken):7} calls, median {median:6.1f} ms, worst {worst:6.1f} ms")
