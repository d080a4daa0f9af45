#!/usr/bin/env python3
"""Fills the server's memory during a planned trial, which still has to finish on time.

Usage: slow/full_plan.py PROGRAM [down]. With `down`, the server is killed once it's full, and
started after the verdict's time. It takes about three minutes.
"""
import sys
import tempfile
import time
from datetime import datetime

from built_server import address_for, call, each, join, manager, open_page, print_times, running

MEMORY, READERS = "48M", 500
STEPS = [{"at": 120 + 3 * n, "percent": 91 + n} for n in range(10)]
PLAN = {"seconds": 150, "steps": STEPS, "grace": 3, "min_votes": 100, "adopt": True}


def seconds(text):
    return datetime.fromisoformat(text.replace("Z", "+00:00")).timestamp()


def react_until_full(token):
    """Reacts to all that the reader is shown, but for cy's newest. Returns whether one got 507."""
    for _ in range(2):  # So that memory holds enough readers' votes for the plan.
        page = open_page("page", token, "size=50")
        for post in page["posts"]:
            if post["text"] != "newest":
                path = f"/pages/{page['id']}/reactions/{post['id']}"
                if call("react", token, "PUT", path, expect=[204, 507]):
                    return True
    return False


def fill():
    """Starts a trial that "friends" is winning, and returns once memory is full."""
    boss, bo, cy = manager(), join("bo"), join("cy")
    for token, text in [(bo, "old")] * 250 + [(cy, "new")] * 249 + [(cy, "newest")]:
        call("post", token, "POST", "/posts", {"text": text})

    def add_reader(number):
        token = join(f"m{number}", address_for(number))
        for reader, author in [(token, "bo"), (token, "cy"), (bo, f"m{number}")]:
            call("follow", reader, "PUT", f"/following/{author}")
        return token

    readers = each(range(READERS), add_reader)
    weights = {"name": "friends", "freshness": 0, "closeness": 100, "popularity": 0}
    call("manage", boss, "POST", "/rankings", weights)
    new = {"proposed": "friends", "percent": 90, "plan": PLAN}
    trial = call("manage", boss, "POST", "/trials", new)
    assert any(each(readers, react_until_full)), "memory isn't full"
    taken = time.time() - seconds(trial["started_at"])
    print(f"full after {taken:.0f} s")
    assert taken < STEPS[0]["at"], "this machine needs a longer plan"
    return boss, trial


def expect_at(due, has_happened):
    time.sleep(max(0, due - time.time()))
    while not has_happened(call("list", boss, "GET", "/trials")["items"][0]):
        assert time.time() < due + 2, "it's late"
        time.sleep(0.01)
    print(f"{(time.time() - due) * 1000:.0f} ms late")


def check_verdict(due):
    expect_at(due, lambda shown: shown["verdict"])
    report = call("report", boss, "GET", f"/trials/{trial['id']}/report")
    verdict = report["trial"]["verdict"]
    print(verdict)
    for name in ["readers", "wins", "losses", "ties", "p_value", "preference"]:
        assert verdict[name] == report[name]
    assert round(seconds(verdict["decided_at"]) - decided_at, 3) == 0 and verdict["adopted"]
    assert call("list", boss, "GET", "/rankings")["current"] == "friends"


program, is_down = sys.argv[1], sys.argv[2:] == ["down"]
with tempfile.TemporaryDirectory() as folder:
    with running(program, folder, STET_MEMORY=MEMORY):
        boss, trial = fill()
        start = seconds(trial["started_at"])
        decided_at = start + PLAN["seconds"] + PLAN["grace"]
        if not is_down:
            for step in STEPS:
                expect_at(start + step["at"], lambda shown: shown["percent"] == step["percent"])
            expect_at(start + PLAN["seconds"], lambda shown: shown["ended_at"])
            check_verdict(decided_at)

    time.sleep(max(0, decided_at - time.time()))
    with running(program, folder, STET_MEMORY=MEMORY):
        check_verdict(time.time())
print_times()
