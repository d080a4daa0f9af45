#!/usr/bin/env python3
"""Fills the server's memory with a trial's reactions, and checks what has to work then.

Usage: slow/full_server.py PROGRAM [large]. It has 3,000 readers in 48 MB, or with `large`, 50,000
in 256 MB. That takes 6 minutes, or 15. test/full_server.py runs a shorter version.
"""
import hashlib
import itertools
import sys
import tempfile
import time
from collections import Counter

from built_server import (
    PASSWORD, address_for, call, each, join, manager, open_page, running, status_of,
)

LATECOMERS = 600


class Scene:
    """Bo has 50 posts, and everyone follows him. The latecomers have had no page."""

    def __init__(self, percent, readers):
        self.boss, bo = manager(), join("bo")
        self.posts = [call("post", bo, "POST", "/posts", {"text": f"{n}"})["id"] for n in range(50)]
        new = {"proposed": "newest", "percent": percent}
        self.trial = call("manage", self.boss, "POST", "/trials", new)["id"]

        self.ids, members = zip(*each(range(readers + LATECOMERS), self.add_member))
        self.readers, self.latecomers = members[:readers], members[readers:]
        self.pages = each(self.readers, lambda token: open_page("page", token, "size=50")["id"])
        self.reactions = self.react_until_full()
        print(f"full after {self.reactions} reactions")

    @staticmethod
    def add_member(number):
        login = {"name": f"m{number}", "password": PASSWORD}
        member = call("join", None, "POST", "/join", login, [200], address_for(number))
        assert status_of(member["token"], "PUT", "/following/bo") == 204
        return member["id"], member["token"]

    def react_until_full(self):
        def react(turn):
            token, page = turn
            return status_of(token, "PUT", f"/pages/{page}/reactions/{post}")

        seen = Counter()
        for post in self.posts:
            seen.update(each(zip(self.readers, self.pages), react))
            assert set(seen) <= {204, 507}, seen
            if seen[507]:
                return seen[204]
        raise AssertionError("memory isn't full")

    def check_is_full(self):
        """Nothing can be added, and saying again what's saved already still works."""
        token, page = self.readers[1], self.pages[1]
        assert status_of(token, "POST", "/posts", '{"text":"a"}') == 507
        assert status_of(token, "PUT", "/following/boss") == 507
        assert status_of(token, "PUT", f"/pages/{page}/reactions/{self.posts[-1]}") == 507
        call("join", None, "POST", "/join", {"name": "late", "password": PASSWORD}, [503])
        assert status_of(token, "PUT", "/following/bo") == 204
        assert status_of(token, "PUT", f"/pages/{page}/reactions/{self.posts[0]}") == 204

    def counts(self):
        report = call("report", self.boss, "GET", f"/trials/{self.trial}/report", expect=[200])
        del report["trial"]
        return report

    def serve_latecomers(self):
        for token in self.latecomers:
            page = open_page("page", token, "")
            assert [post["id"] for post in page["posts"]] == self.posts[::-1][:20]

    def keep_busy(self, seconds):
        """Four clients ask for the readers' pages in turn, and then all is quiet for 10 s."""
        readers, began = itertools.cycle(self.readers), time.monotonic()

        def ask(_):
            seen = Counter()
            while (now := time.monotonic() - began) < seconds:
                seen[int(now) // 10, status_of(next(readers), "POST", "/pages")] += 1
            return seen

        seen = sum(each(range(4), ask), Counter())
        served = sum(count for (_, status), count in seen.items() if status == 201)
        print(f"{served} of {seen.total()} pages served")
        assert {status for _, status in seen} <= {201, 503, 507}
        assert all(seen[period, 201] for period in range(seconds // 10))
        time.sleep(10)

        open_page("page", self.readers[0], "")
        call("read", self.readers[0], "GET", f"/pages/{self.pages[0]}", expect=[200])
        call("unfollow", self.readers[0], "DELETE", "/following/bo", expect=[204])

    def end_trial(self):
        call("manage", self.boss, "POST", f"/trials/{self.trial}/end", expect=[200])


def everyone_in_the_trial(program, memory, readers, seconds):
    with tempfile.TemporaryDirectory() as folder:
        with running(program, folder, STET_MEMORY=memory):
            scene = Scene(100, readers)
            scene.check_is_full()
            counts = scene.counts()
            assert counts["readers"] == readers
            assert sum(counts["reactions"].values()) == scene.reactions
            scene.serve_latecomers()
            counts = scene.counts()
            scene.keep_busy(seconds)
            assert scene.counts() == counts
            scene.end_trial()
            assert scene.counts() == counts

        with running(program, folder, STET_MEMORY=memory):
            assert scene.counts() == counts
            status_of(scene.readers[0], "PUT", "/following/bo")  # Takes any room that it had freed.
            scene.check_is_full()


def half_in_the_trial(program, memory, readers, seconds):
    def is_in(member):
        digest = hashlib.sha256(f"{scene.trial}/{member}".encode()).digest()
        return int.from_bytes(digest[:4], "big") % 100 < 50

    with tempfile.TemporaryDirectory() as folder:
        with running(program, folder, STET_MEMORY=memory):
            scene = Scene(50, readers)
            scene.serve_latecomers()
            scene.keep_busy(seconds)
            scene.counts()

        with running(program, folder, STET_MEMORY="1G" if memory == "256M" else "256M"):
            scene.serve_latecomers()
            assert scene.counts()["readers"] == sum(map(is_in, scene.ids))


if __name__ == "__main__":
    size = ("256M", 50_000) if sys.argv[2:] == ["large"] else ("48M", 3_000)
    everyone_in_the_trial(sys.argv[1], *size, seconds=120)
    half_in_the_trial(sys.argv[1], *size, seconds=120)
