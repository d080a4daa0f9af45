#!/usr/bin/env python3
"""Takes the built server to its quotas, and prints how long each kind of request took.

Usage: slow/largest.py PROGRAM. It takes a few minutes.
"""
import sys
import tempfile

from built_server import (
    address_for, call, each, join, manager, open_page, print_times, react, running,
)

FOLLOWS, POSTS, PAGES, SCROLL, LIMITED = 5_000, 50_000, 10_000, 501, 500


def scroll_to_end(label, reader, query):
    last, seen = "", []
    for _ in range(SCROLL):
        page = open_page(label, reader, f"{query}&after={last}")
        last = page["id"]
        seen += [post["id"] for post in page["posts"]]
    assert len(seen) == len(set(seen)) == 500 and not page["posts"]


def run():
    boss = manager()
    members = each(range(FOLLOWS + 2), lambda n: join(f"m{n}", address_for(n)))
    reader, star, *others = members
    weights = {"name": "mixed", "freshness": 1, "closeness": 50, "popularity": 100}
    call("manage", boss, "POST", "/rankings", weights)
    trial = call("manage", boss, "POST", "/trials", {"proposed": "mixed", "percent": 100})["id"]

    each(range(POSTS), lambda _: call("post", star, "POST", "/posts", {"text": "a" * 4_000}))
    call("refused", star, "POST", "/posts", {"text": "a"}, expect=[409])
    call("list posts", reader, "GET", "/members/m1/posts?limit=200")

    def take_part(token):
        call("follow", token, "PUT", "/following/m1")
        page = open_page("page, following 1", token, "size=50")
        for post in page["posts"][:5]:
            react(token, page, post)
        call("post", token, "POST", "/posts", {"text": "hello"})

    each(others, take_part)
    each(range(1, FOLLOWS + 1), lambda n: call("follow", reader, "PUT", f"/following/m{n}"))
    call("refused", reader, "PUT", f"/following/m{FOLLOWS + 1}", expect=[409])
    call("list follows", reader, "GET", "/following?limit=200")

    scroll_to_end("page, in the longest scroll", reader, "size=1")
    for _ in range(PAGES - 2 * SCROLL - LIMITED):
        open_page("page, following 5,000", reader, "size=50")

    def crowd_feed(posts):
        each(range(posts), lambda _: call("post", others[0], "POST", "/posts", {"text": "busy"}))

    # The most that a full page can pass over is 450 posts, and that a short one can is 499.
    crowd_feed(451)
    for _ in range(LIMITED):
        page = open_page("page, passing over 450", reader, "size=50&per_author=1")
        assert len({post["author"] for post in page["posts"]}) == 50
    crowd_feed(49)
    scroll_to_end("page, longest limited scroll", reader, "size=50&per_author=1")
    call("refused", reader, "POST", "/pages", expect=[409])
    react(reader, page, page["posts"][0])

    report = call("report", boss, "GET", f"/trials/{trial}/report")
    assert report["readers"] == len(others) + 1
    assert sum(report["reactions"].values()) == 5 * len(others) + 1
    call("list readers", boss, "GET", f"/trials/{trial}/readers?limit=200")
    print({name: report[name] for name in ["wins", "losses", "ties", "p_value", "winner"]})


with tempfile.TemporaryDirectory() as folder, running(sys.argv[1], folder):
    run()
print_times()
