#!/usr/bin/env python3
"""Measures how many rows of one kind fit in 256 MB, and prints what is refused then.

Usage: slow/capacity.py PROGRAM members|posts|follows|reactions. Each takes 5 to 60 minutes.
"""
import itertools
import sys
import tempfile
import threading

from built_server import (
    PASSWORD, address_for, call, each, join, manager, open_page, running, send, status_of,
)

numbers, is_full = itertools.count(), threading.Event()


def try_join():
    """Returns the reply's status, and the new member's name and token."""
    number = next(numbers)
    login = {"name": f"m{number}", "password": PASSWORD}
    status, reply = send("join", None, "POST", "/join", login, address_for(number))
    return status, login["name"], reply.get("token")


def try_post(token):
    return status_of(token, "POST", "/posts", '{"text":"a"}')


def try_follow(token, name):
    return status_of(token, "PUT", f"/following/{name}")


def try_react(token, page, post):
    return status_of(token, "PUT", f"/pages/{page['id']}/reactions/{post['id']}")


# Each of these gives a status for each row that it tries to add.
def members(_token, _names):
    return (try_join()[0] for _ in itertools.count())


def posts(token, _names):
    return (try_post(token) for _ in range(50_000))


def follows(token, names):
    return (try_follow(token, name) for name in names)


def reactions(token, names):
    for name in names[:5]:
        yield try_follow(token, name)
    for _ in range(10):
        status, page = send("page", token, "POST", "/pages?size=50")
        if status != 201:
            yield status
        yield from (try_react(token, page, post) for post in page["posts"])


def fill(add_rows, names, tokens):
    """Adds rows as each of those members in turn, until any thread's is refused."""
    statuses = (status for token in tokens for status in add_rows(token, names))
    for added, status in enumerate(statuses):
        assert status < 400 or status in [503, 507], status
        if status >= 400 or is_full.is_set():
            is_full.set()
            return added
    raise AssertionError("these members' rows all fit")


def run(add_rows):
    boss, ann = manager(), join("ann")
    trial = call("manage", boss, "POST", "/trials", {"proposed": "newest", "percent": 100})
    _, names, tokens = zip(*each(range(5_000), lambda _: try_join()))
    for token in tokens[:5]:
        each(range(100), lambda _: try_post(token))
    call("follow", ann, "PUT", f"/following/{names[0]}")
    page = open_page("page", ann, "size=50")

    added = each(range(4), lambda n: fill(add_rows, names[:2_000], tokens[2_000 + n :: 4]))
    print(sum(added), add_rows.__name__)
    login = {"name": "ann", "password": PASSWORD}
    print({
        "join": try_join()[0],
        "post": try_post(ann),
        "follow": try_follow(ann, names[1]),
        "react": try_react(ann, page, page["posts"][0]),
        "new page": send("page", ann, "POST", "/pages")[0],
        "saved page": send("read", ann, "GET", f"/pages/{page['id']}")[0],
        "unfollow": send("unfollow", ann, "DELETE", f"/following/{names[0]}")[0],
        "log in": send("log in", None, "POST", "/login", login)[0],
        "report": send("read", boss, "GET", f"/trials/{trial['id']}/report")[0],
        "end trial": send("manage", boss, "POST", f"/trials/{trial['id']}/end")[0],
    })


program, kind = sys.argv[1:]
with tempfile.TemporaryDirectory() as folder:
    with running(program, folder, STET_MEMORY="256M"):
        run({add.__name__: add for add in [members, posts, follows, reactions]}[kind])
    with running(program, folder, STET_MEMORY="256M"):
        print("after a restart, join:", try_join()[0])
