#!/usr/bin/env python3
"""Checks that long posts don't stop anyone on a server with 256 MB.

Usage: slow/memory.py PROGRAM [OLD_PROGRAM]. It takes a few minutes, and 3 GB of disk. OLD_PROGRAM
is a build that kept posts in memory, such as commit eb9bd44's. Given one, this also fills it up,
and starts PROGRAM on its data.
"""
import hashlib
import sys
import tempfile

from built_server import call, each, join, manager, open_page, print_times, react, running, send

QUOTA = 50_000


def with_256_mb(program, folder):
    return running(program, folder, STET_MEMORY="256M")


def longest_text(seed):
    return hashlib.shake_128(seed.encode()).hexdigest(2_000)


def publish(token, text, status=201):
    return call("post", token, "POST", "/posts", {"text": text}, expect=[status])


def begin_trial(boss):
    trial = call("manage", boss, "POST", "/trials", {"proposed": "newest", "percent": 100})
    return f"/trials/{trial['id']}/report"


def take_part(name, author):
    """A new member joins, posts, follows the author and reacts. Returns their token and page."""
    token = join(name)
    publish(token, "hello")
    call("follow", token, "PUT", f"/following/{author}", expect=[204])
    page = open_page("page", token, "size=50")
    react(token, page, page["posts"][0])
    return token, page


def read(token, path):
    return call("read", token, "GET", path, expect=[200])


def check_posts(token, author, sent):
    """`sent` has the seed of each of the author's texts, by the post's id."""
    ids, cursor = [], ""
    while cursor is not None:
        part = read(token, f"/members/{author}/posts?limit=200&from={cursor}")
        assert all(post["text"] == longest_text(sent[post["id"]]) for post in part["items"])
        ids += [post["id"] for post in part["items"]]
        cursor = part["next"]
    assert ids == sorted(sent, reverse=True)


def fill_quota(name):
    token, seeds = join(name), [f"{name} {n}" for n in range(QUOTA)]
    sent = dict(each(seeds, lambda seed: (publish(token, longest_text(seed))["id"], seed)))
    publish(token, "one more", 409)
    return sent


def three_full_quotas(program, folder):
    with with_256_mb(program, folder):
        boss = manager()
        report_path = begin_trial(boss)
        sent = {name: fill_quota(name) for name in ["cy", "di", "ed"]}
        ann, page = take_part("ann", "cy")
        texts = [longest_text(sent["cy"][post["id"]]) for post in page["posts"]]
        assert len(texts) == 50 and [post["text"] for post in page["posts"]] == texts
        page, report = read(ann, f"/pages/{page['id']}"), read(boss, report_path)
        assert report["readers"] == 1 and sum(report["reactions"].values()) == 1

    with with_256_mb(program, folder):
        assert read(ann, f"/pages/{page['id']}") == page and read(boss, report_path) == report
        take_part("bo", "di")
        for name in sent:
            check_posts(ann, name, sent[name])
        for _ in range(200):
            open_page("page of the 50 longest", ann, "size=50")


def full_old_build(program, old_program, folder):
    with with_256_mb(old_program, folder):
        boss, cy = manager(), join("cy")
        report_path = begin_trial(boss)
        sent = {publish(cy, longest_text("first"))["id"]: "first"}
        ann, page = take_part("ann", "cy")
        for seed in map(str, range(QUOTA)):
            status, post = send("old post", cy, "POST", "/posts", {"text": longest_text(seed)})
            if status != 201:
                break
            sent[post["id"]] = seed
        assert status == 507, status
        page, report = read(ann, f"/pages/{page['id']}"), read(boss, report_path)

    with with_256_mb(program, folder):
        check_posts(ann, "cy", sent)
        assert read(ann, f"/pages/{page['id']}") == page and read(boss, report_path) == report
        _, page = take_part("bo", "cy")
        assert [post["id"] for post in page["posts"]] == sorted(sent, reverse=True)[:50]

        # The old posts count toward the quota.
        each(range(QUOTA - len(sent)), lambda _: publish(cy, "hello"))
        publish(cy, "one more", 409)


with tempfile.TemporaryDirectory() as folder:
    three_full_quotas(sys.argv[1], folder)
if len(sys.argv) > 2:
    with tempfile.TemporaryDirectory() as folder:
        full_old_build(sys.argv[1], sys.argv[2], folder)
print_times()
