#!/usr/bin/env python3
"""Runs the built server on pages that have many corrections that depend on each other.

Each tangle is a page of its own, in each of 250 releases.
"""
import json
import random
import time
from concurrent.futures import ThreadPoolExecutor

from harness import BROWSER, Server, in_parallel, page

LAST = 250
MERGED = 2_000
NAMES = range(1, LAST + 1)
RANDOM = random.Random(0)

# The releases that each page is corrected from and to.
TANGLES = {
    "crossing": [(a, b) for a in NAMES for b in [a - 2, a + 2] if b in NAMES],
    "hub": [pair for a in NAMES[:-1] for pair in [(a, LAST), (LAST, a)]],
}

# Corrections between neighbors settle every doubt but one, so most pages have many copies.
FORWARD = [(a, a + 1) for a in NAMES[:-1] if a != LAST - 5]
BACKWARD = [(b, a) for a, b in FORWARD]
for kind, settling in [("bare", []), ("forward", FORWARD), ("backward", BACKWARD)]:
    TANGLES[f"{kind}-fan"] = settling + [(a, LAST) for a in NAMES[:-6]] + [(LAST, 1)]
    TANGLES[f"{kind}-drawn"] = settling + [RANDOM.sample(NAMES, 2) for _ in range(600)]
TANGLES["seldom-hub"], TANGLES["seldom-drawn"] = TANGLES["hub"], TANGLES["bare-drawn"]


def files_of(release, paths):
    """A page is rewritten in every release, or in every 50th."""
    def edition(path):
        return release // 50 if path.startswith("seldom") else release

    return {path: page(f"{path.replace('-', '')}{edition(path)}") for path in paths}


def tangle(server):
    for name in NAMES:
        server.publish(name, files_of(name, TANGLES))

    def correct(path):
        for start, end in TANGLES[path]:
            server.correct(f"{start}/{path}?to={end}", path)

    in_parallel(correct, TANGLES)


def counterpart(server, path, start, end):
    limit = 0.5 if path in ["crossing", "hub"] else 2
    answer = json.loads(server.timed(f"/counterpart/{start}/{path}?to={end}", limit))
    return answer["path"], answer["doubtful"], answer["corrected"]


def check_merges(server):
    """Thousands of pages are corrected to one. A report on a release in between, where they're all
    in doubt, has to look at each, and mustn't look at all the others each time."""
    paths = [f"merged{i}x" for i in range(MERGED)]
    server.publish(300, files_of(300, paths))
    server.publish(302, files_of(302, ["all"]))
    for path in paths:
        server.correct(f"300/{path}?to=302", "all")
        server.call("GET", f"/docs/300/{path}")
    assert b'href="/docs/300/merged' in server.call("GET", "/docs/300/all", None, 404, BROWSER)
    assert len(server.json("GET", "/history/302/all")["releases"]) == 2
    server.upload(301, files_of(301, paths + ["all"]))
    server.wait_for_visits(MERGED)

    # The draft's pages are no copies, so /docs/latest would lose each of them.
    for report, listed in [("doubtful", 2 * MERGED + 2), ("stranded", MERGED)]:
        began = time.monotonic()
        reply = server.as_owner("GET", f"/drafts/301/{report}?top=10000")
        seconds = time.monotonic() - began
        assert len(reply[report]) == listed and seconds < 5, (report, len(reply[report]), seconds)


def check_tangles(server):
    tangle(server)
    assert counterpart(server, "crossing", LAST - 1, LAST) == ("crossing", True, False)
    assert counterpart(server, "crossing", 1, 3) == ("crossing", False, True)
    for path in TANGLES:
        drawn = [RANDOM.sample(NAMES, 2) for _ in range(3)]
        for start, end in [(LAST - 1, LAST), (1, LAST), (LAST, 2), (2, LAST - 1)] + drawn:
            assert counterpart(server, path, start, end)[0] == path

        start, end = drawn[0]
        history = server.json("GET", f"/history/{start}/{path}")
        answer = server.json("GET", f"/counterpart/{start}/{path}?to={end}")
        assert history["releases"][end - 1] == answer

    # Other readers are served during a search.
    text, _ = files_of(7, TANGLES)["crossing"]
    with ThreadPoolExecutor(1) as pool:
        search = pool.submit(counterpart, server, "crossing", LAST, 2)
        while not search.done():
            assert server.call("GET", "/docs/7/crossing") == text
            time.sleep(0.05)
        assert search.result() == ("crossing", False, True)


def main():
    with Server() as server:
        check_merges(server)
        check_tangles(server)


main()
