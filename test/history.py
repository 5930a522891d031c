#!/usr/bin/env python3
"""Runs the built server on histories of pages that have many topics, releases and corrections."""
import json
import random

from harness import BROWSER, Server, in_parallel, page

RANDOM = random.Random(0)


def check_split(server):
    """A page with 500 topics splits in four, among 2,000 others, halfway through 100 releases."""
    steady = {f"p{i}.html": page(f"p{i}", [f"m{i}.f{n}" for n in range(5)]) for i in range(2_000)}
    topics = [f"big.f{n}" for n in range(500)]
    whole = {"big.html": page("big", topics)}
    parts = {f"part{i}.html": page(f"part{i}", topics[i * 100:][:100]) for i in range(4)}
    for name in range(1, 101):
        server.publish(f"1.{name}", steady | (whole if name <= 50 else parts))

    timed = server.timed
    history = json.loads(timed("/history/1.1/big.html", 1))
    assert len(history["releases"]) == 100 and len(history["topics"]) == 500
    assert sum(it["answer"]["defines_topic"] for it in history["topics"]) == 400
    assert timed("/history/1.1/big.html", 1, headers=BROWSER).count(b'<li id="big.f') == 500
    assert timed("/go/1.1/big.html", 1, 302, BROWSER) == "/history/1.1/big.html?to=1.100"
    assert timed("/docs/1/big.html", 1, 302, BROWSER) == "/history/1.50/big.html?to=1.100"
    assert timed("/docs/1/big.html?topic=big.f399", 1, 302) == "/docs/1.100/part3.html"


def check_tangles(server):
    """Each page is rewritten in each of 250 releases, and has 1,000 topics in the first."""
    names = range(1, 251)
    topics = {path: [f"{path}{n}" for n in range(1_000)] for path in ["crossing", "hub", "each"]}
    for name in names:
        files = {p: page(f"{p}{name}", it if name == 1 else []) for p, it in topics.items()}
        server.publish(name, files)

    made = [("crossing", a, b, "") for a in names for b in [a - 2, a + 2] if b in names]
    made += [("hub", *pair, "") for a in names[:-1] for pair in [(a, 250), (250, a)]]
    made += [("each", *RANDOM.sample(names, 2), f"&topic={it}") for it in topics["each"]]

    def correct(correction):
        path, start, end, topic = correction
        server.correct(f"{start}/{path}?to={end}{topic}", path)

    in_parallel(correct, made)

    # Following each topic by itself takes 30 s or more.
    for path, limit in [("crossing", 3), ("hub", 3), ("each", 25)]:
        history = json.loads(server.timed(f"/history/1/{path}?to=249", limit))
        for answer in RANDOM.sample(history["releases"], 10):
            assert answer == server.json("GET", f"/counterpart/1/{path}?to={answer['release']}")
        for it in RANDOM.sample(history["topics"], 20):
            asked = f"/counterpart/1/{path}?to=249&topic={it['topic']}"
            assert it["answer"] == server.json("GET", asked)


def main():
    for check in [check_split, check_tangles]:
        with Server(data=check.__name__, timeout=300) as server:
            check(server)


main()
