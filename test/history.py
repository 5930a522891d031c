#!/usr/bin/env python3
"""Runs the built server on histories of pages that have many topics, releases and corrections."""
import hashlib
import http.client
import json
import os
import random
import subprocess
import time
from concurrent.futures import ThreadPoolExecutor

OWNER = {"name": "olga", "password": "a long password"}
BROWSER = {"Accept": "text/html"}
RANDOM = random.Random(0)
member = {}


def call(method, path, body=None, status=200, headers=member):
    connection = http.client.HTTPConnection("127.0.0.1", int(os.environ["PORT"]), timeout=300)
    connection.request(method, path, json.dumps(body) if isinstance(body, dict) else body, headers)
    response = connection.getresponse()
    data = response.read()
    connection.close()
    assert response.status == status, (method, path, response.status, data[:300])
    return response.getheader("location") or data


def timed(path, limit, status=200, headers={}):
    """The time is the best of three tries, since the machine may be busy."""
    times = []
    while len(times) < 3 and not any(seconds < limit for seconds in times):
        began = time.monotonic()
        reply = call("GET", path, None, status, headers)
        times.append(time.monotonic() - began)
    print(f"{min(times):.3f} s: {path}")
    assert min(times) < limit, (path, times)
    return reply


def page(subject, topics):
    data = " ".join(f"{subject}w{word}" for word in range(40)).encode()
    return data, hashlib.sha256(data).hexdigest(), topics


def publish(name, pages):
    files = [{"path": path, "sha256": it[1], "topics": it[2]} for path, it in pages.items()]
    draft = json.loads(call("PUT", f"/drafts/{name}", {"files": files}, 201))

    def send(path):
        call("PUT", f"/drafts/{name}/files/{path}", pages[path][0], 201)

    with ThreadPoolExecutor(8) as pool:
        list(pool.map(send, draft["missing"]))
    call("POST", f"/drafts/{name}/publish", {"revision": draft["revision"]}, 204)


def check_split():
    """A page with 500 topics splits in four, among 2,000 others, halfway through 100 releases."""
    steady = {f"p{i}.html": page(f"p{i}", [f"m{i}.f{n}" for n in range(5)]) for i in range(2_000)}
    topics = [f"big.f{n}" for n in range(500)]
    whole = {"big.html": page("big", topics)}
    parts = {f"part{i}.html": page(f"part{i}", topics[i * 100:][:100]) for i in range(4)}
    for name in range(1, 101):
        publish(f"1.{name}", steady | (whole if name <= 50 else parts))

    history = json.loads(timed("/history/1.1/big.html", 1))
    assert len(history["releases"]) == 100 and len(history["topics"]) == 500
    assert sum(it["answer"]["defines_topic"] for it in history["topics"]) == 400
    assert timed("/history/1.1/big.html", 1, headers=BROWSER).count(b'<li id="big.f') == 500
    assert timed("/go/1.1/big.html", 1, 302, BROWSER) == "/history/1.1/big.html?to=1.100"
    assert timed("/docs/1/big.html", 1, 302, BROWSER) == "/history/1.50/big.html?to=1.100"
    assert timed("/docs/1/big.html?topic=big.f399", 1, 302) == "/docs/1.100/part3.html"


def check_tangles():
    """Each page is rewritten in each of 250 releases, and has 1,000 topics in the first."""
    names = range(1, 251)
    topics = {path: [f"{path}{n}" for n in range(1_000)] for path in ["crossing", "hub", "each"]}
    for name in names:
        publish(name, {p: page(f"{p}{name}", it if name == 1 else []) for p, it in topics.items()})

    made = [("crossing", a, b, "") for a in names for b in [a - 2, a + 2] if b in names]
    made += [("hub", *pair, "") for a in names[:-1] for pair in [(a, 250), (250, a)]]
    made += [("each", *RANDOM.sample(names, 2), f"&topic={it}") for it in topics["each"]]

    def correct(path, start, end, topic):
        call("PUT", f"/corrections/{start}/{path}?to={end}{topic}", {"path": path}, 204)

    with ThreadPoolExecutor(8) as pool:
        list(pool.map(correct, *zip(*made)))

    # Following each topic by itself takes 30 s or more.
    for path, limit in [("crossing", 3), ("hub", 3), ("each", 25)]:
        history = json.loads(timed(f"/history/1/{path}?to=249", limit))
        for answer in RANDOM.sample(history["releases"], 10):
            assert answer == json.loads(call("GET", f"/counterpart/1/{path}?to={answer['release']}"))
        for it in RANDOM.sample(history["topics"], 20):
            asked = f"/counterpart/1/{path}?to=249&topic={it['topic']}"
            assert it["answer"] == json.loads(call("GET", asked))


def main():
    for check in [check_split, check_tangles]:
        env = dict(os.environ, OWNER_NAME=OWNER["name"], OWNER_PASSWORD=OWNER["password"])
        env["DATA"] = check.__name__
        with open("server.log", "a") as log:
            server = subprocess.Popen([env["PROGRAM"]], env=env, stdout=subprocess.PIPE, stderr=log)
        try:
            assert server.stdout.readline(), "the server didn't start"
            token = json.loads(call("POST", "/login", OWNER, headers={}))["token"]
            member["Authorization"] = f"Bearer {token}"
            check()
        finally:
            server.kill()
            server.wait()


main()
