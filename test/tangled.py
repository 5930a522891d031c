#!/usr/bin/env python3
"""Runs the built server on pages that have many corrections that depend on each other.

Each tangle is a page of its own, in each of 250 releases.
"""
import hashlib
import http.client
import json
import os
import random
import subprocess
import time
from concurrent.futures import ThreadPoolExecutor

LAST = 250
MERGED = 2_000
NAMES = range(1, LAST + 1)
OWNER = {"name": "olga", "password": "a long password"}
RANDOM = random.Random(0)

# The releases that each page is corrected from and to.
TANGLES = {
    "crossing": [(a, b) for a in NAMES for b in [a - 2, a + 2] if b in NAMES],
    "hub": [pair for a in NAMES[:-1] for pair in [(a, LAST), (LAST, a)]],
}

# Corrections between neighbors settle every doubt but one, so most pages have many copies.
FORWARD = [(a, a + 1) for a in NAMES[:-1] if a != LAST - 5]
BACKWARD = [(b, a) for a, b in FORWARD]
for kind, settling in [("bare", []), ("forward", FORWARD), ("backward", BACKWARD)]:
    TANGLES[f"{kind}-fan"] = settling + [(a, LAST) for a in NAMES[:-6]] + [(LAST, 1)]
    TANGLES[f"{kind}-drawn"] = settling + [RANDOM.sample(NAMES, 2) for _ in range(600)]
TANGLES["seldom-hub"], TANGLES["seldom-drawn"] = TANGLES["hub"], TANGLES["bare-drawn"]


def call(method, path, body=None, status=200, token=None, accept="*/*"):
    connection = http.client.HTTPConnection("127.0.0.1", int(os.environ["PORT"]), timeout=60)
    headers = {"Accept": accept} | ({"Authorization": f"Bearer {token}"} if token else {})
    connection.request(method, path, json.dumps(body) if isinstance(body, dict) else body, headers)
    response = connection.getresponse()
    data = response.read()
    connection.close()
    assert response.status == status, (method, path, response.status, data[:300])
    return data


def text(page, release):
    """A page is rewritten in every release, or in every 50th."""
    edition = release // 50 if page.startswith("seldom") else release
    return " ".join(f"{page.replace('-', '')}{edition}w{word}" for word in range(40)).encode()


def tangle(token):
    for name in NAMES:
        files = [{"path": p, "sha256": hashlib.sha256(text(p, name)).hexdigest()} for p in TANGLES]
        draft = json.loads(call("PUT", f"/drafts/{name}", {"files": files}, 201, token))
        for page in draft["missing"]:
            call("PUT", f"/drafts/{name}/files/{page}", text(page, name), 201, token)
        call("POST", f"/drafts/{name}/publish", {"revision": draft["revision"]}, 204, token)

    def correct(page):
        for start, end in TANGLES[page]:
            call("PUT", f"/corrections/{start}/{page}?to={end}", {"path": page}, 204, token)

    with ThreadPoolExecutor(8) as pool:
        list(pool.map(correct, TANGLES))


def counterpart(page, start, end):
    """The time is the best of three tries, since the machine may be busy."""
    times, limit = [], 0.5 if page in ["crossing", "hub"] else 2
    while len(times) < 3 and not any(seconds < limit for seconds in times):
        began = time.monotonic()
        answer = json.loads(call("GET", f"/counterpart/{start}/{page}?to={end}"))
        times.append(time.monotonic() - began)
    print(f"{min(times):.3f} s: {page} from {start} to {end}")
    assert min(times) < limit, (page, start, end, times)
    return answer["path"], answer["doubtful"], answer["corrected"]


def check_merges(token):
    """Thousands of pages are corrected to one. A report on a release in between, where they're all
    in doubt, has to look at each, and mustn't look at all the others each time."""
    def draft(name, pages):
        files = [{"path": p, "sha256": hashlib.sha256(text(p, name)).hexdigest()} for p in pages]
        reply = json.loads(call("PUT", f"/drafts/{name}", {"files": files}, 201, token))
        for page in reply["missing"]:
            call("PUT", f"/drafts/{name}/files/{page}", text(page, name), 201, token)
        return {"revision": reply["revision"]}

    pages = [f"merged{i}x" for i in range(MERGED)]
    call("POST", "/drafts/300/publish", draft(300, pages), 204, token)
    call("POST", "/drafts/302/publish", draft(302, ["all"]), 204, token)
    for page in pages:
        call("PUT", f"/corrections/300/{page}?to=302", {"path": "all"}, 204, token)
        call("GET", f"/docs/300/{page}")
    assert b'href="/docs/300/merged' in call("GET", "/docs/300/all", None, 404, accept="text/html")
    assert len(json.loads(call("GET", "/history/302/all"))["releases"]) == 2
    draft(301, pages + ["all"])
    while len(json.loads(call("GET", "/popular?top=10000", token=token))["addresses"]) < MERGED:
        time.sleep(0.5)

    # The draft's pages are no copies, so /docs/latest would lose each of them.
    for report, listed in [("doubtful", 2 * MERGED + 2), ("stranded", MERGED)]:
        began = time.monotonic()
        reply = json.loads(call("GET", f"/drafts/301/{report}?top=10000", token=token))
        seconds = time.monotonic() - began
        print(f"{seconds:.3f} s: the {report} report")
        assert len(reply[report]) == listed and seconds < 5, (report, len(reply[report]), seconds)


def main():
    env = dict(os.environ, OWNER_NAME=OWNER["name"], OWNER_PASSWORD=OWNER["password"])
    with open("server.log", "a") as log:
        server = subprocess.Popen([env["PROGRAM"]], env=env, stdout=subprocess.PIPE, stderr=log)
    try:
        assert server.stdout.readline(), "the server didn't start"
        token = json.loads(call("POST", "/login", OWNER))["token"]
        check_merges(token)
        tangle(token)
        assert counterpart("crossing", LAST - 1, LAST) == ("crossing", True, False)
        assert counterpart("crossing", 1, 3) == ("crossing", False, True)
        for page in TANGLES:
            drawn = [RANDOM.sample(NAMES, 2) for _ in range(3)]
            for start, end in [(LAST - 1, LAST), (1, LAST), (LAST, 2), (2, LAST - 1)] + drawn:
                assert counterpart(page, start, end)[0] == page

            start, end = drawn[0]
            history = json.loads(call("GET", f"/history/{start}/{page}"))
            answer = json.loads(call("GET", f"/counterpart/{start}/{page}?to={end}"))
            assert history["releases"][end - 1] == answer

        # Other readers are served during a search.
        with ThreadPoolExecutor(1) as pool:
            search = pool.submit(counterpart, "crossing", LAST, 2)
            while not search.done():
                assert call("GET", "/docs/7/crossing") == text("crossing", 7)
                time.sleep(0.05)
            assert search.result() == ("crossing", False, True)
    finally:
        server.kill()


main()
