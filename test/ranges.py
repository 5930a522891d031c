#!/usr/bin/env python3
"""Checks that a reader who asks for or reads little of the largest file costs the server little.

Each request is timed against a download of the whole file, by the best of several tries, so a slow
or busy machine makes no difference.
"""
import hashlib
import http.client
import json
import os
import random
import subprocess
import time

SIZE = 64 << 20
OWNER = {"name": "olga", "password": "a long password"}
VIDEO = random.Random(0).randbytes(SIZE)
SHA256 = hashlib.sha256(VIDEO).hexdigest()
PATHS = ["video.mp4", "manual.pdf", "index.js", "page.html", "classes.svg", "feed.xml", "archive"]
PAUSE_SECONDS = int(os.environ.get("PAUSE_SECONDS", 0))  # slow/paused.sh sets this.


def begin(method, path, body=None, headers={}, status=200):
    """Returns the response with its body unread. Its connection closes when it does."""
    connection = http.client.HTTPConnection("127.0.0.1", int(os.environ["PORT"]), timeout=60)
    body = json.dumps(body) if isinstance(body, dict) else body
    connection.request(method, path, body, {**headers, "Connection": "close"})
    response = connection.getresponse()
    assert response.status == status, (method, path, headers, response.status, response.read(300))
    return response


def call(*request):
    with begin(*request) as response:
        return response.read()


def publish(paths):
    owner = {"Authorization": "Bearer " + json.loads(call("POST", "/login", OWNER))["token"]}
    files = [{"path": path, "sha256": SHA256} for path in paths]
    draft = json.loads(call("PUT", "/drafts/1", {"files": files}, owner, 201))
    call("PUT", f"/drafts/1/files/{paths[0]}", VIDEO, owner, 201)
    call("POST", "/drafts/1/publish", {"revision": draft["revision"]}, owner, 204)


def best_seconds(path, headers, status, expected, method="GET"):
    times = []
    for _ in range(5):
        began = time.monotonic()
        data = call(method, f"/docs/1/{path}", None, headers, status)
        times.append(time.monotonic() - began)
        assert data == expected, (path, headers)
    return min(times)


def small_requests():
    """Yields a path, the request's headers, and the status and body that it should get."""
    yield "video.mp4", {"Range": "bytes=0-0"}, 206, VIDEO[:1]
    yield "video.mp4", {"Range": "bytes=-100"}, 206, VIDEO[-100:]
    yield "video.mp4", {"Range": f"bytes={SIZE}-"}, 416, b""

    rng = random.Random(1)
    for _ in range(20):
        first = rng.randrange(SIZE)
        last = first + rng.randrange(300_000)
        headers = {"Range": f"bytes={first}-{last}", "If-Range": f'"{SHA256}"'}
        yield "video.mp4", headers, 206, VIDEO[first : last + 1]

    for path in ["video.mp4", "index.js"]:
        yield path, {"If-None-Match": f'"{SHA256}"'}, 304, b""
        yield path, {"If-Match": '"another"'}, 412, b""

    for path in PATHS:
        yield path, {}, 200, b"", "HEAD"


def memory(server):
    with open(f"/proc/{server.pid}/status") as status:
        return next(int(line.split()[1]) << 10 for line in status if line.startswith("VmRSS:"))


def check_stalled(server, path, first=0, pause_seconds=0):
    """100 readers stop after a few bytes. Another gets the file, and one of them reads on."""
    headers, status = ({"Range": f"bytes={first}-"}, 206) if first else ({}, 200)
    request = ("GET", f"/docs/1/{path}", None, headers, status)
    before = memory(server)
    stalled = [begin(*request) for _ in range(100)]
    starts = [response.read(10) for response in stalled]
    assert call(*request) == VIDEO[first:], path
    used = memory(server)
    assert used < min(10**9, before + 100 * (3 << 20)), f"{path}: {before >> 20}, {used >> 20} MiB"

    time.sleep(pause_seconds)
    assert starts[7] + stalled[7].read() == VIDEO[first:], path
    for response in stalled:
        response.close()


def main():
    env = dict(os.environ, OWNER_NAME=OWNER["name"], OWNER_PASSWORD=OWNER["password"])
    with open("server.log", "a") as log:
        server = subprocess.Popen([env["PROGRAM"]], env=env, stdout=subprocess.PIPE, stderr=log)
    try:
        assert server.stdout.readline(), "the server didn't start"
        publish(PATHS)
        for path in PATHS:
            check_stalled(server, path)
        check_stalled(server, "video.mp4", first=12_345, pause_seconds=PAUSE_SECONDS)

        with begin("HEAD", "/docs/1/manual.pdf") as head:
            assert head.headers["Content-Length"] == f"{SIZE}"
            assert head.headers["ETag"] == f'"{SHA256}"'

        whole = best_seconds("video.mp4", {}, 200, VIDEO)
        for request in small_requests():
            seconds = best_seconds(*request)
            assert seconds < whole / 5, f"{request[:2]} took {seconds:.3f} s, and all {whole:.3f} s"
    finally:
        server.kill()


main()
