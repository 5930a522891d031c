#!/usr/bin/env python3
"""Checks that a reader who asks for or reads little of the largest file costs the server little.

Each request is timed against a download of the whole file, by the best of several tries, so a slow
or busy machine makes no difference.
"""
import hashlib
import os
import random
import time

from harness import Server

SIZE = 64 << 20
VIDEO = random.Random(0).randbytes(SIZE)
SHA256 = hashlib.sha256(VIDEO).hexdigest()
PATHS = ["video.mp4", "manual.pdf", "index.js", "page.html", "classes.svg", "feed.xml", "archive"]
PAUSE_SECONDS = int(os.environ.get("PAUSE_SECONDS", 0))  # slow/paused.sh sets this.


def best_seconds(server, path, headers, status, expected, method="GET"):
    times = []
    for _ in range(5):
        began = time.monotonic()
        data = server.call(method, f"/docs/1/{path}", None, status, headers)
        times.append(time.monotonic() - began)
        assert data == expected, (path, headers)
    return min(times)


def small_requests():
    """Yields a path, the request's headers, and the status and body that it should get."""
    yield "video.mp4", {"Range": "bytes=0-0"}, 206, VIDEO[:1]
    yield "video.mp4", {"Range": "bytes=-100"}, 206, VIDEO[-100:]
    yield "video.mp4", {"Range": f"bytes={SIZE}-"}, 416, b""

    rng = random.Random(1)
    for _ in range(20):
        first = rng.randrange(SIZE)
        last = first + rng.randrange(300_000)
        headers = {"Range": f"bytes={first}-{last}", "If-Range": f'"{SHA256}"'}
        yield "video.mp4", headers, 206, VIDEO[first : last + 1]

    for path in ["video.mp4", "index.js"]:
        yield path, {"If-None-Match": f'"{SHA256}"'}, 304, b""
        yield path, {"If-Match": '"another"'}, 412, b""

    for path in PATHS:
        yield path, {}, 200, b"", "HEAD"


def memory(server):
    with open(f"/proc/{server.process.pid}/status") as status:
        return next(int(line.split()[1]) << 10 for line in status if line.startswith("VmRSS:"))


def check_stalled(server, path, first=0, pause_seconds=0):
    """100 readers stop after a few bytes. Another gets the file, and one of them reads on."""
    headers, status = ({"Range": f"bytes={first}-"}, 206) if first else ({}, 200)
    request = ("GET", f"/docs/1/{path}", None, status, headers)
    before = memory(server)
    stalled = [server.begin(*request) for _ in range(100)]
    starts = [response.read(10) for response in stalled]
    assert server.call(*request) == VIDEO[first:], path
    used = memory(server)
    assert used < min(10**9, before + 100 * (3 << 20)), f"{path}: {before >> 20}, {used >> 20} MiB"

    time.sleep(pause_seconds)
    assert starts[7] + stalled[7].read() == VIDEO[first:], path
    for response in stalled:
        response.close()


def main():
    with Server() as server:
        server.publish("1", {path: (VIDEO, []) for path in PATHS})
        for path in PATHS:
            check_stalled(server, path)
        check_stalled(server, "video.mp4", first=12_345, pause_seconds=PAUSE_SECONDS)

        with server.begin("HEAD", "/docs/1/manual.pdf") as head:
            assert head.headers["Content-Length"] == f"{SIZE}"
            assert head.headers["ETag"] == f'"{SHA256}"'

        whole = best_seconds(server, "video.mp4", {}, 200, VIDEO)
        for request in small_requests():
            seconds = best_seconds(server, *request)
            assert seconds < whole / 5, f"{request[:2]} took {seconds:.3f} s, and all {whole:.3f} s"


main()
