#!/usr/bin/env python3
"""Runs the built server on the deepest search for copies that README.md says it can answer.

A page is rewritten in every release, and each has corrections that skip a release in both
directions. Whether any of them has a copy depends on all the others, and in the end none has.
"""
import hashlib
import http.client
import json
import os
import subprocess
import time
from concurrent.futures import ThreadPoolExecutor

RELEASES = 150
OWNER = {"name": "olga", "password": "a long password"}


def call(method, path, body=None, status=200, token=None):
    connection = http.client.HTTPConnection("127.0.0.1", int(os.environ["PORT"]), timeout=60)
    headers = {"Authorization": f"Bearer {token}"} if token else {}
    connection.request(method, path, json.dumps(body) if isinstance(body, dict) else body, headers)
    response = connection.getresponse()
    data = response.read()
    connection.close()
    assert response.status == status, (method, path, response.status, data[:300])
    return data


def text(release):
    return " ".join(f"r{release}w{word}" for word in range(40)).encode()


def tangle(token):
    for name in range(RELEASES):
        files = [{"path": "p", "sha256": hashlib.sha256(text(name)).hexdigest()}]
        draft = json.loads(call("PUT", f"/drafts/{name}", {"files": files}, 201, token))
        call("PUT", f"/drafts/{name}/files/p", text(name), 201, token)
        call("POST", f"/drafts/{name}/publish", {"revision": draft["revision"]}, 204, token)
    for name in range(RELEASES - 2):
        for start, end in [(name, name + 2), (name + 2, name)]:
            call("PUT", f"/corrections/{start}/p?to={end}", {"path": "p"}, 204, token)


def counterpart(start, end):
    began = time.monotonic()
    answer = json.loads(call("GET", f"/counterpart/{start}/p?to={end}"))
    print(f"{time.monotonic() - began:.1f} s: from {start} to {end}")
    return answer["path"], answer["doubtful"], answer["corrected"]


def main():
    env = dict(os.environ, OWNER_NAME=OWNER["name"], OWNER_PASSWORD=OWNER["password"])
    with open("server.log", "a") as log:
        server = subprocess.Popen([env["PROGRAM"]], env=env, stdout=subprocess.PIPE, stderr=log)
    try:
        assert server.stdout.readline(), "the server didn't start"
        tangle(json.loads(call("POST", "/login", OWNER))["token"])
        last = RELEASES - 1
        assert counterpart(last - 1, last) == ("p", True, False)

        # Other readers are served during a search.
        with ThreadPoolExecutor(1) as pool:
            search = pool.submit(counterpart, last, 1)
            while not search.done():
                assert call("GET", "/docs/7/p") == text(7)
                time.sleep(0.05)
            assert search.result() == ("p", False, True)
    finally:
        server.kill()


main()
