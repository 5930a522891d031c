#!/usr/bin/env python3
"""Runs the built server on the largest file and the largest manifest that it accepts.

Every page is renamed and edited between two releases, which is the most work for linking. Only
PAGES of the files have bytes of their own, since uploading 50,000 twice takes minutes: set PAGES
to 50000 to try that.
"""
import hashlib
import http.client
import json
import os
import random
import subprocess
import time
from concurrent.futures import ThreadPoolExecutor

MAX_FILES = 50_000
MAX_FILE_BYTES = 64 << 20
MAX_MANIFEST_BYTES = 16 << 20
MAX_COMPARED_BYTES = 4 << 20
PAGES = int(os.environ.get("PAGES", 1_000))
OWNER = {"name": "olga", "password": "a long password"}
headers = {}


def start():
    env = dict(os.environ, OWNER_NAME=OWNER["name"], OWNER_PASSWORD=OWNER["password"])
    with open("server.log", "a") as log:
        server = subprocess.Popen([env["PROGRAM"]], env=env, stdout=subprocess.PIPE, stderr=log)
    assert server.stdout.readline(), "the server didn't start"
    return server


def call(method, path, body=None, status=200):
    connection = http.client.HTTPConnection("127.0.0.1", int(os.environ["PORT"]), timeout=300)
    began = time.monotonic()
    connection.request(method, path, json.dumps(body) if isinstance(body, dict) else body, headers)
    response = connection.getresponse()
    data = response.read()
    connection.close()
    assert response.status == status, (method, path, response.status, data[:300])
    if (seconds := time.monotonic() - began) > 0.3:
        print(f"{seconds:.1f} s: {method} {path}")
    return data


def upload(name, files):
    """Uploads {path: (bytes, topics)}, and returns the draft's revision."""
    entries = [
        {"path": path, "sha256": hashlib.sha256(data).hexdigest(), "topics": topics}
        for path, (data, topics) in files.items()
    ]
    manifest = json.dumps({"files": entries}).ljust(MAX_MANIFEST_BYTES)
    draft = json.loads(call("PUT", f"/drafts/{name}", manifest, 201))

    def send(path):
        call("PUT", f"/drafts/{name}/files/{path}", files[path][0], 201)

    with ThreadPoolExecutor(8) as pool:
        list(pool.map(send, draft["missing"]))
    return draft["revision"]


def release(folder, manual):
    """Even pages have topics, and odd ones can only be followed by their text."""
    def text(i):
        rng = random.Random(i)
        words = " ".join(f"w{rng.randrange(5_000)}" for _ in range(300))
        return f"<nav>Home Next</nav><p>{words}<p>built for {folder}".encode()

    texts = [text(i) for i in range(min(PAGES, MAX_FILES - 1))]
    files = {"manual.txt": (manual, [])}
    for i in range(MAX_FILES - 1):
        topics = [f"library.module{i}.function{n}" for n in range(12 if i % 2 == 0 else 0)]
        files[f"{folder}/{folder}{i}.html"] = (texts[i] if i < len(texts) else b"", topics)
    return files


def check_longest_merge():
    """A page of 50 words goes to the very end of what's compared of another, and comes out again."""
    tips = " ".join(f"tip{i}" for i in range(50)).encode()
    guide = " ".join(f"g{i}" for i in range(600_000)).encode()[: MAX_COMPARED_BYTES - len(tips) - 1]
    apart = {"tips.txt": (tips, []), "guide.txt": (guide, [])}
    merged = {"guide.txt": (guide + b" " + tips + b" and more", [])}
    for name, files in [("0.1", apart), ("0.3", apart), ("0.2", merged)]:
        call("POST", f"/drafts/{name}/publish", {"revision": upload(name, files)}, 204)
    for name in ["0.1", "0.3"]:
        answer = json.loads(call("GET", f"/counterpart/{name}/tips.txt?to=0.2"))
        assert answer["path"] == "guide.txt", answer


def main():
    server = start()
    try:
        headers["Authorization"] = "Bearer " + json.loads(call("POST", "/login", OWNER))["token"]
        manual = random.Random(0).randbytes(MAX_FILE_BYTES).replace(b"\0", b" ")
        old, new = release("old", manual), release("new", manual)
        call("POST", "/drafts/1.0/publish", {"revision": upload("1.0", old)}, 204)
        for i in range(100):
            call("GET", f"/docs/1.0/old/old{i}.html")
        while len(json.loads(call("GET", "/popular"))["addresses"]) < 100:
            time.sleep(0.5)

        del new["new/new7.html"]
        upload("2.0", new)
        report = json.loads(call("GET", "/drafts/2.0/stranded?top=10000"))
        assert [it["path"] for it in report["stranded"]] == ["old/old7.html"], report
        assert json.loads(call("GET", "/drafts/2.0/doubtful")) == {"doubtful": []}
        call("POST", "/drafts/2.0/publish", {"revision": report["revision"]}, 204)

        call("PUT", "/corrections/1.0/old/old7.html?to=2.0", {"path": "new/new8.html"}, 204)
        revision = upload("1.0.1", old)
        assert json.loads(call("GET", "/drafts/1.0.1/stranded?top=10000"))["stranded"] == []
        assert json.loads(call("GET", "/drafts/1.0.1/doubtful")) == {"doubtful": []}
        call("POST", "/drafts/1.0.1/publish", {"revision": revision}, 204)

        server.kill()
        server.wait()
        server = start()
        assert call("GET", "/docs/1.0/manual.txt") == call("GET", "/docs/2.0/manual.txt") == manual
        assert len(json.loads(call("GET", "/releases/1.0"))["files"]) == MAX_FILES
        for i in [1, 2, 49_998]:
            answer = json.loads(call("GET", f"/counterpart/1.0/old/old{i}.html?topic=unknown"))
            assert answer["path"] == f"new/new{i}.html" and not answer["doubtful"], answer
        answer = json.loads(call("GET", "/counterpart/1.0.1/old/old7.html"))
        assert answer["path"] == "new/new8.html" and answer["corrected"], answer

        call("GET", "/docs/1/old/old49998.html", None, 302)
        answer = json.loads(call("GET", "/counterpart/2.0/new/new2.html?to=1"))
        assert answer["url"] == "/docs/1.0.1/old/old2.html", answer

        history = json.loads(call("GET", "/history/1.0/old/old49998.html"))
        assert [it["answer"]["path"] for it in history["topics"]] == ["new/new49998.html"] * 12
        headers["Accept"] = "text/html"
        assert b'href="/docs/2.0/new/new2.html"' in call("GET", "/docs/2.0/old/old2.html", None, 404)
        assert call("GET", "/docs/2.0/manual.txt") == manual

        del headers["Accept"]
        check_longest_merge()

        server.terminate()
        assert server.wait(30) == 0, "the server didn't stop cleanly"
    finally:
        server.kill()


main()
