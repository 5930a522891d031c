#!/usr/bin/env python3
"""Runs the built server on the largest file and the largest manifest that it accepts.

Every page is renamed and edited between two releases, which is the most work for linking. Only
PAGES of the files have bytes of their own, since uploading 50,000 twice takes minutes: set PAGES
to 50000 to try that.
"""
import os
import random

from harness import BROWSER, Server

MAX_FILES = 50_000
MAX_FILE_BYTES = 64 << 20
MAX_MANIFEST_BYTES = 16 << 20
MAX_COMPARED_BYTES = 4 << 20
PAGES = int(os.environ.get("PAGES", 1_000))


def release(folder, manual):
    """Even pages have topics, and odd ones can only be followed by their text."""
    def text(i):
        rng = random.Random(i)
        words = " ".join(f"w{rng.randrange(5_000)}" for _ in range(300))
        return f"<nav>Home Next</nav><p>{words}<p>built for {folder}".encode()

    texts = [text(i) for i in range(min(PAGES, MAX_FILES - 1))]
    files = {"manual.txt": (manual, [])}
    for i in range(MAX_FILES - 1):
        topics = [f"library.module{i}.function{n}" for n in range(12 if i % 2 == 0 else 0)]
        files[f"{folder}/{folder}{i}.html"] = (texts[i] if i < len(texts) else b"", topics)
    return files


def check_largest_releases(server):
    manual = random.Random(0).randbytes(MAX_FILE_BYTES).replace(b"\0", b" ")
    old, new = release("old", manual), release("new", manual)
    server.publish("1.0", old, MAX_MANIFEST_BYTES)
    for i in range(100):
        server.call("GET", f"/docs/1.0/old/old{i}.html")
    server.wait_for_visits(100)

    del new["new/new7.html"]
    server.upload("2.0", new, MAX_MANIFEST_BYTES)
    report = server.as_owner("GET", "/drafts/2.0/stranded?top=10000")
    assert [it["path"] for it in report["stranded"]] == ["old/old7.html"], report
    assert server.as_owner("GET", "/drafts/2.0/doubtful") == {"doubtful": []}
    server.approve("2.0", report["revision"])

    server.correct("1.0/old/old7.html?to=2.0", "new/new8.html")
    revision = server.upload("1.0.1", old, MAX_MANIFEST_BYTES)
    assert server.as_owner("GET", "/drafts/1.0.1/stranded?top=10000")["stranded"] == []
    assert server.as_owner("GET", "/drafts/1.0.1/doubtful") == {"doubtful": []}
    server.approve("1.0.1", revision)

    server.kill()
    server.start()
    for name in ["1.0", "2.0"]:
        assert server.call("GET", f"/docs/{name}/manual.txt") == manual
    assert len(server.json("GET", "/releases/1.0")["files"]) == MAX_FILES
    for i in [1, 2, 49_998]:
        answer = server.json("GET", f"/counterpart/1.0/old/old{i}.html?topic=unknown")
        assert answer["path"] == f"new/new{i}.html" and not answer["doubtful"], answer
    answer = server.json("GET", "/counterpart/1.0.1/old/old7.html")
    assert answer["path"] == "new/new8.html" and answer["corrected"], answer

    server.call("GET", "/docs/1/old/old49998.html", None, 302)
    answer = server.json("GET", "/counterpart/2.0/new/new2.html?to=1")
    assert answer["url"] == "/docs/1.0.1/old/old2.html", answer

    history = server.json("GET", "/history/1.0/old/old49998.html")
    assert [it["answer"]["path"] for it in history["topics"]] == ["new/new49998.html"] * 12
    missing = server.call("GET", "/docs/2.0/old/old2.html", None, 404, BROWSER)
    assert b'href="/docs/2.0/new/new2.html"' in missing
    assert server.call("GET", "/docs/2.0/manual.txt", headers=BROWSER) == manual


def check_longest_merge(server):
    """A page of 50 words goes to the very end of what's compared of another, and comes out again."""
    tips = " ".join(f"tip{i}" for i in range(50)).encode()
    guide = " ".join(f"g{i}" for i in range(600_000)).encode()[: MAX_COMPARED_BYTES - len(tips) - 1]
    apart = {"tips.txt": (tips, []), "guide.txt": (guide, [])}
    merged = {"guide.txt": (guide + b" " + tips + b" and more", [])}
    for name, files in [("0.1", apart), ("0.3", apart), ("0.2", merged)]:
        server.publish(name, files, MAX_MANIFEST_BYTES)
    for name in ["0.1", "0.3"]:
        answer = server.json("GET", f"/counterpart/{name}/tips.txt?to=0.2")
        assert answer["path"] == "guide.txt", answer


def main():
    with Server(timeout=300) as server:
        check_largest_releases(server)
        check_longest_merge(server)
        server.process.terminate()
        assert server.process.wait(30) == 0, "the server didn't stop cleanly"


main()
