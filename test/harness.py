"""Starts the built server, calls it and uploads to it, for the scripts in this folder."""
import hashlib
import http.client
import json
import os
import subprocess
import time
from concurrent.futures import ThreadPoolExecutor

OWNER = {"name": "olga", "password": "a long password"}
BROWSER = {"Accept": "text/html"}


class Server:
    """Runs for the length of a `with` block. `timeout` is how long a call may wait, in seconds."""

    def __init__(self, data="data", timeout=60):
        self.data, self.timeout = data, timeout

    def __enter__(self):
        try:
            self.start()
            token = self.json("POST", "/login", OWNER)["token"]
        except BaseException:
            self.kill()
            raise
        self.owner = {"Authorization": f"Bearer {token}"}
        return self

    def __exit__(self, *_):
        self.kill()

    def start(self):
        env = dict(os.environ, OWNER_NAME=OWNER["name"], OWNER_PASSWORD=OWNER["password"])
        env["DATA"] = self.data
        with open("server.log", "a") as log:
            self.process = subprocess.Popen(
                [env["PROGRAM"]], env=env, stdout=subprocess.PIPE, stderr=log
            )
        assert self.process.stdout.readline(), "the server didn't start"

    def kill(self):
        self.process.kill()
        self.process.wait()

    def begin(self, method, path, body=None, status=200, headers={}):
        """Returns the response with its body unread. Its connection closes when it does."""
        port = int(os.environ["PORT"])
        connection = http.client.HTTPConnection("127.0.0.1", port, timeout=self.timeout)
        body = json.dumps(body) if isinstance(body, dict) else body
        connection.request(method, path, body, {**headers, "Connection": "close"})
        response = connection.getresponse()
        assert response.status == status, (method, path, response.status, response.read(300))
        return response

    def call(self, *request, **options):
        """Returns the body, or where a redirect leads. It takes what `begin` does."""
        with self.begin(*request, **options) as response:
            data = response.read()
            return response.getheader("location") or data

    def json(self, *request, **options):
        return json.loads(self.call(*request, **options))

    def as_owner(self, method, path, body=None, status=200):
        """Returns the reply's JSON, if it has any."""
        began = time.monotonic()
        data = self.call(method, path, body, status, self.owner)
        if (seconds := time.monotonic() - began) > 0.3:
            print(f"{seconds:.1f} s: {method} {path}")
        return json.loads(data) if data else None

    def timed(self, path, limit, status=200, headers={}):
        """A GET that has to take under `limit` seconds. It gets three tries, on a busy machine."""
        times = []
        while len(times) < 3 and not any(seconds < limit for seconds in times):
            began = time.monotonic()
            reply = self.call("GET", path, None, status, headers)
            times.append(time.monotonic() - began)
        print(f"{min(times):.3f} s: {path}")
        assert min(times) < limit, (path, times)
        return reply

    def upload(self, name, files, manifest_bytes=0):
        """Uploads {path: (bytes, topics)} as a new draft, and returns its revision.

        The manifest is padded to `manifest_bytes`.
        """
        contents = {data for data, _ in files.values()}
        hashes = {data: hashlib.sha256(data).hexdigest() for data in contents}
        entries = [
            {"path": path, "sha256": hashes[data], "topics": topics}
            for path, (data, topics) in files.items()
        ]
        manifest = json.dumps({"files": entries}).ljust(manifest_bytes)
        draft = self.as_owner("PUT", f"/drafts/{name}", manifest, 201)

        def send(path):
            self.as_owner("PUT", f"/drafts/{name}/files/{path}", files[path][0], 201)

        in_parallel(send, draft["missing"])
        return draft["revision"]

    def approve(self, name, revision):
        self.as_owner("POST", f"/drafts/{name}/publish", {"revision": revision}, 204)

    def publish(self, name, files, manifest_bytes=0):
        self.approve(name, self.upload(name, files, manifest_bytes))

    def correct(self, address, path):
        self.as_owner("PUT", f"/corrections/{address}", {"path": path}, 204)

    def wait_for_visits(self, count):
        """Waits until visits to this many addresses have been saved."""
        while len(self.as_owner("GET", "/popular?top=10000")["addresses"]) < count:
            time.sleep(0.5)


def in_parallel(action, items):
    with ThreadPoolExecutor(8) as pool:
        list(pool.map(action, items))


def page(subject, topics=[]):
    """A file for `upload`, which shares no word with any other subject's."""
    return " ".join(f"{subject}w{word}" for word in range(40)).encode(), topics
