"""What the scripts share: replicas of the built program, and a recovery server for them."""
import contextlib
import http.server
import json
import os
import subprocess
import threading
import time
import urllib.error
import urllib.request

TOKEN = "script-token-of-"


def wait_for(what, condition, seconds=90):
    deadline = time.monotonic() + seconds
    while not condition():
        assert time.monotonic() < deadline, f"gave up waiting for {what}"
        time.sleep(0.05)


@contextlib.contextmanager
def recovery_server(snapshot_of):
    """Serves snapshot_of(instrument), or 503 if that's None. Yields its URL."""

    class Handler(http.server.BaseHTTPRequestHandler):
        def do_GET(self):
            snapshot = snapshot_of(self.path.removeprefix("/snapshots/"))
            is_encoded = isinstance(snapshot, bytes)
            body = snapshot if is_encoded else json.dumps(snapshot, separators=(",", ":")).encode()
            with contextlib.suppress(ConnectionError):  # The caller may have been killed.
                self.send_response(503 if snapshot is None else 200)
                self.send_header("content-length", str(len(body)))
                self.end_headers()
                self.wfile.write(body)

        def log_message(self, *_):
            pass

    with http.server.ThreadingHTTPServer(("127.0.0.1", 0), Handler) as server:
        threading.Thread(target=server.serve_forever, daemon=True).start()
        yield f"http://127.0.0.1:{server.server_port}"
        server.shutdown()


class Replica:
    def __init__(self, number, recovery_url):
        self.port = int(os.environ["PORT"]) + number
        self.log = f"replica{number}.log"
        settings = dict(os.environ, PORT=str(self.port), RECOVERY_URL=recovery_url)
        for role in ["trader", "operator", "feed"]:
            settings[f"{role.upper()}_TOKENS"] = f"{role}:{TOKEN}{role}"
        with open(self.log, "a") as log:
            self.process = subprocess.Popen(
                [os.environ["PROGRAM"]], env=settings, stdout=subprocess.PIPE, stderr=log
            )

    def __enter__(self):
        assert self.process.stdout.readline().startswith(b"ready"), open(self.log).read()
        return self

    def __exit__(self, failure, *_):
        self.kill()
        if failure:
            lines = [line for line in open(self.log) if not line.startswith("audit:")]
            print(*lines[-20:], sep="")

    def kill(self):
        self.process.kill()
        self.process.wait()

    def call(self, role, path, body=None, method=None):
        request = urllib.request.Request(
            f"http://127.0.0.1:{self.port}{path}",
            data=None if body is None else json.dumps(body).encode(),
            method=method,
            headers={"authorization": f"Bearer {TOKEN}{role}", "content-type": "application/json"},
        )
        try:
            with urllib.request.urlopen(request, timeout=60) as reply:
                return reply.status, None if reply.status == 204 else json.load(reply)
        except urllib.error.HTTPError as refusal:
            return refusal.code, json.load(refusal)

    def send(self, instrument, messages, **fields):
        batch = {"messages": messages, **fields}
        status, receipt = self.call("feed", f"/books/{instrument}/messages", batch)
        assert status == 200, receipt
        return receipt

    def depth(self, instrument, levels=10):
        return self.call("trader", f"/books/{instrument}/depth?levels={levels}")

    def remove(self, instrument):
        return self.call("operator", f"/books/{instrument}", method="DELETE")[0]

    def resyncs(self, which="books"):
        return self.call("operator", "/resyncs")[1][which]
