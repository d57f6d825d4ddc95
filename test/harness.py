"""What the scripts share: replicas of the built program, and a recovery server for them."""
import contextlib
import http.server
import json
import os
import subprocess
import threading
import time
import urllib.error
import urllib.request

TOKEN = "script-token-of-"


def wait_for(what, condition, seconds=90):
    deadline = time.monotonic() + seconds
    while not condition():
        assert time.monotonic() < deadline, f"gave up waiting for {what}"
        time.sleep(0.05)


def encode(snapshot):
    return json.dumps(snapshot, separators=(",", ":")).encode()


class RecoveryServer(http.server.ThreadingHTTPServer):
    """Answers with the snapshot that was offered, or else 503.

    A script that has to choose or delay each answer passes `snapshot_of`, which takes the
    instrument. `asked` has the instrument of each fetch so far. While `hangs` is true, a fetch gets
    no answer, and `hung_up` is set once its caller closes the connection.
    """

    def __init__(self, snapshot_of=None):
        super().__init__(("127.0.0.1", 0), Fetch)
        self.url = f"http://127.0.0.1:{self.server_port}"
        self.snapshot_of = snapshot_of
        self.offered = {}
        self.asked = []
        self.hangs = False
        self.hung_up = threading.Event()

    def __enter__(self):
        threading.Thread(target=self.serve_forever, daemon=True).start()
        return self

    def __exit__(self, *_):
        self.shutdown()
        self.server_close()

    def offer(self, *snapshots):
        """They're encoded now, since doing that for a large one would hold up other fetches."""
        self.offered.update({snapshot["instrument"]: encode(snapshot) for snapshot in snapshots})


class Fetch(http.server.BaseHTTPRequestHandler):
    def do_GET(self):
        server, instrument = self.server, self.path.removeprefix("/snapshots/")
        server.asked.append(instrument)
        if server.hangs:
            with contextlib.suppress(ConnectionError):
                self.rfile.read()
            server.hung_up.set()
            return

        if server.snapshot_of:
            body = encode(server.snapshot_of(instrument))
        else:
            body = server.offered.get(instrument, b"")
        with contextlib.suppress(ConnectionError):  # The caller may have been killed.
            self.send_response(200 if body else 503)
            self.send_header("content-length", str(len(body)))
            self.end_headers()
            self.wfile.write(body)

    def log_message(self, *_):
        pass


class Replica:
    def __init__(self, number, recovery):
        self.port = int(os.environ["PORT"]) + number
        self.log = f"replica{number}.log"
        settings = dict(os.environ, PORT=str(self.port), RECOVERY_URL=recovery.url)
        for role in ["trader", "operator", "feed"]:
            settings[f"{role.upper()}_TOKENS"] = f"{role}:{TOKEN}{role}"
        with open(self.log, "a") as log:
            self.process = subprocess.Popen(
                [os.environ["PROGRAM"]], env=settings, stdout=subprocess.PIPE, stderr=log
            )

    def __enter__(self):
        assert self.process.stdout.readline().startswith(b"ready"), open(self.log).read()
        return self

    def __exit__(self, failure, *_):
        self.kill()
        if failure:
            lines = [line for line in open(self.log) if not line.startswith("audit:")]
            print(*lines[-20:], sep="")

    def kill(self):
        self.process.kill()
        self.process.wait()

    def call(self, role, path, body=None, method=None):
        request = urllib.request.Request(
            f"http://127.0.0.1:{self.port}{path}",
            data=None if body is None else json.dumps(body).encode(),
            method=method,
            headers={"authorization": f"Bearer {TOKEN}{role}", "content-type": "application/json"},
        )
        try:
            with urllib.request.urlopen(request, timeout=60) as reply:
                return reply.status, None if reply.status == 204 else json.load(reply)
        except urllib.error.HTTPError as refusal:
            return refusal.code, json.load(refusal)

    def send(self, instrument, messages, **fields):
        batch = {"messages": messages, **fields}
        status, receipt = self.call("feed", f"/books/{instrument}/messages", batch)
        assert status == 200, receipt
        return receipt

    def depth(self, instrument, levels=10):
        return self.call("trader", f"/books/{instrument}/depth?levels={levels}")

    def remove(self, instrument):
        return self.call("operator", f"/books/{instrument}", method="DELETE")[0]

    def resyncs(self, which="books"):
        return self.call("operator", "/resyncs")[1][which]
