#!/usr/bin/env python3
"""Kills Chromium just after a verdict, and expects the verdict to be there when it starts again.

The appeal begins where an older page saved it. So the kill also undoes its move, and the old copy
is back beside the newer work. The large one fills most of the browser's room.
"""
import functools, http.server, json, os, shutil, signal, subprocess, sys, tempfile, threading, time

CHROMIUM = os.environ.get("CHROME_PATH") or os.environ.get("CHROME") or shutil.which("chromium")
FIGURES = "[...document.querySelectorAll('.equation dd')].map(it => it.textContent).join(' ')"
CONFIRM = "document.querySelector('.verdict .primary').click()"


def older_appeal(padding):
    terms = {"donor": "Ann Lee", "amount": 1000, "first_due": "2027-01-01"}
    receipt = {"payer": "Ann Lee", "amount": 400, "date": "2027-02-01", "memo": "x" * padding}
    ledger = {
        "pledges": [{"id": 1, "terms": terms, "written_off": 0}],
        "entries": [{"id": 2, "entry": {"receipt": receipt}}],
        "next_id": 3,
    }
    return json.dumps({"appeal": {"title": "Roof"}, "ledger": ledger, "ties": []})


class Browser:
    """One tab, driven through Chromium's debugging pipe. Leaving a `with` block kills it."""

    def __init__(self, profile, address):
        self.process = subprocess.Popen(
            ["sh", "-c", 'exec "$@" 3<&0 4>&1 </dev/null >/dev/null 2>&1', "sh", CHROMIUM,
             "--headless", "--no-sandbox", "--remote-debugging-pipe", f"--user-data-dir={profile}"],
            stdin=subprocess.PIPE, stdout=subprocess.PIPE, start_new_session=True)
        self.unread, self.calls = b"", 0
        target = self.call("Target.createTarget", url=address)["targetId"]
        self.tab = self.call("Target.attachToTarget", targetId=target, flatten=True)["sessionId"]

    def __enter__(self):
        return self

    def __exit__(self, *_):
        if self.process.poll() is None:
            os.killpg(self.process.pid, signal.SIGKILL)
            self.process.wait()

    def call(self, method, tab=None, **params):
        self.calls += 1
        request = {"id": self.calls, "method": method, "params": params}
        self.process.stdin.write(json.dumps(request | ({"sessionId": tab} if tab else {})).encode())
        self.process.stdin.write(b"\0")
        self.process.stdin.flush()
        while True:
            while b"\0" not in self.unread:
                self.unread += self.process.stdout.read1() or sys.exit("Chromium has gone")
            message, self.unread = self.unread.split(b"\0", 1)
            reply = json.loads(message)
            if reply.get("id") == self.calls:
                return reply.get("result", {})

    def run(self, script):
        return self.call("Runtime.evaluate", self.tab, expression=script).get("result", {}).get("value")

    def expect(self, script, wanted):
        deadline = time.time() + 30
        while (found := self.run(script)) != wanted:
            if time.time() > deadline:
                sys.exit(f"expected {wanted}, and found {found}")
            time.sleep(0.1)

    def close(self):
        self.call("Browser.close")
        self.process.wait()


class QuietHandler(http.server.SimpleHTTPRequestHandler):
    def log_message(self, *_):
        pass


if not CHROMIUM:
    with open(os.environ["SKIP_FILE"], "w") as reason:
        reason.write("Chromium wasn't found")
    sys.exit()

handler = functools.partial(QuietHandler, directory=os.environ["SITE"])
server = http.server.ThreadingHTTPServer(("127.0.0.1", 0), handler)
threading.Thread(target=server.serve_forever, daemon=True).start()
site = f"http://127.0.0.1:{server.server_port}/"

for padding in [0, 3_000_000]:
    with tempfile.TemporaryDirectory(ignore_cleanup_errors=True) as profile:
        with Browser(profile, site + "licenses.txt") as browser:
            browser.expect("location.pathname", "/licenses.txt")
            browser.run(f"localStorage.appeal = {json.dumps(older_appeal(padding))}")
            browser.close()

        with Browser(profile, site) as browser:
            browser.expect(FIGURES, "$1,000 $0 $1,000")
            browser.run(CONFIRM)
            browser.expect(FIGURES, "$1,000 $400 $600")
            time.sleep(2)

        with Browser(profile, site) as browser:
            browser.expect(FIGURES, "$1,000 $400 $600")
            time.sleep(1)
            browser.expect(FIGURES, "$1,000 $400 $600")
