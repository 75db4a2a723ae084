"""Just enough of Chromium's debugging protocol to measure text, which a scene can't do."""
import contextlib, json, os, select, shutil, subprocess

PROGRAM = next(filter(None, map(shutil.which, ["chromium", "chromium-browser", "google-chrome"])), None)


class Tab:
    def __init__(self, process):
        self.process, self.calls, self.unread = process, 0, b""

    def open(self, url, cookies):
        """Starts afresh, with no page or storage left over from the last person."""
        self.session = {}
        if self.calls:
            self.call("Target.disposeBrowserContext", **self.context)
        self.context = self.call("Target.createBrowserContext")
        target = self.call("Target.createTarget", url="about:blank", **self.context)
        self.session = self.call("Target.attachToTarget", flatten=True, **target)
        for name, value in (cookie.split("=", 1) for cookie in cookies.split("; ")):
            self.call("Network.setCookie", name=name, value=value, url=url, path="/", secure=name.startswith("__"))
        self.call("Page.navigate", url=url)

    def call(self, method, **params):
        self.calls += 1
        self.process.stdin.write(json.dumps(dict(id=self.calls, method=method, params=params, **self.session)).encode() + b"\0")
        self.process.stdin.flush()
        while True:
            while b"\0" not in self.unread:
                assert select.select([self.process.stdout], [], [], 60)[0], f"Chromium didn't answer {method}"
                more = self.process.stdout.read1()
                assert more, "Chromium has stopped"
                self.unread += more
            text, self.unread = self.unread.split(b"\0", 1)
            if (reply := json.loads(text)).get("id") == self.calls:
                assert "error" not in reply, reply
                return reply["result"]

    def run(self, script):
        reply = self.call("Runtime.evaluate", expression=script, returnByValue=True, awaitPromise=True)
        assert "exceptionDetails" not in reply, reply
        return reply["result"].get("value")


@contextlib.contextmanager
def open_tab(folder):
    flags = ["--headless", "--remote-debugging-pipe", f"--user-data-dir={folder}/chromium"]
    if os.environ.get("STET_NO_BROWSER_SANDBOX") or os.geteuid() == 0:
        flags.append("--no-sandbox")

    # It reads its orders from descriptor 3, and answers on 4.
    process = subprocess.Popen(["sh", "-c", 'exec "$@" 3<&0 4>&1 </dev/null >/dev/null 2>&1', "sh", PROGRAM, *flags],
                               stdin=subprocess.PIPE, stdout=subprocess.PIPE)
    try:
        yield Tab(process)
    finally:
        process.stdin.close()
        process.wait(timeout=30)
