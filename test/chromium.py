"""Opens the built page in a real Chromium, for the scripts here and in slow/.

It has no #! line, so `stet test` doesn't take it for a script.
"""
import base64, contextlib, fcntl, functools, http.server, json, os, pathlib, signal, subprocess, sys
import tempfile, threading, time

SITE = os.environ.get("SITE") or pathlib.Path(__file__).parent.parent / "site/tmp/site"

# Keeps each bar that's shown, and when it first was, in seconds.
BAR_TIMER = """
  window.bars = [];
  new MutationObserver(() => {
    const bar = Number(document.querySelector(".strip")?.getAttribute("aria-valuenow"));
    if (bar && bar !== bars.at(-1)?.[0]) bars.push([bar, performance.now() / 1000]);
  }).observe(document, {subtree: true, attributeFilter: ["aria-valuenow"]});
"""


class Chromium:
    def __init__(self, profile, address):
        self.address = address
        (commands, to_browser), (from_browser, replies) = os.pipe(), os.pipe()

        # Chromium reads commands from descriptor 3, and replies on 4.
        def connect():
            ends = [fcntl.fcntl(end, fcntl.F_DUPFD, 10) for end in (commands, replies)]
            os.dup2(ends[0], 3)
            os.dup2(ends[1], 4)

        self.process = subprocess.Popen(
            [os.environ.get("CHROME_PATH", "chromium"), "--headless", "--remote-debugging-pipe",
             "--window-size=1280,800", f"--user-data-dir={profile}"]
            + ["--no-sandbox"] * (os.getuid() == 0),
            preexec_fn=connect, close_fds=False, stderr=subprocess.DEVNULL)
        self.commands, self.replies = open(to_browser, "wb", 0), open(from_browser, "rb", 0)
        self.unread, self.session = b"", {}
        tab = self.call("Target.createTarget", url="about:blank")
        self.session = self.call("Target.attachToTarget", flatten=True, **tab)

    def call(self, method, **params):
        command = {"id": 1, "method": method, "params": params, **self.session}
        self.commands.write(json.dumps(command).encode() + b"\0")
        while True:
            while b"\0" not in self.unread:
                self.unread += self.replies.read(1 << 16)
            message, self.unread = self.unread.split(b"\0", 1)
            if "id" in (reply := json.loads(message)):
                return reply["result"]

    def run(self, code):
        reply = self.call("Runtime.evaluate", expression=code, userGesture=True, returnByValue=True)
        assert "exceptionDetails" not in reply, reply
        return reply["result"].get("value")

    def click(self, selector):
        self.run(f"document.querySelector({json.dumps(selector)}).click()")

    def on_each_page(self, code):
        self.call("Page.enable")
        self.call("Page.addScriptToEvaluateOnNewDocument", source=code)

    def open(self, brood):
        link = base64.urlsafe_b64encode(json.dumps(brood).encode()).decode().rstrip("=")
        self.visit("about:blank", "body:empty")
        self.visit(f"{self.address}/#brood={link}", ".play")
        time.sleep(2)
        self.run("document.querySelector('.confirm .primary')?.click()")

    def open_afresh(self):
        self.visit(self.address, ".play")

    # Chromium may never answer if it's sent to one page while it's still loading another.
    def visit(self, url, selector):
        self.call("Page.navigate", url=url)
        while not self.run(f"document.readyState === 'complete' && !!document.querySelector({json.dumps(selector)})"):
            time.sleep(0.05)

    @contextlib.contextmanager
    def behind_another_tab(self):
        other = self.call("Target.createTarget", url="about:blank")
        self.call("Target.activateTarget", **other)
        yield
        assert self.run("document.hidden"), "the tab wasn't hidden"
        self.call("Target.closeTarget", **other)


class Files(http.server.SimpleHTTPRequestHandler):
    def log_message(self, *_):
        pass


def run(check, seconds=300):
    """Gives `check` a browser, and exits with 1 unless it returns true."""
    signal.signal(signal.SIGALRM, lambda *_: sys.exit("FAILED: Chromium stopped answering."))
    signal.alarm(seconds)
    server = http.server.ThreadingHTTPServer(("127.0.0.1", 0), functools.partial(Files, directory=SITE))
    with tempfile.TemporaryDirectory(ignore_cleanup_errors=True) as profile:
        browser = Chromium(profile, f"http://127.0.0.1:{server.server_port}")
        threading.Thread(target=server.serve_forever, daemon=True).start()
        try:
            sys.exit(0 if check(browser) else 1)
        finally:
            browser.process.terminate()
            browser.process.wait()
