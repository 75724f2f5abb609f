"""Serves the built site and drives Chromium, for the scripts beside this file."""
import contextlib, functools, http.server, json, os, shutil, subprocess, sys, tempfile, threading
import time


class Browser:
    """Chromium, which is driven through its debugging pipe."""

    def __init__(self, program, profile, address):
        self.process = subprocess.Popen(
            ["sh", "-c", 'exec "$@" 3<&0 4>&1 >/dev/null 2>&1', "sh", program, "--headless",
             "--no-sandbox", "--remote-debugging-pipe", f"--user-data-dir={profile}"],
            stdin=subprocess.PIPE, stdout=subprocess.PIPE, bufsize=0)
        self.unread, self.sent, self.address = b"", 0, address

    def ask(self, method, session={}, **params):
        self.sent += 1
        request = dict(id=self.sent, method=method, params=params, **session)
        self.process.stdin.write(json.dumps(request).encode() + b"\0")
        while True:
            while b"\0" not in self.unread:
                more = self.process.stdout.read(1 << 20)
                assert more, "Chromium has gone"
                self.unread += more
            text, self.unread = self.unread.split(b"\0", 1)
            reply = json.loads(text)
            if reply.get("id") == self.sent:
                assert "result" in reply, reply
                return reply["result"]

    @contextlib.contextmanager
    def new_pond(self, windows=1):
        """Windows that are all in sight, and share a storage that starts empty."""
        context = self.ask("Target.createBrowserContext")
        yield [Window(self, context) for _ in range(windows)]
        self.ask("Target.disposeBrowserContext", **context)


class Window:
    def __init__(self, browser, context):
        self.browser = browser
        self.target = browser.ask("Target.createTarget", url="about:blank", newWindow=True, **context)
        self.session = browser.ask("Target.attachToTarget", flatten=True, **self.target)
        self.load()

    def ask(self, method, **params):
        return self.browser.ask(method, self.session, **params)

    def run(self, script):
        reply = self.ask("Runtime.evaluate", expression=script, returnByValue=True)
        assert "exceptionDetails" not in reply, reply
        return reply["result"].get("value")

    def wait_for(self, script):
        deadline = time.monotonic() + 60
        while not self.run(script):
            assert time.monotonic() < deadline, f"never true: {script}"
            time.sleep(0.05)

    def load(self):
        self.run("window.isOld = true")
        self.ask("Page.navigate", url=self.browser.address)
        self.wait_for('!window.isOld && !!document.querySelector(".pet")')

    def click(self, label):
        self.wait_for(f"""(button => button && (button.click(), true))(
            [...document.querySelectorAll("button")].findLast(
                it => (it.ariaLabel ?? it.textContent.trim()) == {json.dumps(label)}))""")


class Files(http.server.SimpleHTTPRequestHandler):
    def log_message(self, *_):
        pass


@contextlib.contextmanager
def start():
    names = [os.environ.get("CHROME"), os.environ.get("CHROME_PATH"), "chromium", "google-chrome"]
    program = next(filter(None, map(shutil.which, filter(None, names))), None)
    if program is None:
        with open(os.environ["SKIP_FILE"], "w") as reason:
            reason.write("it needs Chromium")
        sys.exit()

    server = http.server.ThreadingHTTPServer(
        ("127.0.0.1", 0), functools.partial(Files, directory=os.environ["SITE"]))
    threading.Thread(target=server.serve_forever, daemon=True).start()
    with tempfile.TemporaryDirectory(ignore_cleanup_errors=True) as profile:
        browser = Browser(program, profile, f"http://127.0.0.1:{server.server_port}/")
        try:
            yield browser
        finally:
            browser.ask("Browser.close")
            browser.process.wait()
