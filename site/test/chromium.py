"""Drives the built page in Chromium, for what a page test can't bring about."""
import contextlib
import functools
import http.server
import json
import os
import shutil
import subprocess
import sys
import tempfile
import threading
import time

PATIENCE = 60  # Seconds, which is enough for a busy machine.


class Host:
    """Serves a folder on the loopback address, as a plain static host does."""

    def __init__(self, folder):
        self.folder = folder
        self.port = 0  # It takes any that's free, and has the same one if it's started again.

    def start(self):
        class Handler(http.server.SimpleHTTPRequestHandler):
            def log_message(self, *_):
                pass

        handler = functools.partial(Handler, directory=self.folder)
        self.server = http.server.ThreadingHTTPServer(("127.0.0.1", self.port), handler)
        self.port = self.server.server_port
        self.address = f"http://127.0.0.1:{self.port}/"
        threading.Thread(target=self.server.serve_forever, daemon=True).start()

    def stop(self):
        self.server.shutdown()
        self.server.server_close()


class Browser:
    """Speaks the DevTools protocol, which Chromium reads from file 3 and writes to file 4."""

    def __init__(self, program, profile):
        commands, self.commands = os.pipe()
        self.replies, replies = os.pipe()
        flags = ["--headless", "--remote-debugging-pipe", f"--user-data-dir={profile}"]
        if os.geteuid() == 0:
            flags.append("--no-sandbox")  # Chromium won't start as root with it.
        self.process = subprocess.Popen(
            ["bash", "-c", f'exec "$@" 3<&{commands} 4>&{replies}', "-", program, *flags],
            pass_fds=(commands, replies),
            stderr=subprocess.DEVNULL,
        )
        os.close(commands)
        os.close(replies)
        self.unread, self.last_id, self.questions = b"", 0, []

    def send(self, method, session=None, **params):
        self.last_id += 1
        message = {"id": self.last_id, "method": method, "params": params}
        if session:
            message["sessionId"] = session
        os.write(self.commands, json.dumps(message).encode() + b"\0")
        return self.last_id

    def call(self, method, session=None, **params):
        awaited = self.send(method, session, **params)
        while True:
            while b"\0" not in self.unread:
                chunk = os.read(self.replies, 1 << 16)
                assert chunk, "Chromium has ended"
                self.unread += chunk
            text, self.unread = self.unread.split(b"\0", 1)
            message = json.loads(text)
            if message.get("method") == "Page.javascriptDialogOpening":
                # Asked whether to leave the page, she stays.
                self.questions.append(message["params"]["type"])
                self.send("Page.handleJavaScriptDialog", message["sessionId"], accept=False)
            elif message.get("id") == awaited:
                return message.get("result", {})


@contextlib.contextmanager
def new_browser():
    names = [os.environ.get("CHROME_PATH", ""), "chromium", "chromium-browser", "google-chrome"]
    program = next(filter(None, map(shutil.which, names)), None)
    if not program:
        sys.exit("This test needs Chromium.")
    with tempfile.TemporaryDirectory(ignore_cleanup_errors=True) as profile:
        browser = Browser(program, profile)
        try:
            yield browser
        finally:
            browser.send("Browser.close")
            browser.process.wait(PATIENCE)


class Tab:
    def __init__(self, browser, address, first_script=""):
        """`first_script` runs before the page's own, each time that the tab loads it."""
        self.browser = browser
        self.target = browser.call("Target.createTarget", url="about:blank")["targetId"]
        attached = browser.call("Target.attachToTarget", targetId=self.target, flatten=True)
        self.session = attached["sessionId"]
        self.call("Page.enable")
        self.call("Network.clearBrowserCache")  # A browser may drop its ordinary cache at any time.
        self.call("Emulation.setFocusEmulationEnabled", enabled=True)
        self.call("Page.addScriptToEvaluateOnNewDocument", source=first_script)
        self.call("Page.navigate", url=address)

    def call(self, method, **params):
        return self.browser.call(method, self.session, **params)

    def run(self, script):
        """Gives None if the script throws, or the page is between loads."""
        reply = self.call(
            "Runtime.evaluate", expression=script, awaitPromise=True, returnByValue=True,
            userGesture=True,
        )
        return None if "exceptionDetails" in reply else reply.get("result", {}).get("value")

    def text(self):
        return self.run("document.body.innerText") or ""

    def wait_until(self, script):
        deadline = time.monotonic() + PATIENCE
        while not self.run(script):
            assert time.monotonic() < deadline, f"Never true: {script}\nIt shows: {self.text()[:600]}"
            time.sleep(0.05)

    def wait_for(self, text):
        self.wait_until(f"document.body.innerText.includes({json.dumps(text)})")

    def wait_until_saved(self):
        """The page has the browser ask before it goes, for as long as anything is unsaved."""
        self.wait_until("dispatchEvent(new Event('beforeunload', {cancelable: true}))")

    def click(self, label):
        self.wait_until(f"""{{
          const button = [...document.querySelectorAll('button, [role=menuitem]')].findLast(it =>
            (it.ariaLabel ?? it.innerText) == {json.dumps(label)} && !it.disabled)
          button.click(); true
        }}""")

    def type(self, selector, text):
        self.wait_until(f"""{{
          const field = document.querySelector({json.dumps(selector)})
          field.focus(); field.select(); document.activeElement == field
        }}""")
        self.call("Input.insertText", text=text)

    def log(self, outcrop):
        for field, text in [("outcrop", outcrop), ("dip", "40"), ("bearing", "90")]:
            self.type(f"#new-{field}", text)
        self.click("Add reading")
        self.wait_for(f"Logged 40° → 090° at {outcrop}.")

    def download(self, label):
        """Presses a button, and gives the text of the file that it offers."""
        self.browser.call("Browser.setDownloadBehavior", behavior="deny")
        self.run("""{
          const make = URL.createObjectURL
          URL.createObjectURL = file => make(window.offered = file)
        }""")
        self.click(label)
        self.wait_until("!!window.offered")
        return self.run("offered.text()")

    def reload(self):
        self.wait_until_saved()
        self.run("window.isOld = true; location.reload()")
        self.wait_until("!window.isOld")

    def close(self):
        self.wait_until_saved()
        self.browser.call("Target.closeTarget", targetId=self.target)
