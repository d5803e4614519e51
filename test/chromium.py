"""Drives Chromium for a script, which can then measure what a scene can't, such as one letter."""
import contextlib
import json
import os
import shutil
import subprocess
import tempfile
import time


class Tab:
    def __init__(self, commands, replies):
        self.commands, self.replies, self.unread, self.last_id, self.session = commands, replies, b"", 0, {}
        target = self.send("Target.createTarget", url="about:blank")
        self.session = self.send("Target.attachToTarget", flatten=True, **target)

    def send(self, method, **params):
        self.last_id += 1
        command = {"id": self.last_id, "method": method, "params": params, **self.session}
        self.commands.write(json.dumps(command).encode() + b"\0")
        self.commands.flush()
        while True:
            while b"\0" not in self.unread:
                more = self.replies.read1()
                assert more, "Chromium has stopped"
                self.unread += more
            message, self.unread = self.unread.split(b"\0", 1)
            reply = json.loads(message)
            if reply.get("id") == self.last_id:
                assert "error" not in reply, reply
                return reply["result"]

    def run(self, script):
        reply = self.send("Runtime.evaluate", expression=script, returnByValue=True)
        assert "exceptionDetails" not in reply, reply
        return reply["result"].get("value")

    def wait_until(self, script):
        deadline = time.monotonic() + 30
        while not self.run(script):
            assert time.monotonic() < deadline, f"never true: {script}\n{self.run('document.body.innerText')}"
            time.sleep(0.02)

    def wait_for(self, selector):
        self.wait_until(f"document.querySelector({json.dumps(selector)}) != null")

    def set_cookies(self, url, cookies):
        for cookie in cookies:
            self.send("Network.setCookie", name=cookie.name, value=cookie.value, url=url)

    def visit(self, url):
        self.run("document.body?.replaceChildren()")
        self.send("Page.navigate", url=url)
        self.wait_for("main h1")

    def click(self, label):
        """Presses the first button in reach whose label starts with this."""
        self.wait_until(f"""(() => {{
          const button = [...(document.querySelector(":modal") ?? document).querySelectorAll("button, [role=menuitem]")]
            .find(it => it.checkVisibility() && (it.ariaLabel ?? it.innerText).trim().startsWith({json.dumps(label)}))
          button?.click()
          return button != null
        }})()""")


@contextlib.contextmanager
def open_tab(url, cookies):
    program = os.environ.get("CHROME_PATH") or shutil.which("chromium") or shutil.which("chrome-headless-shell")
    assert program, "Chromium isn't on PATH, and CHROME_PATH isn't set"
    flags = ["--headless", "--remote-debugging-pipe", "--disable-background-networking", "--lang=en-US", "--window-size=1280,800"]
    if os.environ.get("STET_NO_BROWSER_SANDBOX"):
        flags.append("--no-sandbox")

    # Chromium takes its commands from descriptor 3, and replies on 4.
    with tempfile.TemporaryDirectory(ignore_cleanup_errors=True) as profile:
        command = ["sh", "-c", 'exec "$@" 3<&0 4>&1 >&2', "sh", program, f"--user-data-dir={profile}", *flags]
        with subprocess.Popen(command, stdin=subprocess.PIPE, stdout=subprocess.PIPE, stderr=subprocess.DEVNULL) as process:
            try:
                tab = Tab(process.stdin, process.stdout)
                tab.set_cookies(url, cookies)
                yield tab
            finally:
                process.terminate()
