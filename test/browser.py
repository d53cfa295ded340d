"""Drives Chromium over a pipe. Stet's tabs can't say where each character of a line is drawn."""
import contextlib
import fcntl
import json
import os
import shutil
import subprocess
import time
from pathlib import Path

from built_server import PASSWORD

# Gives each line on the page that has an ASCII character out of its place, as it's drawn from left
# to right. The app's own words and figures are ASCII. A list's options and the tab's title can't
# be measured, so they're copied onto the page, as are any `messages`.
LINES_OUT_OF_ORDER = r"""(messages => {
  const copies = [...document.querySelectorAll("option, title")].map(it => it.text).concat(messages)
    .map(textContent => document.body.appendChild(Object.assign(document.createElement("p"), {textContent})));
  const blocks = new Map(), range = new Range();
  const walk = document.createTreeWalker(document.body, NodeFilter.SHOW_TEXT);
  while (walk.nextNode()) {
    const node = walk.currentNode;
    let block = node.parentElement;
    while (["inline", "contents"].includes(getComputedStyle(block).display)) block = block.parentElement;
    if (!blocks.has(block)) blocks.set(block, []);
    for (const {0: text, index} of node.data.matchAll(/[^\s\p{C}]/gu)) {
      range.setStart(node, index);
      range.setEnd(node, index + text.length);
      const box = range.getBoundingClientRect();
      if (box.width > 0) blocks.get(block).push({text, x: box.x + box.width / 2, box});
    }
  }
  copies.forEach(it => it.remove());
  const shareLine = (a, b) => Math.abs(a.box.bottom - b.box.bottom) < Math.min(a.box.height, b.box.height) / 2;
  const areSwapped = (a, b) => shareLine(a, b) && a.x > b.x && (a.text <= "~" || b.text <= "~");
  return [...blocks.values()].flatMap(chars => {
    const first = chars.find((a, i) => chars.slice(i + 1).some(b => areSwapped(a, b)));
    if (!first) return [];
    return chars.filter(it => shareLine(it, first)).sort((a, b) => a.x - b.x).map(it => it.text).join("");
  });
})"""


class Tab:
    def __init__(self, commands, replies):
        self.commands, self.replies, self.session = commands, replies, {}
        target = self.send("Target.createTarget", url="about:blank")
        self.session = self.send("Target.attachToTarget", **target, flatten=True)

    def send(self, method, **params):
        self.commands.write(json.dumps({"id": 1, "method": method, "params": params, **self.session}) + "\0")
        self.commands.flush()
        while True:
            reply = json.loads("".join(iter(self.next_character, "\0")))
            if "id" in reply:
                assert "error" not in reply, reply
                return reply["result"]

    def next_character(self):
        character = self.replies.read(1)
        assert character, "Chromium has stopped."
        return character

    def run(self, script):
        reply = self.send("Runtime.evaluate", expression=script, returnByValue=True)
        assert "exceptionDetails" not in reply, reply
        return reply["result"].get("value")

    def resize(self, width):
        self.send("Emulation.setDeviceMetricsOverride", width=width, height=900, deviceScaleFactor=1, mobile=False)

    def wait_for(self, selector, text=""):
        """Waits for an element that shows the text and is enabled, and returns a script that finds it."""
        found = f"""[...document.querySelectorAll({json.dumps(selector)})]
            .find(it => it.checkVisibility() && !it.disabled && it.textContent.includes({json.dumps(text)}))"""
        for _ in range(600):
            if self.run(f"!!{found}"):
                return found
            time.sleep(0.05)
        raise SystemExit(f"There's no {selector} with {text!r} in: {self.run('document.body.innerText')}")

    def visit(self, address):
        self.send("Page.navigate", url=os.environ["URL"] + address)
        self.wait_for("main h1")

    def click(self, selector, text=""):
        self.run(f"{self.wait_for(selector, text)}.click()")

    def type(self, selector, text):
        self.run(f"(field => (field.focus(), field.select()))({self.wait_for(selector)})")
        self.send("Input.insertText", text=text)

    def texts(self, selector):
        return self.run(f"[...document.querySelectorAll({json.dumps(selector)})].map(it => it.textContent)")

    def lines_out_of_order(self, messages=()):
        return self.run(f"{LINES_OUT_OF_ORDER}({json.dumps(messages)})")

    def sign_in(self, email):
        self.send("Network.clearBrowserCookies")
        self.visit("/")
        self.type("[type=email]", email)
        self.type("[type=password]", PASSWORD)
        self.click("button", "Sign in")
        self.wait_for(".account-link")


@contextlib.contextmanager
def open_tab():
    program = os.environ.get("CHROME_PATH") or shutil.which("chromium") or shutil.which("google-chrome")
    if not program:
        Path(os.environ["SKIP_FILE"]).write_text("It needs Chromium.")
        raise SystemExit

    (their_input, commands), (replies, their_output) = os.pipe(), os.pipe()

    def give_pipes():
        """Chromium reads from descriptor 3, and writes to 4."""
        ends = [fcntl.fcntl(it, fcntl.F_DUPFD_CLOEXEC, 5) for it in (their_input, their_output)]
        os.dup2(ends[0], 3)
        os.dup2(ends[1], 4)

    # It only opens this app's pages, and as root it won't start with its sandbox.
    flags = """--headless --no-sandbox --remote-debugging-pipe --user-data-dir=chromium --lang=en-US
        --no-proxy-server --disable-background-networking --disable-dev-shm-usage""".split()
    browser = subprocess.Popen([program, *flags], preexec_fn=give_pipes, close_fds=False, stderr=subprocess.DEVNULL)
    os.close(their_input)
    os.close(their_output)
    try:
        tab = Tab(open(commands, "w"), open(replies, encoding="utf-8"))
        tab.resize(1280)
        yield tab
    finally:
        browser.terminate()
        browser.wait()
