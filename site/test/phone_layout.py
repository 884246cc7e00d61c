#!/usr/bin/env python3
# Fails if anything under the picture is cut or covered on an upright phone, or if the picture
# changes size as the words are rewritten. No game would reach the longest figures and lines soon
# enough for a page test, so this writes them into the built page, and measures the letters.
import functools, http.server, json, os, shutil, subprocess, sys, tempfile, threading

PHONES = [(width, width * 2) for width in [*range(320, 520, 6), *range(521, 801, 30)]]
PHONES += [(320, 440), (360, 740), (375, 667), (390, 780), (520, 900)]

# Phones have fonts of their own, so the second of these is a very wide one.
FONTS = ["", "DejaVu Sans, Verdana"]

HELPERS = """
const all = (selector) => [...document.querySelectorAll(selector)];

async function until(isReady) {
  for (let tries = 0; !isReady(); tries++) {
    if (tries > 1000) throw new Error(`gave up waiting for ${isReady}`);
    await new Promise((resume) => setTimeout(resume, 20));
  }
}

async function click(name) {
  const find = () => all("button, label").find((each) => each.textContent.trim() === name);
  await until(find);
  find().click();
}

function useFont(font) {
  for (const each of all(".counter, .score strong")) each.style.fontFamily = font;
}

function textsIn(element) {
  const walker = document.createTreeWalker(element, NodeFilter.SHOW_TEXT), texts = [];
  while (walker.nextNode()) texts.push(walker.currentNode);
  return texts;
}

// The boxes of a part's letters and controls, which may have spilled out of its own box.
function inkOf(part) {
  const letters = textsIn(part).flatMap((text) => {
    const range = new Range();
    range.selectNode(text);
    return [...range.getClientRects()];
  });
  const controls = [...part.querySelectorAll("input, button")];
  return [...letters, ...controls.map((control) => control.getBoundingClientRect())];
}

// A letter's box is a little taller than its line.
const overlaps = (a, b) =>
  a.left < b.right && b.left < a.right && a.top + 3 < b.bottom && b.top + 3 < a.bottom;
const holds = (outer, inner) =>
  outer.left <= inner.left + 0.5 && inner.right <= outer.right + 0.5 &&
  outer.top <= inner.top + 3 && inner.bottom <= outer.bottom + 3;

function faultsNow() {
  const parts = all(".score > *, .counter label, .map, .hint p"), inks = parts.map(inkOf);
  const screen = new DOMRect(0, 0, innerWidth, innerHeight);
  const counter = all(".counter")[0].getBoundingClientRect();
  const name = (part) => `"${part.textContent.trim() || part.ariaLabel}"`;
  return parts.flatMap((part, k) => {
    const frames = [screen, counter, part.getBoundingClientRect()];
    const isWhole = inks[k].length && inks[k].every((ink) => frames.every((f) => holds(f, ink)));
    const under = parts.filter(
      (_, j) => j < k && inks[j].some((a) => inks[k].some((b) => overlaps(a, b))),
    );
    return [
      ...(isWhole ? [] : [`${name(part)} isn't shown whole`]),
      ...under.map((other) => `${name(part)} is over ${name(other)}`),
    ];
  });
}

// Writes the figures in turn over those that the page shows.
function writeFigures(selector, figures) {
  for (const text of textsIn(all(selector)[0])) {
    text.data = text.data.replace(/\\d[\\d,]*/g, (figure) => figures.shift() ?? figure);
  }
}

function faults(titles) {
  const picture = () => all("canvas")[0].getBoundingClientRect().height;
  const writeLine = (line) => (textsIn(all(".ticket")[0])[0].data = line);
  writeFigures(".score strong", ["0"]);
  writeFigures(".score small", ["0", "36,864", "0"]);
  writeLine("At the news: whole.");
  const height = picture(), found = faultsNow();
  writeFigures(".score strong", ["10"]);
  writeFigures(".score small", ["10,000", "10,000", "16,864"]);
  for (const at of titles) {
    for (const host of titles.filter((title) => title !== at)) {
      writeLine(`At ${at}: 3,068 grains to go, with 20,888 strays. ` +
        `3,068 of its own are in other sets, and ${host} has most.`);
      found.push(...faultsNow());
      if (picture() !== height) found.push("the picture changes size");
    }
  }
  return found;
}
"""


class Files(http.server.SimpleHTTPRequestHandler):
    def log_message(self, *_):
        pass


class Tab:
    def __init__(self, browser):
        self.browser, self.unread, self.last_id, self.session = browser, b"", 0, {}
        target = self.call("Target.createTarget", url="about:blank")
        self.session = self.call("Target.attachToTarget", flatten=True, **target)

    def call(self, method, **params):
        self.last_id += 1
        request = {"id": self.last_id, "method": method, "params": params, **self.session}
        self.browser.stdin.write(json.dumps(request).encode() + b"\0")
        self.browser.stdin.flush()
        while True:
            while b"\0" not in self.unread:
                self.unread += self.browser.stdout.read1() or sys.exit("Chromium has ended")
            message, self.unread = self.unread.split(b"\0", 1)
            reply = json.loads(message)
            if reply.get("id") == self.last_id:
                return reply["result"]

    def run(self, code):
        options = {"awaitPromise": True, "returnByValue": True}
        result = self.call("Runtime.evaluate", expression=code, **options)
        if "exceptionDetails" in result:
            sys.exit(result["result"]["description"])
        return result["result"].get("value")

    def resize(self, width, height):
        size = {"width": width, "height": height, "deviceScaleFactor": 1, "mobile": True}
        self.call("Emulation.setDeviceMetricsOverride", **size)


def count_bad_layouts(tab, address):
    tab.call("Emulation.setTouchEmulationEnabled", enabled=True)
    tab.resize(390, 780)

    # With no GPU the shop stands still, and writes its line only once a job has been opened.
    tab.call("Page.enable")
    tab.call("Page.addScriptToEvaluateOnNewDocument", source="delete Navigator.prototype.gpu")
    tab.call("Page.navigate", url=address)
    tab.run(HELPERS)
    tab.run("until(() => all('.no-gpu').length)")
    titles = tab.run("all('.map button').map((set) => set.ariaLabel.replace('Go to ', ''))")
    titles = sorted(titles, key=len)[-5:]
    assert len(titles) == 5
    bad_count = 0
    for place, buttons in [("job", ["Job book", "Away match"]), ("shop", ["Back to the shop"])]:
        for button in buttons:
            tab.run(f"click({button!r})")
        tab.run(f"until(() => all('.in-job').length === {int(place == 'job')})")
        for close_up in ["on", "off"]:
            for font in FONTS:
                tab.run(f"useFont({font!r})")
                for width, height in PHONES:
                    tab.resize(width, height)
                    if faults := tab.run(f"faults({titles})"):
                        bad_count += 1
                        print(f"{width}x{height}, {place}, Close-up {close_up} {font}: {faults[0]}")
            tab.run("click('Close-up')")
    return bad_count


files = functools.partial(Files, directory=os.environ["SITE"])
server = http.server.ThreadingHTTPServer(("127.0.0.1", 0), files)
threading.Thread(target=server.serve_forever, daemon=True).start()
chromium = os.environ.get("CHROME_PATH") or shutil.which("chromium") or sys.exit("needs Chromium")
with tempfile.TemporaryDirectory(ignore_cleanup_errors=True) as profile:
    # Chromium takes its orders on descriptor 3, and answers on 4.
    flags = ["--headless", "--no-sandbox", "--remote-debugging-pipe", f"--user-data-dir={profile}"]
    command = ["sh", "-c", 'exec "$@" 3<&0 4>&1 >/dev/null 2>&1', "sh", chromium, *flags]
    with subprocess.Popen(command, stdin=subprocess.PIPE, stdout=subprocess.PIPE) as browser:
        try:
            bad_count = count_bad_layouts(Tab(browser), f"http://127.0.0.1:{server.server_port}/")
        finally:
            browser.terminate()

total = len(PHONES) * len(FONTS) * 4
print(f"{'FAILED' if bad_count else 'ok'}: {bad_count} of {total} layouts are bad")
sys.exit(bool(bad_count))
