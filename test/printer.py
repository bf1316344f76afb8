"""Prints pictures to PDF with Chromium's defaults, and reads back what's on the paper."""
import base64
import json
import re
import shutil
import subprocess
import zlib
from collections import namedtuple
from contextlib import contextmanager

from page import Area

CHROMIUM = shutil.which("chromium") or shutil.which("chromium-browser")
PAPER_INCHES = {"Letter": (8.5, 11), "A4": (8.27, 11.69)}

# `room` is the first page inside its margins, and `letters` counts those that are drawn on that page.
Printout = namedtuple("Printout", "pages room background letters")


@contextmanager
def open_printer():
    # Chromium takes commands on descriptor 3, and answers on 4. Its own sandbox doesn't start as
    # root, and it only opens our pictures.
    command = ('exec timeout 300 "$0" --headless --no-sandbox --disable-background-networking '
               '--user-data-dir=profile --remote-debugging-pipe 3<&0 4>&1 >chromium.log 2>&1')
    with subprocess.Popen(["sh", "-c", command, CHROMIUM], stdin=subprocess.PIPE, stdout=subprocess.PIPE) as browser:
        yield Printer(browser)


class Printer:
    def __init__(self, browser):
        self.browser, self.unread, self.session = browser, b"", {}
        tab = self.call("Target.createTarget", url="about:blank")
        self.session = self.call("Target.attachToTarget", **tab, flatten=True)

        # The blank page has to finish loading first, or its event could be taken for a picture's.
        loaded = "document.readyState == 'complete' || new Promise(done => onload = done)"
        self.call("Runtime.evaluate", expression=loaded, awaitPromise=True)
        self.call("Page.enable")

    def receive(self):
        while b"\0" not in self.unread:
            more = self.browser.stdout.read1()
            assert more, "Chromium stopped: " + open("chromium.log").read()
            self.unread += more
        message, self.unread = self.unread.split(b"\0", 1)
        return json.loads(message)

    def call(self, method, until=None, **params):
        """Returns the command's result, once the event `until` has come too."""
        self.browser.stdin.write(json.dumps({"id": 1, "method": method, "params": params, **self.session}).encode() + b"\0")
        self.browser.stdin.flush()
        result = None
        while result is None or until:
            message = self.receive()
            assert "error" not in message, message
            result = message.get("result", result)
            if message.get("method") == until:
                until = None
        return result

    def print(self, file, paper):
        self.call("Page.navigate", url=file.resolve().as_uri(), until="Page.loadEventFired")
        width, height = PAPER_INCHES[paper]
        return read_pdf(base64.b64decode(self.call("Page.printToPDF", paperWidth=width, paperHeight=height)["data"]))


def read_pdf(pdf):
    pages = re.findall(rb"/Contents (\d+) 0 R", pdf)
    stream = re.search(rb"\n%s 0 obj.*?stream\n(.*)" % pages[0], pdf, re.S)[1]
    drawing = zlib.decompressobj().decompress(stream).decode("latin-1")

    # Chromium first clips to the margins, and then a picture begins with its background.
    found = rectangles(drawing)
    letters = sum(len(glyphs) // 4 for glyphs in re.findall(r"<(\w+)> Tj", drawing))
    return Printout(len(pages), next(found), next(found), letters)


def rectangles(drawing):
    """Yields each rectangle's area on the paper. Nothing is rotated."""
    words = drawing.split()
    placements = [(1, 1, 0, 0)]
    for at, word in enumerate(words):
        across, up, left, bottom = placements[-1]
        if word == "q":
            placements.append(placements[-1])
        elif word == "Q":
            placements.pop()
        elif word == "cm":
            wider, _, _, taller, x, y = map(float, words[at - 6:at])
            placements[-1] = across * wider, up * taller, left + across * x, bottom + up * y
        elif word == "re":
            x, y, width, height = map(float, words[at - 4:at])
            yield Area.around((left + across * a, bottom + up * b) for a, b in [(x, y), (x + width, y + height)])
