#!/usr/bin/env python3
"""Annotates a capture in the built program, and carries it over to a new release in the next run."""
import os, subprocess
from pathlib import Path
from xml.etree import ElementTree
from terminal import Terminal

Path("book").mkdir()
Path("book/build.txt").write_text("tool 1.4.0\nstatus: ok\n")

terminal = Terminal("book")
terminal.press("n\rwbversion\rj$a<good> & \uffff\r", until="(2) <good> &")

second = subprocess.run([os.environ["PROGRAM"], "book"], capture_output=True, text=True, timeout=60)
assert second.returncode == 1 and "already open" in second.stderr, second
terminal.quit()

Path("book/build.txt").write_text("status: \x1b[32mok\x1b[m\ntool 1.5.0\n")
terminal = Terminal("book")
terminal.press("R", until="1 figure changed, with 1 to place")
terminal.press("p\re", until="Exported 1 figure")
terminal.quit()

text = Path("book/exported/build.txt").read_text(encoding="utf-8")
assert "tool│1.5.0├" in text and text.endswith("(2) version\n"), text
image = ElementTree.parse("book/exported/build.svg").getroot()
assert image.get("width") == "648" and "<good>" in image.itertext()
