#!/usr/bin/env python3
"""Makes a figure in the built program, and finds it there in the next run."""
from pathlib import Path
from terminal import Terminal

Path("book").mkdir()
Path("book/build.txt").write_text("tool 1.4.0\nstatus: ok\n")

terminal = Terminal("book")
terminal.press("n\r", until="1. build")
terminal.quit()

terminal = Terminal("book")
terminal.press("", until="1. build")
terminal.quit()
