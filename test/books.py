"""Builds a large book in the folder book/, and times the built program on it."""
import json, time
from pathlib import Path
from terminal import Terminal


def figure(name, before, after, callouts=(), folds=()):
    """Returns a saved figure of the lines `before`, and puts the lines `after` in its file."""
    Path("book").mkdir(exist_ok=True)
    Path(f"book/{name}.txt").write_text("\n".join(after))
    return dict(name=name, title=name, source=f"{name}.txt", lines=before, folds=folds, callouts=callouts, flags=[])


def on_text(line, start, end, **mark):
    return {"target": {"first": line, "last": line, "span": {"start": start, "end": end}}, "mark": mark}


def on_lines(first, last, **mark):
    return {"target": {"first": first, "last": last}, "mark": mark}


def play(figures, steps):
    """Times each step's keys until its text shows, and returns the figures as they're then saved."""
    Path("book/callouts.json").write_text(json.dumps({"width": 72, "figures": figures}))
    terminal = Terminal("book")
    for keys, until in steps:
        start = time.monotonic()
        terminal.press(keys, until)
        print(f"{until}: {time.monotonic() - start:.2f} s")
    terminal.quit()
    return json.loads(Path("book/callouts.json").read_text())["figures"]
