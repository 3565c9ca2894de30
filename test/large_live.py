#!/usr/bin/env python3
"""Takes a large book of live markers through a release that changes every one of their values."""
from books import figure, on_lines, on_text, play


def log(lines, release):
    return [f"{release}.{n % 10}s for step {n} with status ok" for n in range(lines)]


def live(name, before, after, boxes=(), blocks=()):
    callouts = [on_text(n, 0, 4, note="{value}", caption=str(n), confirmed=[before[n][:4]]) for n in boxes]
    callouts += [
        on_lines(first, last, note="{value}", caption=str(first), confirmed=before[first : last + 1])
        for first, last in blocks
    ]
    return figure(name, before, after, callouts)


# Every line of a log matches all of the others.
figures = [live(f"f{n}", log(200, 1), log(200, 22), range(0, 200, 10)) for n in range(100)]
figures += [
    live("wide", ["word " * 20_000 + "1"], ["word " * 20_000 + "2"], blocks=[(0, 0)]),
    live("block", log(50_000, 1), log(50_000, 22), blocks=[(10_000, 35_000)]),
    live("long", log(50_000, 1), log(50_000, 22), range(0, 50_000, 500)),
]
steps = [
    ("R", "2102 unconfirmed"),
    ("e", "Exported 103 figures"),
    ("C\x1b[F", "Figure 103 (100)"),
    ("y", "Unconfirmed callouts: 2101"),
    ("Y", "nothing to confirm"),
    ("\x1b", "Enter open"),
]

for saved in play(figures, steps):
    for callout in saved["callouts"]:
        target, mark = callout["target"], callout["mark"]
        assert mark["caption"] == str(target["first"])
        lines = saved["lines"][target["first"] : target["last"] + 1]
        assert mark["confirmed"] == (["22.0s"] if "span" in target else lines)
