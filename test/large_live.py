#!/usr/bin/env python3
"""Takes a large book of live markers through a release that changes every one of their values."""
import json, time
from pathlib import Path
from terminal import Terminal


def log(lines, release):
    return [f"{release}.{n % 10}s for step {n} with status ok" for n in range(lines)]


def figure(name, before, after, boxes=(), blocks=()):
    Path(f"book/{name}.txt").write_text("\n".join(after))
    targets = [({"first": n, "last": n, "span": {"start": 0, "end": 4}}, [before[n][:4]]) for n in boxes]
    targets += [({"first": first, "last": last}, before[first : last + 1]) for first, last in blocks]
    callouts = [
        {"target": target, "mark": {"note": "{value}", "caption": str(target["first"]), "confirmed": text}}
        for target, text in targets
    ]
    return dict(name=name, title=name, source=f"{name}.txt", lines=before, folds=[], callouts=callouts, flags=[])


Path("book").mkdir()
# Every line of a log matches all of the others.
figures = [figure(f"f{n}", log(200, 1), log(200, 22), range(0, 200, 10)) for n in range(100)]
figures += [
    figure("wide", ["word " * 20_000 + "1"], ["word " * 20_000 + "2"], blocks=[(0, 0)]),
    figure("block", log(50_000, 1), log(50_000, 22), blocks=[(10_000, 35_000)]),
    figure("long", log(50_000, 1), log(50_000, 22), range(0, 50_000, 500)),
]
Path("book/callouts.json").write_text(json.dumps({"width": 72, "figures": figures}))

terminal = Terminal("book")
for keys, until in [
    ("R", "2102 unconfirmed"),
    ("e", "Exported 103 figures"),
    ("C\x1b[F", "Figure 103 (100)"),
    ("y", "Unconfirmed callouts: 2101"),
    ("Y", "nothing to confirm"),
    ("\x1b", "Enter open"),
]:
    start = time.monotonic()
    terminal.press(keys, until)
    print(f"{until}: {time.monotonic() - start:.2f} s")
terminal.quit()

for saved in json.loads(Path("book/callouts.json").read_text())["figures"]:
    for callout in saved["callouts"]:
        target, mark = callout["target"], callout["mark"]
        assert mark["caption"] == str(target["first"])
        lines = saved["lines"][target["first"] : target["last"] + 1]
        assert mark["confirmed"] == (["22.0s"] if "span" in target else lines)
