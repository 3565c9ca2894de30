#!/usr/bin/env python3
"""Reloads, numbers and exports a large book: a hundred figures, a very long log and some awkward captures."""
import json, time
from pathlib import Path
from terminal import Terminal


def log(lines, release):
    return [f"step {n} finished in {release}.{n % 97}s with status ok" for n in range(lines)]


def figure(name, before, after, callouts):
    Path(f"book/{name}.txt").write_text("\n".join(after))
    marks = [
        {
            "target": {"first": line, "last": line, "span": {"start": 0, "end": 4}},
            "mark": {"note": f"about step {line}", "side": ["above", "right", "below"][at % 3]},
        }
        for at, line in enumerate(range(0, len(before), len(before) // callouts))
    ]
    return dict(name=name, title=name, source=f"{name}.txt", lines=before, folds=[], callouts=marks, flags=[])


def listing(functions):
    return [line for n in range(functions) for line in [f"fn f{n}() {{", f"  call({n});", "}"]]


def bracketed(name, before, after, blocks):
    marks = [{"target": {"first": first, "last": last}, "mark": {"shape": "bracket"}} for first, last in blocks]
    return {**figure(name, before, after, 1), "callouts": marks}


Path("book").mkdir()
figures = [figure(f"f{n}", log(200, 1), ["banner"] + log(200, 2), 20) for n in range(100)]
figures += [
    figure("same", ["same"] * 20_000, ["same"] * 20_001, 5),
    figure("wide", ["word " * 20_000], ["word " * 20_001], 1),
    # Each of these brackets would swallow the new function.
    bracketed(
        "code",
        listing(16_000) + ["main"],
        listing(16_000)[:-1] + ["  more();", "}", "fn added() {", "}", "main"],
        [(0, 47_999), (47_997, 47_999)],
    ),
    figure("long", log(50_000, 1), ["banner"] + log(50_000, 2), 100),
]
Path("book/callouts.json").write_text(json.dumps({"width": 72, "figures": figures}))

terminal = Terminal("book")
for keys, until in [
    ("R", "104 figures changed, with 7 to place"),
    ("e", "Exported 102 figures"),
    ("\x1b[F\rG", "step 49999"),
    ("blast\r", "(101) last"),
    ("#", "50001"),
    ("e", "Exported 102 figures"),
]:
    start = time.monotonic()
    terminal.press(keys, until)
    print(f"{until}: {time.monotonic() - start:.2f} s")
terminal.quit()

for saved in json.loads(Path("book/callouts.json").read_text())["figures"]:
    if saved["lines"][0] == "banner":
        for callout in saved["callouts"][:100]:
            assert callout["mark"]["note"] == f"about step {callout['target']['first'] - 1}"
    if saved["name"] == "code":
        assert [flag["suggestions"][0]["last"] for flag in saved["flags"]] == [48_000, 48_000]
    if saved["name"] == "same":
        assert [len(flag["suggestions"]) for flag in saved["flags"]] == [2] * 5

rows = Path("book/exported/long.txt").read_text(encoding="utf-8").split("  Figure 104.")[0].splitlines()
assert [row[:5] for row in rows if row[:5].strip()] == [f"{n:5}" for n in range(1, 50_002)]
