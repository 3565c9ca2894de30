#!/usr/bin/env python3
"""Reloads, numbers and exports a large book: a hundred figures, a very long log and some awkward captures."""
from pathlib import Path
from books import figure, on_lines, on_text, play


def log(lines, release):
    return [f"step {n} finished in {release}.{n % 97}s with status ok" for n in range(lines)]


def boxed(name, before, after, count):
    callouts = [
        on_text(line, 0, 4, note=f"about step {line}", side=["above", "right", "below"][at % 3])
        for at, line in enumerate(range(0, len(before), len(before) // count))
    ]
    return figure(name, before, after, callouts)


def listing(functions):
    return [line for n in range(functions) for line in [f"fn f{n}() {{", f"  call({n});", "}"]]


def bracketed(name, before, after, blocks):
    return figure(name, before, after, [on_lines(first, last, shape="bracket") for first, last in blocks])


figures = [boxed(f"f{n}", log(200, 1), ["banner"] + log(200, 2), 20) for n in range(100)]
figures += [
    boxed("same", ["same"] * 20_000, ["same"] * 20_001, 5),
    boxed("wide", ["word " * 20_000], ["word " * 20_001], 1),
    # Each of these brackets would swallow the new function.
    bracketed(
        "code",
        listing(16_000) + ["main"],
        listing(16_000)[:-1] + ["  more();", "}", "fn added() {", "}", "main"],
        [(0, 47_999), (47_997, 47_999)],
    ),
    boxed("long", log(50_000, 1), ["banner"] + log(50_000, 2), 100),
]
steps = [
    ("R", "104 figures changed, with 7 to place"),
    ("e", "Exported 102 figures"),
    ("\x1b[F\rG", "step 49999"),
    ("blast\r", "(101) last"),
    ("#", "50001"),
    ("e", "Exported 102 figures"),
]

for saved in play(figures, steps):
    if saved["lines"][0] == "banner":
        for callout in saved["callouts"][:100]:
            assert callout["mark"]["note"] == f"about step {callout['target']['first'] - 1}"
    if saved["name"] == "code":
        assert [flag["suggestions"][0]["last"] for flag in saved["flags"]] == [48_000, 48_000]
    if saved["name"] == "same":
        assert [len(flag["suggestions"]) for flag in saved["flags"]] == [2] * 5

rows = Path("book/exported/long.txt").read_text(encoding="utf-8").split("  Figure 104.")[0].splitlines()
assert [row[:5] for row in rows if row[:5].strip()] == [f"{n:5}" for n in range(1, 50_002)]
