#!/usr/bin/env python3
"""Reloads long logs that grow and whose times change, and exports a figure of 500 crowded callouts."""
from books import figure, on_text, play

LINES = 50_000


def callout(line, start, **mark):
    return on_text(line, start, start + 4, **mark)


def name(number):
    return "".join(chr(ord("g") + int(digit)) for digit in f"{number:05}")


def run(numbers, release):
    return [f"test {name(n)} ok {release}ms" for n in numbers]


def log(lines, release):
    return [f"step {n} took {release}s" for n in range(lines)]


kept = [n for n in range(LINES) if n % 1000 != 7]
folds = [{"first": n, "last": n + 98} for n in range(0, LINES, 100)]
words = ["word " * 12 + "word"] * 20
crowd = [callout(n % 20, n % 13 * 5, shape=["box", "arrow", "bracket"][n % 3], note="a few words") for n in range(500)]
figures = [
    figure("run", run(range(LINES), 1), run(kept, 2), folds=folds),
    figure("log", log(LINES, 1), log(LINES + 1, 2), [callout(n, 0) for n in range(0, LINES, 500)]),
    figure("crowd", words, words, crowd),
]

saved = play(figures, [("R", "2 figures changed, with 100 to place"), ("e", "to the notes: figure 3.")])
folded = [kept[line] for fold in saved[0]["folds"] for line in range(fold["first"], fold["last"] + 1)]
assert folded == [n for n in kept if n % 100 != 99]
for flag in saved[1]["flags"]:
    assert [place["first"] for place in flag["suggestions"]] == list(range(100))
