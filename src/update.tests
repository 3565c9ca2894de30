import ./samples { find, lines, mark_lines, mark_text }

fn notes(figure: Figure) -> List<Text> { figure.captions().map(caption => caption.text) }

fn sample() -> Figure {
  var figure = Figure(lines("alpha/beta/gamma"))
  mark_text(edit figure, 0, "alpha", Mark { note: "A" })
  mark_lines(edit figure, 1, 1, Mark { note: "B" })
  mark_text(edit figure, 2, "gamma", Mark { note: "C" })
  figure
}

test "callouts are renumbered as their targets move, and one that's lost is flagged" {
  var figure = update(sample(), lines("gamma/delta/alpha"))
  expect notes(figure) == ["C", "A"]
  expect figure.flags.map(flag => (flag.reason, flag.quote.join("/"))) == [(:vanished, "beta")]

  _ = figure.place_flag(0, find(figure.capture.value, 1, "delta"))
  expect notes(figure) == ["C", "B", "A"] and figure.flags.is_empty()
}

test "a flag waits through later captures, and is offered its text if that comes back" {
  figure = update(update(sample(), lines("alpha/gamma")), lines("alpha/gamma/beta"))
  expect figure.flags[0].suggestions == [Target { first: 2, last: 2 }]
}

test "loading the same capture flags nothing, however much it repeats itself" {
  var figure = Figure(lines("ok/".repeat(100)))
  mark_text(edit figure, 50, "ok")
  expect update(figure, lines("ok/".repeat(100))).callouts == figure.callouts
}

fn still_shown(before: Str, first: Int, last: Int, after: Str) -> Text {
  var older = Figure(lines(before))
  older.fold(first, last)
  figure = update(older, lines(after))
  var shown = List<Text>()
  for at, line in figure.capture.lines {
    if not figure.folded[at] { shown.push(line) }
  }

  shown.join("/")
}

test "a fold moves with its lines, and takes in new ones in its middle" {
  expect still_shown("a/x/y/b", 1, 2, "new/a/x/more/y/b") == "new/a/b"
  expect still_shown("x/a/b/c", 0, 0, "a/b/c/x") == "a/b/c"
  expect still_shown("a/x/y/z", 1, 3, "x/y/a/z") == "a"
}

test "at its edge, a fold takes in only the new lines that begin like its own" {
  expect still_shown("a/get 1/get 2/b", 1, 2, "a/get 3/get 4/get 5/warning/b") == "a/warning/b"
  expect still_shown("a/get 1/get 2/b", 2, 2, "a/get 3/get 4/b") == "a/get 3/b"
  expect still_shown("a/x/y", 1, 2, "a/x/y/error") == "a/error"
}

test "a new line elsewhere isn't hidden just because a folded one has its text" {
  expect still_shown("f/x/end/main/run", 1, 2, "f/x/end/main/run/g/y/end") == "f/main/run/g/y/end"
}

test "a new line in a fold's middle is taken in, even if a shown one has its text" {
  expect still_shown("a/x/y/b/ok/c", 1, 2, "a/x/ok/y/b/ok/c") == "a/b/ok/c"
}

test "at a fold's edge, a line with no words is taken in only if it begins with the same sign" {
  expect still_shown("a/x//b", 1, 2, "a/x//^^^/b") == "a/^^^/b"
  expect still_shown("a/.../b", 1, 1, "a/..././!/b") == "a/!/b"
}

test "a fold that moves past other lines keeps its repeated ones, and takes in new ones" {
  rest = "a/b/c/d/e/g/h/i"
  expect still_shown("f/ok/x/ok/y/ok/{rest}", 1, 5, "{rest}/f/ok/x/ok/y/ok") == "{rest}/f"
  expect still_shown("f/x/y/{rest}", 1, 2, "{rest}/f/x/new/y") == "{rest}/f"
}

const timed_run = "$ run/test a ok 1ms/test b ok 2ms/test c FAILED 3ms/end"

test "a fold doesn't slide onto a shown line whose time has changed" {
  after = "$ run/test a ok 4ms/test c FAILED 5ms/test d ok 6ms/end"
  expect still_shown(timed_run, 1, 2, after) == "$ run/test c FAILED 5ms/test d ok 6ms/end"
}

test "a fold isn't lost when its lines' times change and the capture gains a line" {
  after = "$ run/test a ok 4ms/test b ok 5ms/test c FAILED 6ms/test d ok 7ms/end"
  expect still_shown(timed_run, 1, 2, after) == "$ run/test c FAILED 6ms/test d ok 7ms/end"
}

test "a shown line with just one match stays shown, even in a fold's middle" {
  expect still_shown("x/y/failed in 3ms", 0, 1, "x/failed in 5ms/new/y") == "failed in 5ms"
}

test "a fold opens where a target lands in it" {
  var older = Figure(lines("top/ok/w/x/y/z/ok"))
  mark_text(edit older, 1, "ok")
  older.fold(2, 5)
  figure = update(older, lines("w/x/y/top/ok/z/ok"))
  expect figure.folded == [true, true, true, false, false, true, false]
}

type Tree = ash | beech | cedar | elm | fir | oak

type Position = Int where 0 <= it <= 5

// Nothing in the text can say which of the two is the original.
test "a marker is flagged if its lines are printed twice" (
  a: Position,
  b: Position,
  is_edited: Bool,
) {
  (first, last) = (min(a, b), max(a, b))
  before = Tree.all.map(tree => "{tree.name} took 1s")
  after = if is_edited { Tree.all.map(tree => "{tree.name} took 2s") } else { before }

  var older = Figure(Capture.of_lines(before))
  for line in first..=last {
    mark_text(edit older, line, "took")
    mark_text(edit older, line, Tree.all[line].name)
    for top in first..=line { mark_lines(edit older, top, line) }
  }

  expect update(older, Capture.of_lines(after[..last + 1] + after[first..])).callouts == []
}

type RunLength = Int where 1 <= it <= 60

test "however long a run is, all of its markers are flagged if it's printed twice" (
  length: RunLength,
  is_one_text: Bool,
) {
  run = List.filled_by(length, at => "step {if is_one_text { 0 } else { at }}").join("/")
  var older = Figure(lines("top/{run}/bottom"))
  for line in 1..=length {
    mark_text(edit older, line, "step")
    mark_lines(edit older, line, min(line + 1, length))
  }

  expect update(older, lines("top/{run}/{run}/bottom")).callouts == []

  // While there's one copy, even a run of identical lines is in no doubt.
  moved = update(older, lines("new/top/{run}/bottom")).callouts
  expect moved.map(each => each.target.first) == older.callouts.map(each => each.target.first + 1)
}

test "text that appears once is always followed, and text that's gone is always flagged" (
  after: List<Tree>,
) {
  var older = Figure(lines(Tree.all.map(tree => tree.name).join("/")))
  for line, tree in Tree.all {
    mark_text(edit older, line, tree.name, Mark { note: tree.name })
    mark_lines(edit older, line, line, Mark { note: tree.name })
  }

  figure = update(older, lines(after.map(tree => tree.name).join("/")))
  for tree in Tree.all {
    placed = figure.callouts.filter(each => each.mark.note == tree.name)
    flags = figure.flags.filter(each => each.mark.note == tree.name)
    expect placed.all(each => after[each.target.first] == tree)
    match after.count(each => each == tree) {
      0 => expect flags.map(flag => flag.reason) == [:vanished, :vanished]
      1 => expect placed.size == 2
      else => expect flags.all(flag => flag.reason is :ambiguous)
    }
  }
}

// Each part has a heading of its own, and lines that all of the parts have.
fn report(trees: [Tree]) -> Capture {
  lines(trees.map(tree => "{tree.name}/ok/checked {tree.name}/ok/done with {tree.name}").join("/"))
}

fn without_repeats(trees: [Tree]) -> List<Tree> { Set.of(trees).keys() }

test "however the parts of a report are shuffled, just the ones that were folded stay so" (
  was: List<Tree>,
  now: List<Tree>,
  dull: List<Tree>,
) {
  (before, after) = (without_repeats(was), without_repeats(now))
  var older = Figure(report(before))
  for at, tree in before {
    if dull.has(tree) { older.fold(5 * at + 1, 5 * at + 3) }
  }

  folded = update(older, report(after)).folded
  for at, tree in after {
    if not before.has(tree) { continue }
    is_dull = dull.has(tree)
    expect folded[5 * at..5 * at + 5] == [false, is_dull, is_dull, is_dull, false]
  }
}

// The parts have a time on each line but the repeated one, and one part may gain a line.
fn timed_report(trees: [Tree], time: Str, retried: Tree? = none) -> Capture {
  lines(
    trees
      .map(tree => {
        middle = if retried == tree { "ok/retry" } else { "ok" }
        "test {tree.name} {time}/{middle}/test {tree.name} done {time}"
      })
      .join("/")
  )
}

test "what's folded doesn't depend on whether the times have changed" (
  was: List<Tree>,
  now: List<Tree>,
  dull: List<Tree>,
  retried: Tree?,
) {
  (before, after) = (without_repeats(was), without_repeats(now))
  var older = Figure(timed_report(before, "Mon 10:00"))
  for at, tree in before {
    if dull.has(tree) { older.fold(3 * at, 3 * at + 2) }
  }

  expect update(older, timed_report(after, "Friday 9:30", retried)).folded
    == update(older, timed_report(after, "Mon 10:00", retried)).folded
}
