// Reloads figures with folds, and checks which lines are folded afterward.
import ./samples { Tree, lines, mark_text }
import ./update { update }

fn still_shown(before: Str, first: Int, last: Int, after: Str) -> Text {
  var older = Figure(lines(before))
  older.fold(first, last)
  figure = update(older, lines(after))
  var shown = List<Text>()
  for at, line in figure.capture.lines {
    if not figure.folded[at] { shown.push(line) }
  }

  shown.join("/")
}

test "a fold moves with its lines, and takes in new ones in its middle" {
  expect still_shown("a/x/y/b", 1, 2, "new/a/x/more/y/b") == "new/a/b"
  expect still_shown("x/a/b/c", 0, 0, "a/b/c/x") == "a/b/c"
  expect still_shown("a/x/y/z", 1, 3, "x/y/a/z") == "a"
}

test "at its edge, a fold takes in only the new lines that begin like its own" {
  expect still_shown("a/get 1/get 2/b", 1, 2, "a/get 3/get 4/get 5/warning/b") == "a/warning/b"
  expect still_shown("a/get 1/get 2/b", 2, 2, "a/get 3/get 4/b") == "a/get 3/b"
  expect still_shown("a/x/y", 1, 2, "a/x/y/error") == "a/error"
}

test "a new line elsewhere isn't hidden just because a folded one has its text" {
  expect still_shown("f/x/end/main/run", 1, 2, "f/x/end/main/run/g/y/end") == "f/main/run/g/y/end"
}

test "a new line in a fold's middle is taken in, even if a shown one has its text" {
  expect still_shown("a/x/y/b/ok/c", 1, 2, "a/x/ok/y/b/ok/c") == "a/b/ok/c"
}

test "at a fold's edge, a line with no words is taken in only if it begins with the same sign" {
  expect still_shown("a/x//b", 1, 2, "a/x//^^^/b") == "a/^^^/b"
  expect still_shown("a/.../b", 1, 1, "a/..././!/b") == "a/!/b"
}

test "a fold that moves past other lines keeps its repeated ones, and takes in new ones" {
  rest = "a/b/c/d/e/g/h/i"
  expect still_shown("f/ok/x/ok/y/ok/{rest}", 1, 5, "{rest}/f/ok/x/ok/y/ok") == "{rest}/f"
  expect still_shown("f/x/y/{rest}", 1, 2, "{rest}/f/x/new/y") == "{rest}/f"
}

const timed_run = "$ run/test a ok 1ms/test b ok 2ms/test c FAILED 3ms/end"

test "a fold doesn't slide onto a shown line whose time has changed" {
  after = "$ run/test a ok 4ms/test c FAILED 5ms/test d ok 6ms/end"
  expect still_shown(timed_run, 1, 2, after) == "$ run/test c FAILED 5ms/test d ok 6ms/end"
}

test "a fold isn't lost when its lines' times change and the capture gains a line" {
  after = "$ run/test a ok 4ms/test b ok 5ms/test c FAILED 6ms/test d ok 7ms/end"
  expect still_shown(timed_run, 1, 2, after) == "$ run/test c FAILED 6ms/test d ok 7ms/end"
}

test "a shown line with just one match stays shown, even in a fold's middle" {
  expect still_shown("x/y/failed in 3ms", 0, 1, "x/failed in 5ms/new/y") == "failed in 5ms"
}

test "a fold opens where a target lands in it" {
  var older = Figure(lines("top/ok/w/x/y/z/ok"))
  mark_text(edit older, 1, "ok")
  older.fold(2, 5)
  figure = update(older, lines("w/x/y/top/ok/z/ok"))
  expect figure.folded == [true, true, true, false, false, true, false]
}

// Each part has a heading of its own, and lines that all of the parts have.
fn report(trees: [Tree]) -> Capture {
  lines(trees.map(tree => "{tree.name}/ok/checked {tree.name}/ok/done with {tree.name}").join("/"))
}

fn without_repeats(trees: [Tree]) -> List<Tree> { Set.of(trees).keys() }

test "however the parts of a report are shuffled, just the ones that were folded stay so" (
  was: List<Tree>,
  now: List<Tree>,
  dull: List<Tree>,
) {
  (before, after) = (without_repeats(was), without_repeats(now))
  var older = Figure(report(before))
  for at, tree in before {
    if dull.has(tree) { older.fold(5 * at + 1, 5 * at + 3) }
  }

  folded = update(older, report(after)).folded
  for at, tree in after {
    if not before.has(tree) { continue }
    is_dull = dull.has(tree)
    expect folded[5 * at..5 * at + 5] == [false, is_dull, is_dull, is_dull, false]
  }
}

// The parts have a time on each line but the repeated one, and one part may gain a line.
fn timed_report(trees: [Tree], time: Str, retried: Tree? = none) -> Capture {
  lines(
    trees
      .map(tree => {
        middle = if retried == tree { "ok/retry" } else { "ok" }
        "test {tree.name} {time}/{middle}/test {tree.name} done {time}"
      })
      .join("/")
  )
}

test "what's folded doesn't depend on whether the times have changed" (
  was: List<Tree>,
  now: List<Tree>,
  dull: List<Tree>,
  retried: Tree?,
) {
  (before, after) = (without_repeats(was), without_repeats(now))
  var older = Figure(timed_report(before, "Mon 10:00"))
  for at, tree in before {
    if dull.has(tree) { older.fold(3 * at, 3 * at + 2) }
  }

  expect update(older, timed_report(after, "Friday 9:30", retried)).folded
    == update(older, timed_report(after, "Mon 10:00", retried)).folded
}
