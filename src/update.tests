import ./samples { Tree, find, lines, mark_lines, mark_text }

fn notes(figure: Figure) -> List<Text> { figure.captions().map(caption => caption.text) }

fn sample() -> Figure {
  var figure = Figure(lines("alpha/beta/gamma"))
  mark_text(edit figure, 0, "alpha", Mark { note: "A" })
  mark_lines(edit figure, 1, 1, Mark { note: "B" })
  mark_text(edit figure, 2, "gamma", Mark { note: "C" })
  figure
}

test "callouts are renumbered as their targets move, and one that's lost is flagged" {
  var figure = update(sample(), lines("gamma/delta/alpha"))
  expect notes(figure) == ["C", "A"]
  expect figure.flags.map(flag => (flag.reason, flag.quote.join("/"))) == [(:vanished, "beta")]

  _ = figure.place_flag(0, find(figure.capture.value, 1, "delta"))
  expect notes(figure) == ["C", "B", "A"] and figure.flags.is_empty()
}

test "a flag waits through later captures, and is offered its text if that comes back" {
  figure = update(update(sample(), lines("alpha/gamma")), lines("alpha/gamma/beta"))
  expect figure.flags[0].suggestions == [Target { first: 2, last: 2 }]
}

test "a flag with no text, as a book that was edited by hand may have, is offered no place" {
  var figure = sample()
  figure.add_flag(Flag {
    mark: Mark {},
    reason: :vanished,
    quote: [],
    is_on_lines: each(false, true),
    suggestions: [],
  })

  expect update(figure, lines("alpha/beta/gamma/delta")).flags[0].suggestions == []
}

test "loading the same capture flags nothing, however much it repeats itself" {
  var figure = Figure(lines("ok/".repeat(100)))
  mark_text(edit figure, 50, "ok")
  expect update(figure, lines("ok/".repeat(100))).callouts == figure.callouts
}

type Position = Int where 0 <= it <= 5

// Nothing in the text can say which of the two is the original.
test "a marker is flagged if its lines are printed twice" (
  a: Position,
  b: Position,
  is_edited: Bool,
) {
  (first, last) = (min(a, b), max(a, b))
  before = Tree.all.map(tree => "{tree.name} took 1s")
  after = if is_edited { Tree.all.map(tree => "{tree.name} took 2s") } else { before }

  var older = Figure(Capture.of_lines(before))
  for line in first..=last {
    mark_text(edit older, line, "took")
    mark_text(edit older, line, Tree.all[line].name)
    for top in first..=line { mark_lines(edit older, top, line) }
  }

  expect update(older, Capture.of_lines(after[..last + 1] + after[first..])).callouts == []
}

type RunLength = Int where 1 <= it <= 60

test "however long a run is, all of its markers are flagged if it's printed twice" (
  length: RunLength,
  is_one_text: Bool,
) {
  run = List.filled_by(length, at => "step {if is_one_text { 0 } else { at }}").join("/")
  var older = Figure(lines("top/{run}/bottom"))
  for line in 1..=length {
    mark_text(edit older, line, "step")
    mark_lines(edit older, line, min(line + 1, length))
  }

  expect update(older, lines("top/{run}/{run}/bottom")).callouts == []

  // While there's one copy, even a run of identical lines is in no doubt.
  moved = update(older, lines("new/top/{run}/bottom")).callouts
  expect moved.map(each => each.target.first) == older.callouts.map(each => each.target.first + 1)
}

test "text that appears once is always followed, and text that's gone is always flagged" (
  after: List<Tree>,
) {
  var older = Figure(lines(Tree.all.map(tree => tree.name).join("/")))
  for line, tree in Tree.all {
    mark_text(edit older, line, tree.name, Mark { note: tree.name })
    mark_lines(edit older, line, line, Mark { note: tree.name })
  }

  figure = update(older, lines(after.map(tree => tree.name).join("/")))
  for tree in Tree.all {
    placed = figure.callouts.filter(each => each.mark.note == tree.name)
    flags = figure.flags.filter(each => each.mark.note == tree.name)
    expect placed.all(each => after[each.target.first] == tree)
    match after.count(each => each == tree) {
      0 => expect flags.map(flag => flag.reason) == [:vanished, :vanished]
      1 => expect placed.size == 2
      else => expect flags.all(flag => flag.reason is :ambiguous)
    }
  }
}
