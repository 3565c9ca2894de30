// Compares where markers go with a slow model of README.md's three steps, and of its rule for new
// copies.
import ./capture { Capture, Target }
import ./compare { Comparison }
import ./figure { Callout, Figure, Mark }
import ./follow { Outcome, follow }
import ./reloads { reload }
import ./update { update }

type Label = took | sent

table Word | text: Str | is_value: Bool | has_digit: Bool {
  five     | "5"       | true           | true
  version  | "1.10"    | true           | true
  month    | "Mar"     | true           | false
  plain    | "ok"      | false          | false
}

data Row { label: Label, word: Word }

// What a release does to each row.
type Fate = kept | changed(Word) | removed | moved_to_top(Word) | followed_by(Row)
type Release = List<(Row, Fate)> where 1 <= it.size <= 6

fn after_release(release: Release) -> List<Row> {
  var rows = List<Row>()
  for (row, fate) in release {
    match fate {
      :kept => rows.push(row)
      :changed(word) => rows.push(Row { ..row, word })
      :removed => {}
      :moved_to_top(word) => rows.insert(0, Row { ..row, word })
      :followed_by(next) => rows.append([row, next])
    }
  }

  rows
}

fn capture_of(rows: [Row]) -> Capture {
  Capture.of_lines(rows.map(row => "{row.label.name} {row.word.text}"))
}

fn word_in(rows: [Row], line: Int) -> Target {
  Target.in_line(line, 5, 5 + rows[line].word.text.size)
}

fn Row.matches(self, other: Row) -> Bool {
  @label == other.label and (@word == other.word or (@word.is_value and other.word.is_value))
}

fn Row.looks_like(self, other: Row) -> Bool {
  @label == other.label and (@word == other.word or (@word.has_digit and other.word.has_digit))
}

fn matches_in(rows: [Row], block: [Row]) -> List<Int> {
  var starts = List<Int>()
  for start in 0..rows.size - block.size + 1 {
    if not List.filled_by(block.size, at => block[at].matches(rows[start + at])).has(false) {
      starts.push(start)
    }
  }

  starts
}

data Model { before: List<Row>, after: List<Row>, target: Target }

fn Model.is_anchor(self, row: Row) -> Bool {
  @before.count(each => each == row) == 1 and @after.count(each => each == row) == 1
}

// Returns the nearest row, from this line on, that appears once in each capture.
fn Model.nearest_anchor(self, rows: [Row], line: Int, step: Int) -> Row? {
  row = try rows.get(line)
  if @is_anchor(row) { row } else { @nearest_anchor(rows, line + step, step) }
}

fn Model.run(self, was: Int, now: Int, step: Int) -> Int {
  match (@before.get(was), @after.get(now)) {
    (none, none) => 1
    (some(a), some(b)) if a.looks_like(b) => 1 + @run(was + step, now + step, step)
    else => 0
  }
}

// Scores the rows above an old block and a new one, or those below.
fn Model.fit(self, starts: (Int, Int), step: Int) -> (Bool, Int) {
  offset = if step < 0 { -1 } else { @target.last - @target.first + 1 }
  (was, now) = (starts.0 + offset, starts.1 + offset)
  (@nearest_anchor(@before, was, step) == @nearest_anchor(@after, now, step), @run(was, now, step))
}

fn Model.wins(self, pair: (Int, Int), rival: (Int, Int)) -> Bool {
  pair == rival
    or ([-1, 1].all(step => @fit(pair, step) >= @fit(rival, step))
      and [-1, 1].any(step => @fit(pair, step) > @fit(rival, step)))
}

fn Model.matching_place(self) -> Target? {
  (was, block) = (@target.first, @before[@target.first..@target.last + 1])
  places = matches_in(@after, block)
  first = try places.first_where(now => {
    places.all(other => @wins((was, now), (was, other)))
      and matches_in(@before, block).all(twin => @wins((was, now), (twin, now)))
  })

  @place_at(first)
}

fn Model.place_at(self, first: Int) -> Target {
  if @target.span is none {
    Target { first, last: first + @target.last - @target.first }
  } else {
    word_in(@after, first)
  }
}

fn Model.ordinary(self) -> Outcome {
  (older, newer) = (capture_of(@before), capture_of(@after))
  follow(older, newer, Comparison(older, newer), @target)
}

fn Model.three_steps(self, quoted: Word) -> Outcome {
  (ordinary, block) = (@ordinary(), @before[@target.first..@target.last + 1])
  if ordinary is :found(found) and @after[found.first..found.last + 1] == block { return ordinary }

  place = @matching_place() else return ordinary
  for at, row in block {
    if row.word == quoted and @after[place.first + at].word != quoted {
      return :lost(:quoted, [place])
    }
  }

  :found(place)
}

fn Model.copies_around(self, rows: [Row], place: Target, has_changed: Bool) -> List<Int> {
  var start = place.first, end = place.last + 1
  while start > 0 and not @is_anchor(rows[start - 1]) { start -= 1 }
  while end < rows.size and not @is_anchor(rows[end]) { end += 1 }

  block = @before[@target.first..@target.last + 1]
  matches_in(rows[start..end], block)
    .map(first => start + first)
    .filter(first => has_changed or rows[first..first + block.size] == block)
}

fn Model.after_counting(self, proposed: Outcome) -> Outcome {
  :found(place) = proposed else return proposed
  block = @before[@target.first..@target.last + 1]
  if block.any(row => @is_anchor(row)) { return proposed }

  has_changed = @after[place.first..place.last + 1] != block
  copies = @copies_around(@after, place, has_changed)
  if copies.size <= @copies_around(@before, @target, has_changed).size { return proposed }
  :lost(:ambiguous, copies.map(first => @place_at(first)))
}

test "a live or ordinary marker goes where the model says" (release: Release, quoted: Word) {
  (before, after) = (release.map(((row, _)) => row), after_release(release))
  (older, newer) = (capture_of(before), capture_of(after))
  mark = Mark { note: "it was {quoted.text}", confirmed: ["old"] }
  for last in 0..before.size {
    blocks = List.filled_by(last + 1, first => Target { first, last })
    for target in blocks + [word_in(before, last)] {
      model = Model { before, after, target }
      expect reload(older, target, newer, mark) == model.after_counting(model.three_steps(quoted))
      expect reload(older, target, newer, Mark {}) == model.after_counting(model.ordinary())
    }
  }
}

test "an ordinary marker goes to the same place, with or without live ones beside it" (
  release: Release,
) {
  (before, after) = (release.map(((row, _)) => row), capture_of(after_release(release)))
  var alone = Figure(capture_of(before))
  for line in 0..before.size {
    _ = alone.add(Callout { target: word_in(before, line), mark: Mark {} })
  }

  var mixed = copy alone
  for each in alone.callouts {
    _ = mixed.add(Callout { ..each, mark: Mark { confirmed: ["old"] } })
  }

  expect update(mixed, after).callouts.filter(each => not each.mark.is_live())
    == update(alone, after).callouts
}
