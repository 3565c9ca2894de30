// A *joint* makes one value or name of its parts, as in 1,500 or --no-verify. Marked text that has
// gained one is now part of something else.
import unicode
import ./capture { Span }
import ./cells

table Direction | step: Int {
  left          | -1
  right         | 1
}

// The rule for joints, as README.md gives it.
pub spec fn has_more(before: Str, was: Span, after: Str, now: Span) -> Bool {
  (older, newer) = (cells.split(before), cells.split(after))
  joints_beyond(newer, now.start, :left) > joints_beyond(older, was.start, :left)
    or joints_beyond(newer, now.end - 1, :right) > joints_beyond(older, was.end - 1, :right)
}

// `edge` is the outermost marked cell. If it's a space, the text has no joints on that side.
spec fn joints_beyond(line: [Str], edge: Int, direction: Direction) -> Int {
  decreases if direction is :left { edge } else { line.size - edge }

  next = if direction is :left { edge - 1 } else { edge + 1 }
  if not (0 <= edge < line.size and 0 <= next < line.size) or line[edge] == " " { return 0 }
  if is_joint_at(line, next) { return 1 + joints_beyond(line, next, direction) }
  if is_letter_or_digit_at(line, next) or line[next] == "_" {
    joints_beyond(line, next, direction)
  } else {
    0
  }
}

spec fn is_joint_at(line: [Str], at: Int) -> Bool {
  cell = line.get(at) else return false
  cell == "-"
    or (cell is "." | ","
      and is_letter_or_digit_at(line, at - 1)
      and is_letter_or_digit_at(line, at + 1))
}

spec fn is_letter_or_digit_at(line: [Str], at: Int) -> Bool {
  0 <= at < line.size
    and any char in line[at].chars { unicode.is_letter(char) or unicode.is_digit(char) }
}

// If either side of the marked text has gained a joint, returns the whole stretch that it's now in.
pub fn grown_stretch(before: Str, was: Span, after: Str, now: Span) -> Span? {
  claim (result is not none) == has_more(before, was, after, now)

  (older, newer) = (cells.split(before), cells.split(after))
  (left, right) = (reach(newer, now.start, :left), reach(newer, now.end - 1, :right))
  has_grown = left.joints > reach(older, was.start, :left).joints
    or right.joints > reach(older, was.end - 1, :right).joints
  if has_grown { Span { start: left.cell, end: right.cell + 1 } } else { none }
}

// The furthest cell of a stretch on one side, and how many joints are on the way to it.
data Reach { cell: Int, joints: Int }

fn reach(line: [Str], edge: Int, direction: Direction) -> Reach {
  claim result.joints == joints_beyond(line, edge, direction)

  var cell = edge, joints = 0
  while line[cell] != " " {
    invariant joints + joints_beyond(line, cell, direction) == joints_beyond(line, edge, direction)

    next = cell + direction.step
    if not (0 <= next < line.size) { break }
    if is_joint(line, next) {
      joints += 1
    } else if not (is_alphanumeric(line[next]) or line[next] == "_") {
      break
    }

    cell = next
  }

  Reach { cell, joints }
}

fn is_joint(line: [Str], at: Int) -> Bool {
  claim result == is_joint_at(line, at)

  if line[at] is not "." | "," { return line[at] == "-" }
  0 < at < line.size - 1 and is_alphanumeric(line[at - 1]) and is_alphanumeric(line[at + 1])
}

fn is_alphanumeric(cell: Str) -> Bool {
  cell.chars.any(char => unicode.is_letter(char) or unicode.is_digit(char))
}
