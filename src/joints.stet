// A *joint* makes one value or name of its parts, as in 1,500 or --no-verify. Marked text that has
// gained one is now part of something else.
import unicode
import ./capture { Span }
import ./cells

table Direction | step: Int {
  left | -1
  right | 1
}

// The rule for joints, as README.md gives it.
pub spec fn has_more(before: Str, was: Span, after: Str, now: Span) -> Bool {
  (older, newer) = (cells.split(before), cells.split(after))
  joints_beyond(newer, now.start, :left) > joints_beyond(older, was.start, :left)
    or joints_beyond(newer, now.end - 1, :right) > joints_beyond(older, was.end - 1, :right)
}

// `edge` is the outermost marked cell. If it's a space, the text has no joints on that side.
spec fn joints_beyond(line: [Str], edge: Int, direction: Direction) -> Int {
  decreases if direction is :left { edge } else { line.size - edge }

  next = if direction is :left { edge - 1 } else { edge + 1 }
  if not (0 <= edge < line.size and 0 <= next < line.size) or line[edge] == " " { return 0 }
  if is_joint_at(line, next) { return 1 + joints_beyond(line, next, direction) }
  if is_letter_or_digit_at(line, next) or line[next] == "_" { joints_beyond(line, next, direction) } else { 0 }
}

spec fn is_joint_at(line: [Str], at: Int) -> Bool {
  cell = line.get(at) else return false
  cell == "-" or (cell is "." | "," and is_letter_or_digit_at(line, at - 1) and is_letter_or_digit_at(line, at + 1))
}

spec fn is_letter_or_digit_at(line: [Str], at: Int) -> Bool {
  0 <= at < line.size and any char in line[at].chars { unicode.is_letter(char) or unicode.is_digit(char) }
}
