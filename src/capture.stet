// The text of a listing or a terminal capture, and the places in it that a marker can point to.
import unicode
import ./cells
import ./terminal_line

// The cells of a line from `start` up to, but not including, `end`.
pub data Span { start: Int, end: Int }

// The whole lines from `first` to `last`, or with a span, a part of one line.
pub data Target { first: Int, last: Int, span: Span? = none }

pub fn Target.in_line(line: Int, start: Int, end: Int) -> Target {
  Target { first: line, last: line, span: Span { start, end } }
}

pub fn Target.start(self) -> Int { @span?.start else 0 }

pub fn Target.whole_lines(self) -> Target { Target { first: @first, last: @last } }

pub fn Target.covers(self, line: Int, cell: Int) -> Bool {
  @first <= line <= @last
    and (if @span is some(span) { span.start <= cell < span.end } else { true })
}

// The lines have no tabs, control characters or spaces at their ends.
pub type Capture { pub readonly lines: List<Text> } where lines.size > 0

// Reads text as a terminal would have left it on the screen, without its colors.
pub fn Capture.new(text: Str) -> Capture { Capture.of_lines(text.lines().map(line => copy line)) }

pub fn Capture.of_lines(raw: [Text]) -> Capture {
  // A saved book's lines go through here again, and mustn't change under its markers.
  claim every line in result.lines { cleaned(line) == line }
  claim if raw.size > 0 and every line in raw { cleaned(line) == line } { result.lines == raw }

  lines = raw.map(line => as_shown(line))
  Capture { lines: if lines.is_empty() { [""] } else { lines } }
}

pub fn Capture.holds(self, target: Target) -> Bool {
  if not (0 <= target.first <= target.last < @lines.size) { return false }
  span = target.span else return true
  target.first == target.last
    and 0 <= span.start < span.end <= unicode.grapheme_count(@lines[target.first])
}

// Returns the text at a target, line by line. Spacing is evened out, since output is often
// realigned from one release to the next.
pub fn Capture.quote(self, target: Target) -> List<Text> {
  claim result == @text_at(target)

  span =
    target.span else return @lines[target.first..target.last + 1].map(line => cells.squeeze(line))
  [cells.squeeze(cells.split(@lines[target.first])[span.start..span.end].join(""))]
}

pub spec fn Capture.texts(self) -> List<List<u8>> { @lines.map(line => cells.squeezed(line)) }

pub spec fn Capture.lines_of(self, block: Target) -> List<Text> {
  part_of(@lines, block.first, block.last + 1)
}

// What a reader sees at a target, apart from spacing. Outside the capture, that's nothing.
pub spec fn Capture.text_at(self, target: Target) -> List<List<u8>> {
  span = target.span else return part_of(@texts(), target.first, target.last + 1)
  line = @lines.get(target.first) else return []
  [cells.squeezed(part_of(cells.split(line), span.start, span.end).join(""))]
}

spec fn part_of<T: Exact>(items: [T], start: Int, end: Int) -> List<T> {
  if 0 <= start <= end <= items.size { items[start..end] } else { [] }
}

// Trimming a space can leave a sign that was only visible with it, so one pass may not be enough.
fn as_shown(raw: Str) -> Text {
  claim cleaned(result) == result
  claim if cleaned(raw) == raw { result == raw }

  var line: Text = raw
  loop {
    next = cleaned(line)
    if next == line { return line }
    line = next
  }
}

fn cleaned(raw: Str) -> Text {
  if raw.bytes.all(byte => byte is ' '..='~') { return raw.trim_end() }
  terminal_line.shown(raw).trim_end()
}
