// Helpers that the other tests build their figures with.
import ./book { Book, Entry }
import ./capture { Capture, Target }
import ./cells
import ./figure { Callout, Figure, Mark }
import ./listing { Width }

// Bits of text that are hard to measure. Most of them join a neighbor to make one cell.
pub table Awkward | text: Str {
  letter          | "a"
  space           | " "
  markup          | "<&'"
  wide            | "日"
  accent          | "\u{301}"
  skin_tone       | "\u{1f3fb}"
  half_flag       | "\u{1f1f3}"
  heart           | "\u{2764}"
  as_emoji        | "\u{fe0f}"
  joiner          | "\u{200d}"
  thai_vowel      | "\u{e33}"
  arabic_prefix   | "\u{600}"
  tab             | "\t"
  zero_width      | "\u{200b}"
  backspace       | "\x08"
  line_start      | "\r"
}

pub fn spell(bits: [Awkward]) -> Text { bits.map(bit => bit.text).join("") }

// These are few, so that drawn lists of them often share some.
pub type Tree = ash | beech | cedar | elm | fir | oak

// Makes a capture of text in which a slash separates the lines.
pub fn lines(text: Str) -> Capture { Capture(text.replace("/", "\n")) }

// Returns the first place where some text appears in a line.
pub fn find(capture: Capture, line: Int, text: Str) -> Target {
  (before, some(_)) = capture.lines[line].cut_text(text) else panic("{text} isn't in that line")
  start = cells.split(before).size
  Target.in_line(line, start, start + cells.split(text).size)
}

pub fn mark_text(edit figure: Figure, line: Int, text: Str, mark: Mark = Mark {}) {
  _ = figure.add(Callout { target: find(figure.capture.value, line, text), mark })
}

pub fn mark_lines(edit figure: Figure, first: Int, last: Int, mark: Mark = Mark {}) {
  _ = figure.add(Callout { target: Target { first, last }, mark })
}

// Returns a book whose one figure is this, with "a" as its name.
pub fn book_with(
  figure: Figure,
  width: Width,
  has_line_numbers: Bool = false,
  title: Str = "a",
) -> Book {
  entry = Entry { name: "a", title, source: "a.txt", figure: Frozen.of(figure), has_line_numbers }
  Book { width, entries: [entry] }
}
