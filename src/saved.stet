// The form that a book is saved in. The file may have been edited or merged by hand, so what's read
// is entered again through the calls that keep a figure's rules.
import json { Json }
import ./book { Book, Entry, Name }
import ./capture { Capture, Target }
import ./figure { Callout, Figure, Flag }
import ./listing { Width }

data SavedBook { width: Width, figures: List<SavedFigure> }
SavedBook is Json { is_saved = true }

data SavedFigure {
  name: Name,
  title: Text,
  source: Text,
  lines: List<Text>,
  folds: List<Fold>,
  callouts: List<Callout>,
  flags: List<Flag>,
  // This is left out while they're off, so that older versions can still open the book.
  has_line_numbers: Bool? = none,
}

data Fold { first: Int, last: Int }

pub data Damaged { reason: LogLine }

pub Damaged is Shown {
  fn text(self) -> LogLine { @reason }
}

pub fn encode(book: Book) -> Text {
  figures = book.entries.map(entry => SavedFigure {
    name: entry.name,
    title: entry.title,
    source: entry.source,
    lines: entry.figure.capture.lines,
    folds: folds_of(entry.figure.value),
    callouts: entry.figure.callouts,
    flags: entry.figure.flags,
    has_line_numbers: if entry.has_line_numbers { true } else { none },
  })

  json.pretty(json.encode(SavedBook { width: book.width, figures })) + "\n"
}

fn folds_of(figure: Figure) -> List<Fold> {
  var folds = List<Fold>(), line = 0
  while line < figure.folded.size {
    (first, last) = figure.fold_around(line)
    if figure.folded[line] { folds.push(Fold { first, last }) }
    line = last + 1
  }

  folds
}

pub fn decode(bytes: [u8]) -> Book {
  saved = json.decode_saved<SavedBook>(bytes) catch e { fail Damaged { reason: "{e}" } }
  var book = Book { width: saved.width }
  for each in saved.figures {
    if book.entries.any(entry => entry.name == each.name) {
      fail Damaged { reason: "two figures are named {each.name}" }
    }

    figure = restore(each) else fail Damaged { reason: "{each.name} points outside its capture" }
    book.entries.push(Entry {
      name: each.name,
      title: each.title,
      source: each.source,
      figure: Frozen.of(figure),
      has_line_numbers: each.has_line_numbers else false,
    })
  }

  book
}

fn restore(saved: SavedFigure) -> Figure? {
  var figure = Figure(Capture.of_lines(saved.lines))
  for callout in saved.callouts {
    if not figure.capture.holds(callout.target) { return none }
    _ = figure.add(callout)
  }

  for flag in saved.flags {
    if not flag.suggestions.all(place => figure.capture.holds(place)) { return none }
    figure.add_flag(flag)
  }

  for fold in saved.folds {
    if not figure.capture.holds(Target { first: fold.first, last: fold.last }) { return none }
    figure.fold(fold.first, fold.last)
  }

  figure
}
