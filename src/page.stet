// A figure as it appears in the book: the annotated listing, then its heading and its captions.
import ./book { Book, Entry }
import ./cells
import ./drawing
import ./layout { Layout }
import ./notes

// The heading and each caption are wrapped into rows.
pub data Page { layout: Layout, heading: List<Text>, captions: List<List<Text>> }

// A sheet's own claims keep its pieces inside it.
spec fn Page.fits(self, width: Int) -> Bool {
  @layout.sheet.width == width
    and cells.all_fit(@heading, width - indent)
    and every rows in @captions { cells.all_fit(rows, width - indent) }
}

spec fn Page.shows(self, entry: Entry, number: Int) -> Bool {
  @layout.shows(entry.figure.value)
    and @layout.is_numbered_as_asked(entry.figure.value, entry.has_line_numbers)
    and cells.is_labeled(@heading, "Figure {number}.", entry.title)
    and @captions.size == entry.figure.callouts.size
    and every at, caption in entry.figure.captions() {
      cells.is_labeled(@captions[at], "({at + 1})", caption.text)
    }
}

pub fn Page.new(book: Book, index: Int) -> Page {
  claim result.fits(book.width), result.shows(book.entries[index], index + 1)

  entry = book.entries[index]
  columns = book.width - 2 * indent
  Page {
    layout: Layout(entry.figure.value, book.width, entry.has_line_numbers),
    heading: cells.hang("Figure {index + 1}.", entry.title, columns),
    captions: entry.figure.captions()
      .map(caption => cells.hang(notes.label(caption.number), caption.text, columns)),
  }
}

// The heading and the captions are set in by this many columns.
pub const indent = 2

// A figure with a flag isn't fit to print, since one of its callouts would be missing.
pub fn Page.for_export(book: Book, index: Int) -> Page? {
  require 0 <= index < book.entries.size
  claim (result is none) == (book.entries[index].figure.flags.size > 0)
  claim if result is some(page) {
    page.fits(book.width) and page.shows(book.entries[index], index + 1)
  }

  if book.entries[index].figure.flags.is_empty() { Page(book, index) } else { none }
}

pub fn Page.as_text(self) -> Text {
  var text = drawing.as_text(@layout) + "\n\n"
  for row in @heading + @captions.flat_map(rows => rows) { text.add("{" ".repeat(indent)}{row}\n") }
  text
}

// Counts the rows of the listing, the blank one after it, the heading and the captions.
pub fn Page.height(self) -> Int {
  @layout.sheet.height + 1 + @heading.size + @captions.sum(rows => rows.size)
}
