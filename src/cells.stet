// Measures text on a grid of fixed-width columns. A *cell* is one character as a reader sees it,
// and takes one column or two.
import unicode

pub fn split(text: Str) -> List<Str> {
  // Nothing is lost, added or reordered.
  claim result.join("") == text
  claim every cell in result { cell.size > 0 }

  var graphemes = unicode.graphemes(text), found = List<Str>(), start = 0
  while start < text.size {
    invariant found.join("") == text.bytes[..start]

    grapheme = graphemes.next() else panic("all of a text is in its graphemes")
    found.push(text[start..start + grapheme.size])
    start += grapheme.size
  }

  found
}

// A cell takes at least a column, so that the cursor can always be seen on it.
pub fn cell_width(cell: Str) -> Int {
  if unicode.display_width(cell) >= 2 { 2 } else { 1 }
}

pub fn width(text: Str) -> Int {
  if text.is_ascii() { text.size } else { split(text).sum(cell => cell_width(cell)) }
}

pub fn is_visible(cell: Str) -> Bool {
  unicode.display_width(cell) > 0 and not cell.chars.all(char => char.is_unsafe_to_print())
}

// Returns the words of the text, with one space between them.
pub fn squeeze(text: Str) -> Text {
  claim result == squeezed(text)

  // So texts that differ in more than their spacing never come out the same.
  claim result.word_list() == text.word_list()

  text.words().list().join(" ")
}

pub spec fn squeezed(text: [u8]) -> List<u8> { text.word_list().join(" ") }

// Breaks prose into rows at its spaces, and inside any word that's wider than a row.
pub fn wrap(text: Str, columns: Int) -> List<Text> {
  require columns >= 2

  var rows = List<Text>(), row = "", used = 0
  for word in text.words() {
    if used > 0 and used + 1 + width(word) <= columns {
      row.add(" {word}")
      used += 1 + width(word)
      continue
    }

    for at, cell in split(word) {
      if used > 0 and (at == 0 or used + cell_width(cell) > columns) {
        rows.push(replace(edit row, ""))
        used = 0
      }

      row.add(cell)
      used += cell_width(cell)
    }
  }

  rows.push(row)
  rows
}

// Wraps prose after a label such as "(1)", and lines up the later rows with the first.
pub fn hang(label: Str, text: Str, columns: Int) -> List<Text> {
  indent = label.size + 1
  printable = split(text).map(cell => if is_visible(cell) { cell } else { " " }).join("")
  var rows = wrap(printable, columns - indent)
  for at, edit row in rows {
    lead = (if at == 0 { label } else { "" }).pad_end(indent)
    row = (lead + row).trim_end()
  }

  rows
}
