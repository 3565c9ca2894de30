// Measures text on a grid of fixed-width columns. A *cell* is one character as a reader sees it,
// and takes one column or two.
part proofs/cells

import unicode

pub fn split(text: Str) -> List<Str> {
  // Nothing is lost, added or reordered.
  claim result.join("") == text
  claim every cell in result { cell.size > 0 }

  // In ASCII, only CR LF makes a cell of more than one byte.
  is_plain = text.is_ascii() and not text.has('\r')
  var graphemes = unicode.graphemes(text), found = List<Str>(), start = 0
  while start < text.size {
    size = if is_plain { 1 } else { graphemes.next()?.size else panic("a text is all graphemes") }
    found.push(text[start..start + size])
    start += size
  }

  found
}

// A cell takes at least a column, so that the cursor can always be seen on it.
pub fn cell_width(cell: Str) -> Int {
  if unicode.display_width(cell) >= 2 { 2 } else { 1 }
}

pub fn width(text: Str) -> Int {
  if text.is_ascii() { text.size } else { split(text).sum(cell => cell_width(cell)) }
}

pub fn is_visible(cell: Str) -> Bool {
  unicode.display_width(cell) > 0 and not cell.chars.all(char => char.is_unsafe_to_print())
}

// Returns the words of the text, with one space between them.
pub fn squeeze(text: Str) -> Text {
  claim result == squeezed(text)

  // So texts that differ in more than their spacing never come out the same.
  claim result.word_list() == text.word_list()

  text.words().list().join(" ")
}

pub spec fn squeezed(text: [u8]) -> List<u8> { text.word_list().join(" ") }

// What's left of a text without its spaces.
spec fn ink(text: [u8]) -> List<u8> { text.filter(byte => not byte.is_space()) }

spec fn all_ink(parts: [[u8]]) -> List<u8> { parts.flat_map(part => ink(part)) }

pub spec fn all_fit(rows: [Text], columns: Int) -> Bool {
  every row in rows { width(row) <= columns }
}

// Breaks prose into rows at its spaces, and inside any word that's wider than a row. The first row
// starts with `lead`, and the others with as many spaces.
pub fn wrap(text: Str, columns: Int, lead: Str = "") -> List<Text> {
  require width(lead) + 2 <= columns
  claim all_fit(result, columns)
  claim result.size > 0 and lead.bytes.is_prefix_of(result[0])
  claim all_ink(result) == ink(lead) + ink(text)

  // Whole rows are measured, since an accent can join the cell before it.
  var rows = List<Text>(), row: Text = lead
  margin = " ".repeat(width(lead))
  prove ink(margin) == []
  words = text.words().list()
  for done, word in words {
    invariant all_fit(rows, columns), width(row) <= columns
    invariant lead.bytes.is_prefix_of(rows.first() else row)
    invariant all_ink(rows) + ink(row) == ink(lead) + all_ink(words[..done])

    if done > 0 and width("{row} {word}") <= columns {
      row.add(" {word}")
      continue
    }

    letters = split(word)
    proof joining_keeps_ink(letters)
    for at, cell in letters {
      invariant all_fit(rows, columns), width(row) <= columns
      invariant lead.bytes.is_prefix_of(rows.first() else row)
      invariant all_ink(rows) + ink(row)
        == ink(lead) + all_ink(words[..done]) + all_ink(letters[..at])

      if (at == 0 and done > 0) or width("{row}{cell}") > columns {
        rows.push(replace(edit row, margin + cell))
        if width(row) > columns { panic("one cell takes at most two columns") }
      } else {
        row.add(cell)
      }
    }
  }

  proof words_have_all_ink(text)
  rows.push(row)
  rows
}

// The rows start with the label, and then have all that can be seen of the text, in order.
pub spec fn is_labeled(rows: [Text], label: [u8], text: Str) -> Bool {
  rows.size > 0 and label.is_prefix_of(rows[0]) and all_ink(rows) == ink(label) + visible_ink(text)
}

spec fn visible_ink(text: Str) -> List<u8> {
  ink(split(text).map(cell => if is_visible(cell) { cell } else { " " }).join(""))
}

// Wraps prose after a label such as "(1)", and lines up the later rows with the first.
pub fn hang(label: Str, text: Str, columns: Int) -> List<Text> {
  require width(label) <= columns, width("{label} ") + 2 <= columns
  claim all_fit(result, columns), is_labeled(result, label, text)

  printable = split(text).map(cell => if is_visible(cell) { cell } else { " " }).join("")
  if printable.bytes.all(byte => byte.is_space()) {
    [label]
  } else {
    wrap(printable, columns, "{label} ")
  }
}
