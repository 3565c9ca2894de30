import ./capture { Capture }
import ./figure { Mark }
import ./listing { Width }
import ./samples { Awkward, mark_text, spell }

fn sample(text: Str, width: Width) -> Page {
  var book = Book { width }
  book.add("status.txt", Capture("$ git status\n{text}"))
  book.entries[0].title = text
  book.entries[0].figure.edit_value(figure => {
    mark_text(edit figure, 0, "status", Mark { shape: :arrow, note: "verb", caption: text })
    mark_text(edit figure, 0, "$", Mark { shape: :arrow, side: :above, note: "prompt" })
  })

  Page(book, 0)
}

test "the captions follow the heading, with the numbers that the notes have" {
  expect sample("On branch main, and up to date", 32).as_text() == """
     (1) prompt
      ▼
      $ git status ◀───────(2) verb
      On branch main, and up to
      ↪ date

      Figure 1. On branch main,
                and up to date
      (1) prompt
      (2) On branch main, and up
          to date

    """
}

test "no row is wider than the book" (text: Text, width: Width) {
  expect sample(text.repeat(5), width).as_text().lines().all(row => cells.width(row) <= width)
}

test "cells that join their neighbors don't make a row too wide" (bits: List<Awkward>) {
  expect sample(spell(bits.first_items(20)).repeat(9), 32)
    .as_text()
    .lines()
    .all(row => cells.width(row) <= 32)
}
