import ./cells
import ./figure { Mark }
import ./page { Page }
import ./samples { Awkward, mark_lines, mark_text, spell }
import ./update { update }

fn sample(extra: Str = "", mark: Mark = Mark {}) -> Book {
  var book = Book { width: 50 }
  book.add("a.txt", Capture("one two\nthree\nfour\nv1 five"))
  book.add("b.txt", Capture(extra))
  book.entries[0].figure.edit_value(figure => {
    mark_text(edit figure, 0, "one", mark)
    mark_lines(edit figure, 0, 0)
    mark_text(edit figure, 3, "v1", mark)
    figure.fold(1, 2)
    figure = update(figure, Capture("one two\nthree\nfour\nv2 five\n\n"))
  })

  book
}

test "a book reads back as it was saved" (extra: Text, mark: Mark) {
  expect decode(encode(sample(extra, mark))) == sample(extra, mark)
}

test "a figure's line numbers are saved, and only mentioned if they're on" {
  var book = sample()
  expect not encode(book).contains("line_numbers")
  book.entries[each(0, 1)].has_line_numbers = true
  expect decode(encode(book)) == book and encode(book).count("line_numbers") == 1
}

// Its lines are cleaned again as they're read, which mustn't move the text from under a marker.
test "a book reads back with a marker at the very end of an awkward line" (bits: List<Awkward>) {
  var book = Book {}
  book.add("a.txt", Capture("a {spell(bits)}"))
  book.entries[0].figure.edit_value(figure => {
    end = cells.split(figure.capture.lines[0]).size
    if end > 0 {
      _ = figure.add(Callout { target: Target.in_line(0, end - 1, end), mark: Mark {} })
    }
  })

  expect decode(encode(book)) == book
}

test "a file that breaks a rule, or has a field that would be dropped, is refused" {
  (good, bad) = each(
    (`"last": 2`, `"last": 99`),
    (`"end": 3`, `"end": 30`),
    (`"end": 2`, `"end": -2`),
    (`"name": "b"`, `"name": "a"`),
    (`"name": "b"`, `"name": "../b"`),
    (`"width": 50`, `"width": 5`),
    (`"width": 50`, `"width": 50, "theme": 1`),
  )
  expect decode(encode(sample()).replace(good, bad)) fails Damaged { .. }
}

test "a fold that was edited to cover a target goes around it" {
  book = decode(encode(sample()).replace(`"first": 1`, `"first": 0`))
  expect book.entries[0].figure.folded[..3] == [false, true, true]
}

test "flags don't make the saved book many times larger than its capture" {
  var book = Book {}
  book.add("a.txt", Capture("step one ok\n".repeat(5000)))
  book.entries[0].figure.edit_value(
    figure => for line in 0..5 { mark_text(edit figure, line, "step") }
  )
  size = encode(book).size

  book.entries[0].figure.edit_value(
    figure => figure = update(figure, Capture("step a b c d\n".repeat(5000)))
  )
  expect book.entries[0].figure.flags.size == 5 and encode(book).size < 3 * size
}

test "a book from before there were live markers is exported and saved as it was" {
  file = `{"width":32,"figures":[{"name":"a","title":"a","source":"a.txt","lines":["id a1"],`
    + `"folds":[],"callouts":[{"target":{"first":0,"last":0,"span":{"start":3,"end":5}},`
    + `"mark":{"shape":"box","note":"{value}","caption":"","side":"right","shift":0}}],"flags":[]}]}`

  expect encode(decode(file)) == json.pretty(file) + "\n"
  expect Page(decode(file), 0).as_text() == """
        ┌──┐
      id│a1├───(1) \{value}
        └──┘

      Figure 1. a
      (1) \{value}

    """
}
