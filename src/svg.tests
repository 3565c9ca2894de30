import ./book { Book }
import ./capture { Capture, Target }
import ./crowds { Few, Narrow, Wanted, crowded }
import ./figure { Callout, Figure, Mark, Shape, Side }
import ./geometry { Rect }
import ./image { Image, Word, column_pixels, extent, is_inside, rows_of, segments }
import ./listing { Width }
import ./samples { Awkward, book_with, mark_lines, mark_text, spell }

test "an image has the book's width, escapes its text, and shows each number twice" {
  mark = Mark { shape: each(Shape.all), side: each(Side.all), note: "</svg>" }
  var book = Book { width: 50 }
  book.add("a.txt", Capture("if a<b && c\nend"))
  book.entries[0].figure.edit_value(figure => {
    mark_text(edit figure, 0, "&&", mark)
    mark_lines(edit figure, 1, 1, mark)
  })

  image = draw(Page(book, 0))
  expect image.contains("viewBox='0 0 450 ")
  expect image.contains(">a&lt;b<")
    and image.contains(">&amp;&amp;<")
    and image.count("</svg>") == 1
  expect image.count(">1</text>") == 2 and image.count(">2</text>") == 2
}

fn letters(words: [Word]) -> Text { rows_of(words).join("").replace(" ", "") }

test "folded lines are left out of the image, and long ones are wrapped" {
  var figure =
    Figure(Capture("$ make\ndull\nduller\n  the quick  日本 fox jumps over the dog\ndull"))
  figure.fold(1, 2)
  figure.fold(4, 4)
  mark_text(edit figure, 3, "dog", Mark {
    note: "lazy",
    caption: "It lies there all through the day.",
  })

  seen = Image(draw(Page(book_with(figure, 32, title: "What make prints on a good day"), 0)))
  expect rows_of(seen.listing)
    == ["$ make", "⋯ 2 lines ⋯", "  the quick  日本 fox", "↪ jumps over the dog", "⋯ 1 line ⋯"]
  expect rows_of(seen.heading) == ["Figure 1. What make prints", "          on a good day"]
  expect seen.notes.map(note => "{note.number} {letters(note.words)}") == ["1 lazy"]
  expect rows_of(seen.captions[0].words) == ["    It lies there all", "    through the day."]
}

fn expect_all_inside(seen: Image) {
  expect is_inside(seen.panel, seen.bounds)
  for word in seen.listing { expect is_inside(word.area, seen.panel) }
  for stroke in seen.strokes { expect is_inside(extent(stroke), seen.panel) }
  for note in seen.notes {
    expect is_inside(note.area, seen.panel)
    for word in note.words { expect is_inside(word.area, note.area) }
  }

  below = Rect { ..seen.bounds, top: seen.panel.bottom + 1 }
  for area in areas_below(seen) { expect is_inside(area, below) }
}

fn areas_below(seen: Image) -> List<Rect> {
  (seen.heading + seen.captions.flat_map(caption => caption.words)).map(word => word.area)
    + seen.captions.map(caption => caption.area)
}

fn expect_nothing_covered(seen: Image) {
  areas =
    seen.listing.map(word => word.area) + seen.notes.map(note => note.area) + areas_below(seen)
  for at, area in areas {
    expect areas[..at].first_where(other => other.overlaps(area)) is none
  }
}

fn visible_letters(text: Str) -> Text {
  cells.split(text).filter(cell => cells.is_visible(cell)).join("").replace(" ", "")
}

fn expect_numbers_to_match(seen: Image, figure: Figure) {
  expect seen.notes.size == figure.callouts.size and seen.captions.size == figure.callouts.size
  expect seen.captions.map(caption => caption.area.top).is_sorted()
  for at, caption in figure.captions() {
    notes = seen.notes.filter(note => note.number == "{at + 1}")
    expect notes.map(note => letters(note.words))
      == [visible_letters(figure.shown_mark(figure.callouts[at]).note)]
    expect seen.captions[at].number == "{at + 1}"
    expect letters(seen.captions[at].words) == visible_letters(caption.text)
  }
}

fn expect_fit_to_print(figure: Figure, width: Width, title: Str = "a") {
  page = Page(book_with(figure, width, title: title), 0)
  seen = Image(draw(page))
  expect seen.bounds.width() == width * column_pixels
  expect_all_inside(seen)
  expect_nothing_covered(seen)
  expect_numbers_to_match(seen, figure)

  // It's proved that the layout's rows are the figure's lines.
  rows = page.layout.sheet.pieces
    .filter(piece => piece.role is not :note(_))
    .map(piece => copy piece.rows[0].trim_end())
  expect rows_of(seen.listing).map(row => copy row.trim_end())
    == rows.filter(row => not row.is_empty())
}

type Lengths = List<Few> where it.size <= 8
type Crowd = List<Wanted> where it.size <= 12
type Bits = List<Awkward> where it.size <= 6

test "however crowded a figure is, its image has everything inside it, and nothing covered" (
  line_lengths: Lengths,
  wanted: Crowd,
  fold: Few,
  width: Narrow,
  bits: Bits,
) {
  figure = crowded(line_lengths, wanted, fold, "ab {spell(bits)}c(")
  expect_fit_to_print(figure, width, spell(bits).repeat(9))
}

test "a value that can't be seen is left out of its note" {
  var figure = Figure(Capture("ab \u{200d}c"))
  mark_text(edit figure, 0, " \u{200d}", Mark { note: `{value}`, confirmed: ["old"] })
  expect_fit_to_print(figure, 32, "title")
}

test "numbers of two and three digits have room in their badges" {
  var figure = Figure(Capture("one two\n".repeat(101)))
  for line in 0..101 {
    mark_text(edit figure, line, "two", Mark {
      side: Side.all[line % 3],
      note: "a note ".repeat(line % 7),
    })
  }

  expect_fit_to_print(figure, 32)
}

test "an accent on a space doesn't push the rest of its row out of the image" {
  expect_fit_to_print(Figure(Capture("a \u{301} ".repeat(8) + "z")), 32)
}

// No two words are alike, so a target can be found in the image by its text.
fn of_distinct_words(line_lengths: [Few], wanted: [Wanted]) -> Figure {
  lines = List.filled_by(
    line_lengths.size,
    line => List.filled_by(line_lengths[line] + 1, at => "w{line}.{at};"),
  )
  var figure = Figure(Capture.of_lines(lines.map(line => line.join(" "))))
  if lines.is_empty() { return figure }

  for each in wanted {
    line = each.line % lines.size
    mark = Mark {
      shape: each.shape,
      side: each.side,
      shift: each.shift,
      note: "note ".repeat(each.words),
    }

    if each.is_on_lines {
      mark_lines(edit figure, line, line + each.size % (lines.size - line), mark)
    } else {
      mark_text(edit figure, line, lines[line][each.start % lines[line].size], mark)
    }
  }

  figure
}

fn expect_to_point_at(outline: Rect, form: markers.Form, targets: [Word], seen: Image) {
  for word in targets {
    match form {
      :box => expect is_inside(word.area, outline)
      :bracket_beside | :arrow_beside =>
        expect outline.shares_rows(word.area) and outline.left > word.area.right
      :bracket_over | :arrow_over =>
        expect outline.shares_columns(word.area) and outline.bottom < word.area.top
      :bracket_under | :arrow_under =>
        expect outline.shares_columns(word.area) and outline.top > word.area.bottom
    }
  }

  // It takes in no other row of text, and has none between it and its target.
  reach = outline.union(targets[0].area)
  for word in seen.listing {
    expect word.area.shares_rows(reach) == targets.any(each => each.area.shares_rows(word.area))
  }
}

test "each marker is drawn at its own text, with a leader to the note that has its number" (
  line_lengths: Lengths,
  wanted: Crowd,
  width: Narrow,
) {
  figure = of_distinct_words(line_lengths, wanted)
  page = Page(book_with(figure, width), 0)
  seen = Image(draw(page))

  var strokes = seen.strokes[..]
  for at, callout in figure.callouts {
    form = page.layout.markers[at].form
    expect form.name.starts_with(callout.mark.shape.name)

    count = if form is :arrow_beside { 3 } else { 1 }
    (outline, leader) = (extent(strokes[..count].flat_map(points => points)), strokes[count])
    strokes = strokes[count + 1..]

    marked = figure.capture.quote(callout.target).join(" ")
    targets = seen.listing.filter(word => marked.words().has(word.text))
    expect targets.size == marked.words().count()
    expect_to_point_at(outline, form, targets, seen)

    reached = seen.notes.filter(note => is_inside(extent(leader.last_items(1)), note.area))
    expect is_inside(extent(leader[..1]), outline)
    expect reached.map(note => note.number) == ["{at + 1}"]
  }

  expect strokes.is_empty()

  // No line strikes through a word of the capture.
  for stroke in seen.strokes {
    for end in 2..=stroke.size {
      expect seen.listing.first_where(word => word.area.overlaps(extent(stroke[end - 2..end])))
        is none
    }
  }
}

test "a line that leaves a box by its left corner starts on the box" {
  var figure = Figure(Capture("words"))
  for _ in 0..6 { mark_text(edit figure, 0, "words", Mark { side: :above }) }
  for strokes in Image(draw(Page(book_with(figure, 32), 0))).strokes.chunks(2) {
    expect is_inside(extent(strokes[1][..1]), extent(strokes[0]))
  }
}

// Returns the words that the line from a figure's one marker to its note touches.
fn struck_words(figure: Figure) -> List<Text> {
  seen = Image(draw(Page(book_with(figure, 72), 0)))
  leader = seen.strokes[seen.strokes.size - 1]
  expect is_inside(extent(leader.last_items(1)), seen.notes[0].area)
  seen.listing
    .filter(word => segments(leader).any(part => part.overlaps(word.area)))
    .map(word => word.text)
}

test "a box's line goes around a last character" {
  (line, boxed) = each(("while chunks:", "chunks"), ("print(name)", "name"), ("85%", "85"))
  var figure = Figure(Capture(line))
  mark_text(edit figure, 0, boxed, Mark { note: "one" })
  expect struck_words(figure) == []
}

test "whatever part of a line is marked, the line to its note touches no character" (
  bits: Bits,
  note_words: Few,
) {
  capture = Capture("f({spell(bits)})\nend")
  mark = Mark { shape: each(Shape.all), side: each(Side.all), note: "note ".repeat(note_words) }
  for end in 1..=cells.split(capture.lines[0]).size {
    for start in 0..end {
      var figure = Figure(capture)
      _ = figure.add(Callout { target: Target.in_line(0, start, end), mark })
      expect struck_words(figure) == []
    }
  }
}

test "each line's number is level with it, to its left, and fainter" {
  seen =
    Image(draw(Page(book_with(Figure(Capture("alpha\n\ngamma")), 72, has_line_numbers: true), 0)))
  expect seen.listing.map(word => word.text) == ["1", "2", "3", "alpha", "gamma"]

  [one, two, three, alpha, gamma] = seen.listing else panic("there are five words")
  expect 2 * two.area.top == alpha.area.top + gamma.area.top
  for (number, word) in [(one, alpha), (three, gamma)] {
    expect number.area.top == word.area.top and number.area.right < word.area.left
    expect number.color == "#868079" and word.color == "#24211e"
  }
}

test "however crowded a figure is, its image has just the line numbers in its gutter" (
  line_lengths: Lengths,
  blank_lines: Few,
  wanted: Crowd,
  fold: Few,
  width: Narrow,
) {
  figure = crowded(line_lengths + List.filled<Few>(blank_lines, 0), wanted, fold)
  seen = Image(draw(Page(book_with(figure, width, has_line_numbers: true), 0)))
  expect seen.bounds.width() == width * column_pixels
  expect_all_inside(seen)
  expect_nothing_covered(seen)
  expect_numbers_to_match(seen, figure)

  lines = figure.capture.lines
  edge = column_pixels * if lines.size < 10 { 1 } else { 2 }
  expect seen.notes.all(note => note.area.left >= edge)
  expect seen.strokes.all(stroke => extent(stroke).left >= edge)

  numbers = seen.listing.filter(word => word.area.left < edge)
  shown = List.filled_by(lines.size, line => line).filter(line => not figure.folded[line])
  expect numbers.map(word => word.text) == shown.map(line => "{line + 1}")
  for at, number in numbers {
    expect number.area.right == edge - 1
    next = seen.listing.first_where(word => word.area.top == number.area.top and word != number)
    expect (next?.text else "") == lines[shown[at]].cut(' ').0
  }
}
