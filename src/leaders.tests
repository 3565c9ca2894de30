// Exports figures, and follows each line from its marker as a reader would.
import io
import system { FakeDisk }
import ./author { Author, editing }
import ./capture { Capture }
import ./cells
import ./crowds { Few, Narrow, Wanted, crowded }
import ./figure { Figure, Mark }
import ./geometry { Point, Rect }
import ./image { Image, extent, is_inside, segments }
import ./layout { Layout }
import ./leader { Leader }
import ./samples { book_with, mark_lines, mark_text }
import ./sheet { Piece }

with Fs, Disk, FileInfo, FileControl = FakeDisk.new()

// Each has the signs that send a line that way, when it comes from the left, right, top or bottom.
table Heading | across: Int | down: Int | turns: [Str; 4] {
  right       | 1           | 0         | ["─┼", "", "└", "┌"]
  left        | -1          | 0         | ["", "─┼", "┘", "┐"]
  downward    | 0           | 1         | ["┐", "┌", "│┼", ""]
  upward      | 0           | -1        | ["┘", "└", "", "│┼"]
}

// Follows a line in the text until it stops or forks. Returns the cell there, and the line's
// length.
fn line_end(grid: [List<Str>], leader: Leader) -> (Point, Int) {
  var cell = leader.start, length = 0
  corner = leader.corners().first_where(other => other != cell) else panic("a line has two ends")
  step = ((corner.column - cell.column).sign(), (corner.row - cell.row).sign())
  var heading =
    Heading.all.first_where(way => (way.across, way.down) == step) else panic("a line is straight")
  loop {
    cell = Point { column: cell.column + heading.across, row: cell.row + heading.down }
    sign = grid[cell.row].get(cell.column) else " "
    heading = Heading.all.first_where(way => way.turns[Int(heading)].contains(sign))
      else return (cell, length)
    length += 1
  }
}

// Says whether a cell is among the words of a note, and not in the blank space around them.
fn is_in_words(cell: Point, note: Piece) -> Bool {
  row = note.rows.get(cell.row - note.area.top) else return false
  row.size - row.trim_start().size <= cell.column - note.area.left < cells.width(row)
}

fn expect_clear_text(text: Str, layout: Layout) {
  grid = text.lines()
    .map(row => cells.split(row).flat_map(cell => List.filled(cells.cell_width(cell), cell)))
  for note in layout.sheet.pieces {
    :note(at) = note.role else continue
    marker = layout.markers[at]
    leader = marker.leader else panic("a note has a leader")
    (end, length) = line_end(grid, leader)
    expect is_in_words(end, note)

    // With no cell between them, the marker's own sign leads to the note, or touches its number.
    sign = grid[leader.start.row][leader.start.column]
    expect length > 0
      or sign is "┐" | "┘"
      or marker.form is :box | :bracket_over | :bracket_under
      or end.column - note.area.left < "({at + 1}) ".size
  }
}

fn expect_clear_image(seen: Image, layout: Layout) {
  var strokes = seen.strokes[..]
  for at, marker in layout.markers {
    count = if marker.form is :arrow_beside { 4 } else { 2 }
    parts = strokes[..count].flat_map(stroke => segments(stroke))
    touched = seen.notes.filter(note => parts.any(part => part.overlaps(note.area)))
    expect touched.map(note => note.number) == ["{at + 1}"]
    expect is_inside(extent(strokes[count - 1].last_items(1)), touched[0].area)
    strokes = strokes[count..]
  }
}

fn Author.expect_clear_lines(self) {
  page = @app.page else panic("there's no figure")
  expect_clear_text(io.read_text("book/exported/a.txt"), page.layout)
  expect_clear_image(Image(io.read_text("book/exported/a.svg")), page.layout)
}

const refusal = "ERROR connection to the database was refused after 3 attempts"

test "an arrow's line doesn't run into another arrow's note" {
  author = editing(refusal, "athe level of the message\r$aonly three are made\re")
  author.expect_clear_lines()
  expect not author.is_warned()
}

test "a bracket at the right edge is joined to its note" {
  author = editing("x".repeat(66) + "\ny\nz", "{each("Vj", "V")}[why it failed\re")
  author.expect_clear_lines()
  expect not author.is_warned()
}

test "a line shows through its note's indent, and reaches a short first row" {
  note = each("the level of the message, which is long and goes on and on", "an {"x".repeat(39)}")
  keys = each("wa{note}\rK", "$b{note}\rJ{"H".repeat(20)}", "$a{note}\rK{"H".repeat(5)}")
  editing(refusal, "{keys}e").expect_clear_lines()
}

test "two markers on one word don't share a line" {
  author = editing(refusal, "wwwwaone\rJ{each("a", "b", "[")}two\rJe")
  author.expect_clear_lines()
  expect not author.is_warned() and author.app.figure().callouts.size == 2
}

test "a figure with no room for its lines is exported, and named in a warning" {
  var figure = Figure(Capture("word"))
  for _ in 0..50 {
    mark_text(edit figure, 0, "word", Mark { shape: :arrow, note: "a longer note" })
  }

  var author = Author(book: book_with(figure, 32))
  screen = author.screen_after("e")
  expect screen.contains("Exported 1 figure") and author.is_warned()
  expect screen.contains("Too crowded for clear lines to the notes: figure 1.")
  expect io.read_text("book/exported/a.txt").count("(50)") == 2
}

test "a note doesn't touch the tip of another callout's arrow" {
  var figure = Figure(Capture("\n\na line of text"))
  mark_lines(edit figure, 0, 2, Mark { shape: :arrow, side: :above })
  mark_lines(edit figure, 0, 0, Mark { shape: :arrow, note: "note it" })
  mark_lines(edit figure, 1, 2, Mark { shape: :arrow })
  var author = Author(book: book_with(figure, 32))
  author.press("e")
  author.expect_clear_lines()
}

type Lengths = List<Few> where it.size <= 6
type Crowd = List<Wanted> where it.size <= 12

test "each line leads to its own note and no other, unless the export warns of crowding" (
  line_lengths: Lengths,
  wanted: Crowd,
  fold: Few,
  width: Narrow,
  has_line_numbers: Bool,
) {
  var author = Author(book: book_with(crowded(line_lengths, wanted, fold), width, has_line_numbers))
  author.press("e")
  if not author.is_warned() { author.expect_clear_lines() }
}

test "three callouts on different words of a line aren't a crowd" (
  length: Few,
  wanted: [Wanted; 3],
) {
  var words = List.filled_by(length + 3, at => "w{at}x;")
  var figure = Figure(Capture("top\n{words.join(" ")}\nend"))
  for each in wanted {
    mark = Mark {
      shape: each.shape,
      side: each.side,
      shift: each.shift,
      note: "note ".repeat(each.words),
    }

    mark_text(edit figure, 1, words.remove(each.start % words.size), mark)
  }

  var author = Author(book: book_with(figure, 72))
  author.press("e")
  author.expect_clear_lines()
  expect not author.is_warned()
}
