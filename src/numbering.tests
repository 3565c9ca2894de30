// An author turns line numbers on and off, at the keyboard.
import system { FakeDisk }
import ./author { Author, editing, escape, reopening, write }

with Fs, Disk, FileInfo, FileControl = FakeDisk.new()

fn Author.exported_rows(edit self) -> List<Text> { @exports()[0].lines().map(row => copy row) }

test "# numbers the open figure or the chosen one, and its heading keeps its indent" {
  var author = editing("alpha\n\ngamma\n", each("#", "{escape}#"))
  expect author.exported_rows() == ["1  alpha", "2", "3  gamma", "", "  Figure 1. a"]
}

test "# does nothing in an empty book, and is just a sign in a note" {
  var empty = Author()
  expect empty.screen_after("#").contains("no figures yet")

  author = editing("alpha", "b#1\r")
  expect author.app.figure().callouts[0].mark.note == "#1"
  expect not author.app.book.entries[0].has_line_numbers
}

test "a box at the start of a line leaves out its number" {
  var author = editing("alpha beta\ngamma", "#0b\r")
  rows = author.exported_rows()
  expect rows[..2] == ["  ┌─────┐", "1 │alpha│beta"] and rows[2].starts_with("  └─────")
  expect rows[3..] == ["2  gamma", "", "  Figure 1. a", "  (1) alpha"]
}

test "on the screen the numbers are faint, and neither the cursor nor a selection reaches them" {
  var author = editing("alpha\ngamma", "#Vj0hhh")
  frame = author.frame()
  expect frame.text().lines()[2].starts_with("2  gamma") and frame.cursor == (3, 2)

  runs = frame.runs()[1..3].flat_map(row => row)
  expect runs.filter(run => run.style.dim).map(run => run.text) == ["1", "┊", "2", "┊"]
  expect runs.filter(run => run.style.reverse).map(run => run.text) == ["alpha", "gamma"]
}

test "a live note's ~ stays out of the gutter" {
  var author = editing("alpha", "#anote\r~JHHHH")
  expect author.screen_after("").lines()[3].starts_with(" ~(1) note")
}

test "a live marker's value never takes in its line's number" {
  var author = editing("took 5 s", "V[\{value}\r~#")
  write("a.txt", "start\ntook 6 s")
  author.press("r\r")
  rows = author.exported_rows()
  expect rows[0] == "1  start" and rows[1].starts_with("2  took 6 s")
  expect rows[1].ends_with("(1) took 6 s") and rows.last() == "  (1) took 6 s"

  screen = author.screen_after("C")
  expect screen.count("→") == 1 and screen.contains("“took 5 s” → “took 6 s”")
}

test "the gutter widens when a reload brings a tenth line" {
  nine = "a\nb\nc\nd\ne\nf\ng\nh\ni\n"
  var author = editing(nine, "#{escape}")
  expect author.exported_rows()[0] == "1  a"
  write("a.txt", nine + "j\n")
  author.press("R")
  rows = author.exported_rows()
  expect rows[0] == " 1  a" and rows[9..11] == ["10  j", ""]
}

test "# changes nothing that's marked, folded, flagged or confirmed, even while placing" {
  var author = editing("tool 1.4\ntook 5\ndull", "wbversion\rj$btime\r~jf")
  write("a.txt", "tool 1.5\ntook 6\ndull")
  screen = author.screen_after("r\r")
  expect screen.contains("1 to place") and screen.contains("1 unconfirmed")

  author.press(each("", "Vj", "p", "jm0", escape))
  before = copy author.app
  expect author.screen_after("#").contains("3  dull") == (before.placing is not none)
  expect author.app.book.entries[0].has_line_numbers
  expect author.app.book.entries[0].figure == before.book.entries[0].figure
  expect author.app.placing == before.placing and author.app.highlighted() == before.highlighted()
}

test "an older book has no numbers until they're turned on, which is saved and can be undone" {
  write("callouts.json", older_book)
  var author = reopening()
  expect author.exports(["a", "b"]) == older_exports
  author.press("j#")
  author.app.save()

  author = reopening()
  numbered = author.exports(["a", "b"])
  expect numbered[..2] == older_exports[..2] and numbered[2].contains("\n1│ beta ├")
  author.press("j#")
  expect author.exports(["a", "b"]) == older_exports
  author.press("u")
  expect author.exports(["a", "b"]) == numbered
}

// These were written by the last version that had no line numbers.
const older_book = `{"width":72,"figures":[{"name":"a","title":"a","source":"a.txt",`
  + `"lines":["alpha"],"folds":[],"callouts":[],"flags":[]},`
  + `{"name":"b","title":"b","source":"b.txt","lines":["beta","dull"],`
  + `"folds":[{"first":1,"last":1}],"callouts":[{"target":{"first":0,"last":0},`
  + `"mark":{"shape":"box","note":"","caption":"","side":"right","shift":0}}],"flags":[]}]}`

const older_exports: List<Text> = [
  """
      alpha

      Figure 1. a

    """,
  """
    <svg xmlns='http://www.w3.org/2000/svg' width='648' height='84' viewBox='0 0 648 84'
      font-family='DejaVu Sans Mono, Menlo, Courier New, monospace' font-size='15' fill='#24211e'>
    <rect width='648' height='84' fill='#fff'/>
    <rect width='648' height='42' rx='6' fill='#f7f5f1'/>
    <g fill='none' stroke='#b3401f' stroke-width='1.25' stroke-linejoin='round' stroke-linecap='round'>
    </g>
    <text x='18' y='26' textLength='45'>alpha</text>
    <g font-weight='bold'><text x='18' y='68' textLength='54'>Figure</text><text x='81' y='68' textLength='18'>1.</text><text x='108' y='68' textLength='9'>a</text></g>
    </svg>

    """,
  """
    ┌──────┐
    │ beta ├───────(1)
    └──────┘
      ⋯ 1 line ⋯

      Figure 2. b
      (1) beta

    """,
  """
    <svg xmlns='http://www.w3.org/2000/svg' width='648' height='155' viewBox='0 0 648 155'
      font-family='DejaVu Sans Mono, Menlo, Courier New, monospace' font-size='15' fill='#24211e'>
    <rect width='648' height='155' fill='#fff'/>
    <rect width='648' height='88' rx='6' fill='#f7f5f1'/>
    <g fill='none' stroke='#b3401f' stroke-width='1.25' stroke-linejoin='round' stroke-linecap='round'>
    <polyline points='7,16 65,16 65,50 7,50 7,16'/>
    <polyline points='65,33 121,33 139,33'/>
    </g>
    <text x='18' y='38' textLength='36'>beta</text>
    <g fill='#868079'><text x='18' y='72' textLength='9'>⋯</text><text x='36' y='72' textLength='9'>1</text><text x='54' y='72' textLength='36'>line</text><text x='99' y='72' textLength='9'>⋯</text></g>
    <rect x='138' y='23' width='20' height='20' rx='10' fill='#b3401f'/>
    <text x='148' y='38' text-anchor='middle' font-size='13' font-weight='bold' fill='#fff'>1</text>

    <g font-weight='bold'><text x='18' y='114' textLength='54'>Figure</text><text x='81' y='114' textLength='18'>2.</text><text x='108' y='114' textLength='9'>b</text></g>
    <rect x='21' y='124' width='20' height='20' rx='10' fill='#b3401f'/>
    <text x='31' y='139' text-anchor='middle' font-size='13' font-weight='bold' fill='#fff'>1</text>
    <text x='54' y='139' textLength='36'>beta</text>
    </svg>

    """,
]
