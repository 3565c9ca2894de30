import ./capture { Capture }
import ./samples { find, mark_text }

fn rows(figure: Figure) -> List<Text> { set_text(figure, 32).pieces.map(piece => piece.rows[0]) }

expect cells.width(wrap_sign) == wrap_sign_width

test "a fold takes one row" {
  var figure = Figure(Capture("a\nb\nc\nd"))
  figure.fold(1, 2)
  expect rows(figure) == ["a", "⋯ 2 lines ⋯", "d"]
}

test "a long line wraps at a space, and not inside a target" {
  var figure = Figure(Capture("the quick brown fox jumps over the dog"))
  expect rows(figure) == ["the quick brown fox jumps ", "↪ over the dog"]
  mark_text(edit figure, 0, "jumps over")
  expect rows(figure) == ["the quick brown fox ", "↪ jumps over the dog"]
}

test "a target is found across a wrap, and after wide cells" {
  figure = Figure(Capture("日本 quick brown foxes jump over the dog"))
  expect areas_of(set_text(figure, 32), find(figure.capture.value, 0, "foxes jump")) == [
    Rect { left: 19, top: 0, right: 24, bottom: 0 },
    Rect { left: 4, top: 1, right: 7, bottom: 1 },
  ]
}

test "wrapping loses none of the text" (text: Text) {
  figure = Figure(Capture(text.repeat(8)))
  expect set_text(figure, 32).pieces.map(piece => own_text(piece).0).join("")
    == figure.capture.lines.join("")
}
