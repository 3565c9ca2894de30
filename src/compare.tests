import ./samples { lines }

fn became(before: Str, line: Int, after: Str) -> Counterpart {
  Comparison(lines(before), lines(after)).counterpart(line)
}

test "a line is followed when it moves or is indented" {
  expect became("a/b/c", 0, "new/b/c/   a") == :one(3)
  expect became("a/b/c", 1, "a/c") == :gone
}

test "repeated lines are told apart by what's around them" {
  expect became("a/ok/b/ok/c/ok", 3, "z/ok/a/ok/b/ok/c/ok") == :one(5)
  expect became("a/error/b", 1, "a/error/b/error") == :one(1)
  expect became("1s a/ok/2s b/ok/3s c", 3, "4s z/ok/5s a/ok/6s b/ok/7s c") == :one(5)
}

test "a line that was doubled, or merged with its twin, is ambiguous" {
  expect became("a/retry/b", 1, "a/retry/retry/b") == :several([1, 2])
  expect became("a/b/c", 1, "a/b/c/a/b/c") == :several([1, 4])
  expect became("a/retry/retry/b", 1, "a/retry/b") == :several([1])
}

test "a line doesn't take over its twin's counterpart" {
  expect became("a/ok/b/ok", 1, "a/failed/b/ok") == :gone
  expect became("a/count 3/b/count 3", 1, "a/count 4/b/count 3") == :one(1)
  expect became("count 3/count 3", 0, "count 4") == :several([0])
}

test "an edited line is followed only among its old neighbors" {
  expect became("a/built x 1.0/built y 1.0", 2, "a/built y 2.0/built x 2.0") == :one(1)
  expect became("a/test x failed/b/c/d", 1, "a/b/c/test y failed/d") == :gone
}

table Sample | text: Str {
  blank      | ""
  ok         | "ok"
  start      | "start"
  quick      | "took 1s"
  slow       | "took 9s"
  again      | "took 9s again"
}

test "two lines with the same text never get the same counterpart" (
  before: List<Sample>,
  after: List<Sample>,
) {
  older = Capture(before.map(line => line.text).join("\n"))
  comparison = Comparison(older, Capture(after.map(line => line.text).join("\n")))
  var taken = Set<(Text, Int)>()
  for line, text in older.lines {
    if comparison.counterpart(line) is :one(now) {
      expect not taken.has((text, now))
      taken.add((text, now))
    }
  }
}
