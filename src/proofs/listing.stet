// Lemmas for the claim that a listing has every line that isn't folded.
part of listing

proof fn fold_shows_no_lines(figure: Figure, start: Int, end: Int) {
  require 0 <= start <= end <= figure.folded.size, every line in start..end { figure.folded[line] }
  decreases end
  claim shown_lines(figure, end) == shown_lines(figure, start)

  if start < end { fold_shows_no_lines(figure, start, end - 1) }
}

proof fn joins_in_parts(left: [[u8]], right: [[u8]]) {
  claim (left + right).join("") == left.join("") + right.join("")
}
