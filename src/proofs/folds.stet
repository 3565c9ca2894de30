// A lemma for a reload that changes nothing, and so keeps the folds as they are.
part of folds

pub proof fn same_capture_keeps_folds(older: Figure) {
  claim every line, is_folded in older.folded {
    must_be_folded(older, older.capture.value, line) != some(not is_folded)
  }
}
