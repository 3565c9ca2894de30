// Lemmas for the claim that wrapping loses nothing but spaces.
part of cells

proof fn words_have_all_ink(text: [u8]) {
  decreases text.size
  claim all_ink(text.word_list()) == ink(text)

  start = text.word_start(0)
  prove ink(text[..start]) == []
  if start < text.size {
    end = text.word_end(start + 1)
    words_have_all_ink(text[end..])
  }
}

proof fn joining_keeps_ink(parts: [[u8]]) { claim ink(parts.join("")) == all_ink(parts) }
