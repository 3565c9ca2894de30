// Lemmas for finding a phrase's tokens by counting.
part of phrase

proof fn counts_prefix(all: [Token], size: Int, is_counted: fn(Token) -> Bool) {
  require 0 <= size <= all.size, every at, token in all { is_counted(token) == (at < size) }
  claim all.count(is_counted) == size
}

// A Phrase counts its way to the tokens that `moves.has_same_ends` searches for.
pub proof fn counts_find_ends(line: [Str], all: [Token], span: Span) {
  require tokens.are_tokens_of(line, all)
  claim all.count(token => token.end <= span.start)
    == (all.find_where(word => span.start < word.end) else all.size)
  claim all.count(token => token.start < span.end)
    == (all.find_last_where(word => word.start < span.end) else -1) + 1

  first = all.find_where(word => span.start < word.end) else all.size
  last = all.find_last_where(word => word.start < span.end) else -1
  counts_prefix(all, first, token => token.end <= span.start)
  counts_prefix(all, last + 1, token => token.start < span.end)
}
