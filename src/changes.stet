// Finds the *unconfirmed* callouts: the live ones whose text isn't what the author last confirmed.
import ./book { Book }
import ./tokens

// `figure` and `callout` are positions. `was` and `now` are the first lines that differ.
pub data Change { figure: Int, callout: Int, was: Text, now: Text }

spec fn is_unconfirmed(book: Book, figure: Int, callout: Int) -> Bool {
  entry = book.entries.get(figure) else return false
  each = entry.figure.callouts.get(callout) else return false
  each.mark.confirmed is some(text)
    and not reads_same(text, entry.figure.capture.quote(each.target))
}

spec fn reads_same(before: [Text], after: [Text]) -> Bool {
  before.size == after.size and every at, line in before {
    tokens.split(line).map(token => token.text) == tokens.split(after[at]).map(token => token.text)
  }
}

spec fn is_listed(all: [Change], figure: Int, callout: Int) -> Bool {
  any change in all { change.figure == figure and change.callout == callout }
}

pub fn unconfirmed(book: Book) -> List<Change> {
  claim every change in result { is_unconfirmed(book, change.figure, change.callout) }
  claim every figure, entry in book.entries {
    every callout in 0..entry.figure.callouts.size {
      if is_unconfirmed(book, figure, callout) { is_listed(result, figure, callout) }
    }
  }

  var found = List<Change>()
  for figure, entry in book.entries {
    for callout, each in entry.figure.callouts {
      confirmed = each.mark.confirmed else continue
      (was, now) =
        first_difference(confirmed, entry.figure.capture.quote(each.target)) else continue
      found.push(Change { figure, callout, was, now })
    }
  }

  found
}

// If one text ends before the other, its side of the answer is empty.
fn first_difference(before: [Text], after: [Text]) -> (Text, Text)? {
  claim (result is none) == reads_same(before, after)

  for at, was in before {
    now = after.get(at) else return (was, "")
    if was != now and words_of(was) != words_of(now) { return (was, now) }
  }

  ("", try after.get(before.size))
}

fn words_of(line: Str) -> List<Text> { tokens.split(line).map(token => token.text) }

expect first_difference(["a=1", "b"], ["a = 1", "b"]) is none
expect first_difference(["a", "1 2", "3"], ["a", "12", "4"]) == ("1 2", "12")
expect first_difference(["f", "end"], ["f", "end", "end"]) == ("", "end")
expect first_difference(["f", "end", "end"], ["f", "end"]) == ("end", "")
