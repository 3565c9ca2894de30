// Finds the *unconfirmed* callouts: the live ones whose text isn't what the author last confirmed.
import ./book { Book }
import ./tokens

// `figure` and `callout` are positions. `was` and `now` are the first lines that differ.
pub data Change { figure: Int, callout: Int, was: Text, now: Text }

pub fn unconfirmed(book: Book) -> List<Change> {
  var found = List<Change>()
  for figure, entry in book.entries {
    for callout, each in entry.figure.callouts {
      confirmed = each.mark.confirmed else continue
      (was, now) =
        first_difference(confirmed, entry.figure.capture.quote(each.target)) else continue
      found.push(Change { figure, callout, was, now })
    }
  }

  found
}

// If one text ends before the other, its side of the answer is empty.
fn first_difference(before: [Text], after: [Text]) -> (Text, Text)? {
  for at, was in before {
    now = after.get(at) else return (was, "")
    if was != now and words_of(was) != words_of(now) { return (was, now) }
  }

  ("", try after.get(before.size))
}

fn words_of(line: Str) -> List<Text> { tokens.split(line).map(token => token.text) }

expect first_difference(["a=1", "b"], ["a = 1", "b"]) is none
expect first_difference(["a", "1 2", "3"], ["a", "12", "4"]) == ("1 2", "12")
expect first_difference(["f", "end"], ["f", "end", "end"]) == ("", "end")
expect first_difference(["f", "end", "end"], ["f", "end"]) == ("end", "")
