// Takes one marker through a reload, and says what became of it.
import ./capture { Capture, Target }
import ./figure { Callout, Figure, Mark }
import ./follow { Outcome }
import ./update { update }

pub const noted = Mark { note: "my note" }

// Whatever else happens, the marker has to keep what the author wrote.
pub fn reload(older: Capture, target: Target, newer: Capture, mark: Mark = noted) -> Outcome {
  var marked = Figure(older)
  _ = marked.add(Callout { target, mark })
  figure = update(marked, newer)
  expect figure.callouts.map(each => each.mark) + figure.flags.map(each => each.mark) == [mark]

  if figure.flags is [flag] { return :lost(flag.reason, flag.suggestions) }
  :found(figure.callouts[0].target)
}

// Writes where a marker went, or else why it was flagged and what's suggested.
pub fn describe(newer: Capture, outcome: Outcome) -> Text {
  match outcome {
    :found(place) => describe_place(newer, place)
    :lost(reason, places) =>
      "{reason.name} ({places.map(place => describe_place(newer, place)).join(", ")})"
  }
}

// Writes a place as its lines, or as its line and cell followed by its text. All count from 0.
fn describe_place(capture: Capture, place: Target) -> Text {
  if place.span is none { return "{place.first}-{place.last}" }
  "{place.first}:{place.start()} {capture.quote(place)[0]}"
}
