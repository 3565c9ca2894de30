// Shows the list of unconfirmed callouts, and handles its keys.
import extra/term_ui as ui
import extra/tui { Style }
import ./app { App, Review }
import ./book { Book }
import ./cells
import ./changes { Change }

// With three texts this wide, an item still fits on a standard screen.
const text_columns = 200
const context_cells = 60

pub fn show(edit app: App) {
  review = app.review else return
  title = "Unconfirmed callouts: {review.changes.value.size}"
  ui.dialog("review", title, width: :fill, height: :fill, () => {
    if review.changes.value.is_empty() {
      ui.label("There's nothing to confirm. Esc closes.")
    } else {
      change_list(edit app, review)
    }

    if ui.is_pressed(:escape) { app.close_review() }
  })
}

fn change_list(edit app: App, review: Review) {
  all = review.changes.value
  chosen = ui.list("changes", all.size, review.chosen, at => ui.text(describe(app.book, all[at])))
  ui.label("j k choose  Enter open  y confirm  Y confirm all  Esc close", style: Style {
    dim: true,
  })

  if chosen != review.chosen { app.choose_change(chosen) }
  if ui.is_pressed(:char('j')) { app.choose_change(chosen + 1) }
  if ui.is_pressed(:char('k')) { app.choose_change(chosen - 1) }
  if ui.is_pressed(:enter) { app.go_to_change(all[chosen]) }
  if ui.is_pressed(:char('y')) { app.confirm([all[chosen]]) }
  if ui.is_pressed(:char('Y')) { app.confirm(all) }
}

fn describe(book: Book, change: Change) -> Text {
  figure = book.entries[change.figure].figure
  mark = figure.shown_mark(figure.callouts[change.callout])
  note = tui.truncate(mark.summary(), text_columns)
  (was, now) = (excerpt(change.was, change.now), excerpt(change.now, change.was))
  "Figure {change.figure + 1} ({change.callout + 1})  “{was}” → “{now}”  {note}"
}

// Shortens a long text, and keeps the place where it first differs from the other.
fn excerpt(text: Str, other: Str) -> Text {
  if cells.width(text) <= text_columns { return text }

  (own, others) = (cells.split(text), cells.split(other))
  var same = 0
  while same < own.size and others.get(same) == own[same] { same += 1 }
  rest: Text = if same > context_cells { "…" + own[same - context_cells..].join("") } else { text }
  tui.truncate(rest, text_columns)
}
