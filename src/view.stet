// What the screen shows, and what each key does.
import extra/term_ui as ui
import extra/tui { Key, Style }
import ./app { App, Question }
import ./figure { Flag }
import ./folder { Folder }
import ./follow { Reason }
import ./page_view
import ./picker { Picker }
import ./review_view

const page_lines = 15
const note_step = 2
const quote_columns = 30

const faint = Style { dim: true }
const alarming = Style { color: :red, bold: true }

const key_help = """
  IN A FIGURE                            IN THE BOOK
  hjkl, arrows  move the cursor          Enter  open the figure
  w W           next, previous word      n      new figure from a capture
  0 $ g G       line's ends, top, end    t      change its title
  v V           select text, or lines    J K    move it down, or up
  b a [         box, arrow, bracket      d      delete it
  f             fold lines, or unfold    R      reload every figure's file
  Tab           next callout
  Esc           back to the book         IN BOTH
                                         r      load a newer capture
  ON A CALLOUT                           p      place the flagged markers
  n c           write its note, caption  e      export the figures
  K J           note above/beside/below  =      set the book's width
  H L           note left, or right      #      line numbers on, or off
  s             change its shape         u U    undo, redo
  m d           move it, or delete it    C      list unconfirmed callouts
  ~             make it live/ordinary    y Y    there, confirm one, or all
                                         q      quit (it saves as you work)
  PLACING A FLAGGED MARKER
  Tab           next suggestion          Enter  put it on what's lit
  p             skip to the next flag    d      delete the marker
  n c           write its note, caption  ~      put it there, make it live
  """

pub fn show(edit app: App) {
  // A message lasts until the next key, unless that only redraws the screen.
  ui.intercept_keys(event => {
    if event is not :key(:char('l'), :ctrl) { app.message = none }
    false
  })

  if app.is_editing { figure_screen(edit app) } else { book_screen(edit app) }
  if typed('u') { app.undo() }
  if typed('U') { app.redo() }
  if typed('=') { app.ask(:width) }
  if typed('#') { app.toggle_line_numbers() }
  if typed('e') { app.export() }
  if typed('C') { app.open_review() }
  if typed('?') { app.dialog = :help }
  if typed('q') { ui.quit() }
  dialog(edit app)
  review_view.show(edit app)
}

fn typed(letter: Char, or_key: Key? = none) -> Bool {
  ui.is_pressed(:char(letter)) or (or_key is some(key) and ui.is_pressed(key))
}

fn title_bar(app: App, title: Str) {
  style = Style { reverse: true }
  ui.row(gap: 2, padding: (1, 0), style: style, () => {
    ui.label(title, style: Style { ..style, bold: true }, width: :fill)
    ui.label("{app.book.width} columns", style: style)
  })
}

fn status_bar(app: App, hints: Str) {
  if app.conflict_warning() is some(warning) { ui.text(warning, style: alarming) }
  if app.save_problem is some(problem) { ui.text("Not saved: {problem}", style: alarming) }
  if app.message is some(message) {
    ui.text(
      message.text,
      style: if message.is_warning { alarming } else { Style { color: :green } },
    )
  } else {
    ui.label(hints, style: faint)
  }
}

fn book_screen(edit app: App) {
  title_bar(app, "Callouts: {app.book.entries.size.with_noun("figure", "figures")}")
  if app.book.entries.is_empty() {
    ui.column(
      height: :fill,
      padding: (2, 1),
      () => ui.text("This book has no figures yet. Press n to load a capture."),
    )
    status_bar(app, "n new figure  ? keys  q quit")
  } else {
    figure_list(edit app)
    ui.separator()
    ui.canvas((edit frame) => page_view.draw(edit frame, app))
    status_bar(app, "Enter open  n new  t title  R reload all  e export  ? keys  q quit")
    if ui.is_pressed(:enter) { app.open_figure() }
    if typed('j') { app.select(app.selected + 1) }
    if typed('k') { app.select(app.selected - 1) }
    if typed('J') { app.move_figure(1) }
    if typed('K') { app.move_figure(-1) }
    if typed('r') { app.ask_for_newer() }
    if typed('R') { app.reload_all() }
    if typed('p') {
      app.open_figure()
      app.next_flag()
    }

    if typed('t') { app.ask(:title) }
    if typed('d') { app.delete_figure() }
  }

  if typed('n') { app.ask_for_figure() }
}

fn figure_list(edit app: App) {
  chosen = ui.list("figures", app.book.entries.size, app.selected, height: :percent(30), index => {
    entry = app.book.entries[index]
    ui.row(gap: 2, padding: (1, 0), () => {
      ui.label("{index + 1}. {entry.title}", width: :fill)
      if not entry.figure.flags.is_empty() {
        ui.label("⚑ {entry.figure.flags.size} to place", style: alarming)
      }

      ui.label(entry.source, style: faint, width: :at_most(28))
      ui.label(
        entry.figure.callouts.size.with_noun("callout", "callouts"),
        align: :right,
        width: :fixed(12),
      )
    })
  })

  if chosen != app.selected { app.select(chosen) }
}

fn figure_screen(edit app: App) {
  title_bar(app, "Figure {app.selected + 1}. {app.book.entries[app.selected].title}")
  ui.canvas((edit frame) => page_view.draw(edit frame, app))
  flag_banner(app)
  status_bar(app, figure_hints(app))
  cursor_keys(edit app)
  if app.placing is none { callout_keys(edit app) } else { placing_keys(edit app) }
}

table describe(reason: Reason) -> Str {
  :vanished     => "has vanished"
  :changed      => "has changed"
  :ambiguous    => "is now ambiguous"
  :line_changed => "is on a line that has changed"
  :quoted       => "is quoted in its note"
}

fn describe_flag(app: App, flag: Flag) -> Str {
  is_elsewhere = flag.reason is :vanished
    and flag.suggestions.any(place => app.figure().capture.quote(place) == flag.quote)
  if is_elsewhere { "is no longer where it was" } else { describe(flag.reason) }
}

fn flag_banner(app: App) {
  flags = app.figure().flags
  placing = app.placing else {
    if not flags.is_empty() {
      ui.label(
        "⚑ {flags.size} to place before this figure can be exported: press p",
        style: alarming,
      )
    }

    return
  }

  match placing.subject {
    :callout(index) => ui.label("Moving callout {index + 1}", style: Style { bold: true })
    :flag(index) => {
      flag = flags[index]
      quote = tui.truncate(flag.quote.join(" / "), quote_columns)
      offer: Text = if placing.destination is :suggestion(at) {
        " Suggestion {at + 1} of {flag.suggestions.size}."
      } else {
        ""
      }

      ui.text(
        "⚑ {index + 1} of {flags.size}: “{quote}” {describe_flag(app, flag)}.{offer}",
        style: alarming,
      )
      ui.label("  {describe_mark(app, flag)}")
    }
  }
}

// A live flag's note reads as it would on the text that's lit.
fn describe_mark(app: App, flag: Flag) -> Text {
  if not flag.mark.is_live() { return "{flag.mark.shape.name}: {flag.mark.summary()}" }

  quote = app.highlighted().map(place => app.figure().capture.quote(place)) else flag.quote
  "live {flag.mark.shape.name}: {flag.mark.filled_in(quote).summary()}"
}

fn placing_keys(edit app: App) {
  if ui.is_pressed(:enter) { app.put_down() }
  if typed('~') { app.put_down(makes_live: true) }
  if typed('n') { app.edit_note() }
  if typed('c') { app.edit_caption() }
  if ui.is_pressed(:tab) { app.step_suggestion(1) }
  if ui.is_pressed(:tab, mods: :shift) { app.step_suggestion(-1) }
  if typed('p') { app.next_flag() }
  if typed('d', :delete) { app.drop_flag() }
}

fn figure_hints(app: App) -> Str {
  if app.placing?.subject is some(:flag(_)) {
    "Enter place  ~ live  Tab next  v select  n note  p skip  d delete  Esc later"
  } else if app.placing is not none {
    "Enter place  v select  V select lines  Esc cancel"
  } else if app.cursor.selection(app.figure()) is not none {
    "b box  a arrow  [ bracket  f fold  w next word  Esc cancel"
  } else if app.cursor.callout(app.figure()) is not none {
    "n note  c caption  HJKL move note  s shape  ~ live  d delete  Tab next  ? keys"
  } else {
    "v select  b box  a arrow  [ bracket  f fold  r reload  Esc book  ? keys"
  }
}

fn callout_keys(edit app: App) {
  if typed('b') { app.start_callout(:box) }
  if typed('a') { app.start_callout(:arrow) }
  if typed('[') { app.start_callout(:bracket) }
  if typed('n', :enter) { app.edit_note() }
  if typed('c') { app.edit_caption() }
  if typed('s') { app.next_shape() }
  if typed('~') { app.toggle_live() }
  if typed('d', :delete) { app.delete_callout() }
  if typed('H') { app.shift_note(-note_step) }
  if typed('L') { app.shift_note(note_step) }
  if typed('K') { app.lower_note(-1) }
  if typed('J') { app.lower_note(1) }
  if ui.is_pressed(:tab) { app.step_callout(1) }
  if ui.is_pressed(:tab, mods: :shift) { app.step_callout(-1) }
  if typed('m') { app.pick_up_callout() }
  if typed('f') { app.toggle_fold() }
  if typed('r') { app.ask_for_newer() }
  if typed('p') { app.next_flag() }
}

fn cursor_keys(edit app: App) {
  if typed('h', :left) { app.move(:cells(-1)) }
  if typed('l', :right) { app.move(:cells(1)) }
  if typed('k', :up) { app.move(:lines(-1)) }
  if typed('j', :down) { app.move(:lines(1)) }
  if ui.is_pressed(:page_up) { app.move(:lines(-page_lines)) }
  if ui.is_pressed(:page_down) { app.move(:lines(page_lines)) }
  if typed('w') { app.move(:next_word) }
  if typed('W') { app.move(:previous_word) }
  if typed('0', :home) { app.move(:line_start) }
  if typed('$', :end) { app.move(:line_end) }
  if typed('g') { app.move(:top) }
  if typed('G') { app.move(:bottom) }
  if typed('v') { app.toggle_selection(is_on_lines: false) }
  if typed('V') { app.toggle_selection(is_on_lines: true) }
  if ui.is_pressed(:escape) { app.back() }
}

fn dialog(edit app: App) {
  edit open = app.dialog else return
  var is_submitted = false, is_canceled = false
  match edit open {
    :prompt(question, answer) => ui.dialog("prompt", title_of(question), () => {
      is_submitted = ui.text_input("answer", edit answer, max_rows: 5)
      is_canceled = ui.is_pressed(:escape)
    })
    :help => ui.dialog("help", "Keys (Esc closes)", width: :fixed(80), height: :fixed(24), () => {
      ui.scroll("keys", () => for line in key_help.lines() { ui.label(line) })
      is_canceled = typed('?', :escape) or typed('q')
    })
    :file(purpose, picker) => ui.dialog("file", purpose.title, () => {
      is_submitted = file_chooser(edit picker, app.folder)
      is_canceled = ui.is_pressed(:escape)
    })
  }

  if is_submitted { app.submit() }
  if is_canceled { app.dialog = none }
}

table title_of(question: Question) -> Str {
  :title                   => "The figure's title"
  :width                   => "The book's width, in columns"
  :new_note(_) or :note(_) => "Note (leave it empty for just a number)"
  :caption(_)              => "Caption (leave it empty to repeat the note)"
}

// Returns true at Enter.
fn file_chooser(edit picker: Picker, folder: Folder) -> Bool {
  is_submitted = ui.text_input("path", edit picker.typed, placeholder: "Type a name, or choose one")
  if ui.has_changed("path", picker.typed) { picker.refresh(folder) }

  if picker.choices.is_empty() {
    ui.column(height: :fixed(10), () => ui.text(picker.problem, style: faint))
  } else {
    picker.selected = ui.list(
      "files",
      picker.choices.size,
      picker.selected,
      takes_focus: false,
      height: :fixed(10),
      at => ui.label(picker.choices[at]),
    )
  }

  ui.label("Enter open  Ctrl-U top folder  Esc cancel", style: faint)
  is_submitted
}
