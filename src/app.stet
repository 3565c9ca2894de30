// The state of the interface, and what the author can do to her book as a whole.
part editing, reloading, reviewing

import ./book { Book, Entry }
import ./capture { Capture, Target }
import ./changes { Change }
import ./cursor { Cursor, Motion }
import ./figure { Callout, Figure, Mark, Shape, Side }
import ./folder { Folder, Warnings, book_file, export_folder }
import ./listing { Width, max_width, min_width }
import ./page { Page }
import ./picker { Picker }
import ./update { update }

pub type Question = title | width | new_note(Callout) | note(Subject) | caption(Subject)

pub table Purpose | title: Str {
  new_figure      | "Capture for a new figure"
  newer_capture   | "Newer capture for this figure"
}

pub type Dialog =
  | prompt(question: Question, answer: Text)
  | file(purpose: Purpose, picker: Picker)
  | help

pub data Message { text: Text, is_warning: Bool = false }

// What undo goes back to.
type Snapshot { book: Book, selected: Size, cursor: Cursor, is_editing: Bool }

// This is copied for every key, so whatever is large in it is shared.
pub type App {
  pub readonly folder: Folder,
  pub readonly book: Book,
  pub readonly selected: Size = 0,
  pub readonly is_editing: Bool = false,  // whether the selected figure is open
  pub readonly cursor: Cursor = Cursor(),
  pub readonly rows_past_end: Int = 0,  // how far she has scrolled beyond the capture's last line
  pub readonly placing: Placing? = none,
  pub readonly review: Review? = none,
  pub readonly page: Frozen<Page>? = none,  // the selected figure, laid out
  shown: Frozen<Figure>? = none,            // what `page` was made from
  pub readonly is_saved: Bool = true,
  pub readonly save_problem: Text? = none,
  pub dialog: Dialog? = none,
  pub message: Message? = none,
  past: List<Frozen<Snapshot>> = [],
  future: List<Frozen<Snapshot>> = [],
}

pub fn App.new(take folder: Folder, take book: Book) -> App {
  var app = App { folder, book }
  app.lay_out()
  app
}

fn App.lay_out(edit self) {
  (@page, @shown, @rows_past_end) = (none, none, 0)
  if @book.entries.is_empty() { return }

  // While she places a marker the folds are shown open, since its text may be in one.
  var book = copy @book
  if @placing is not none {
    book.entries[@selected].figure.edit_value(figure => figure.unfold(0, figure.folded.size - 1))
  }

  (@page, @shown) = (Frozen.of(Page(book, @selected)), book.entries[@selected].figure)
}

fn App.say(edit self, text: Str) { @message = Message { text } }
fn App.warn(edit self, text: Str) { @message = Message { text, is_warning: true } }

// Says how a reload or an export went, and how many callouts are unconfirmed.
fn App.report(edit self, summary: Str, is_warning: Bool = false) {
  var text: Text = summary
  count = changes.unconfirmed(@book).size
  if count > 0 { text.add("\n{count} unconfirmed in the book: press C.") }
  @message = Message { text, is_warning }
}

fn App.snapshot(self) -> Frozen<Snapshot> {
  Frozen.of(Snapshot { book: @book, selected: @selected, cursor: @cursor, is_editing: @is_editing })
}

// Every change to the book is made here, so that it's saved and can be undone.
fn App.change(edit self, apply: fn(edit Book)) {
  before = @snapshot()
  apply(edit @book)
  if @book == before.book { return }

  @past.push(before)
  @future.clear()
  @is_saved = false
  if @selected > 0 and @selected == @book.entries.size { @selected -= 1 }
  @lay_out()
}

fn App.restore(edit self, snapshot: Snapshot) {
  (@book, @selected, @is_saved) = (snapshot.book, snapshot.selected, false)
  (@cursor, @is_editing, @placing) = (snapshot.cursor, snapshot.is_editing, none)
  @cursor.clear_selection()
  @lay_out()
}

pub fn App.undo(edit self) {
  earlier = @past.pop() else return @say("There's nothing to undo.")
  @future.push(@snapshot())
  @restore(earlier.value)
}

pub fn App.redo(edit self) {
  later = @future.pop() else return @say("There's nothing to redo.")
  @past.push(@snapshot())
  @restore(later.value)
}

// After a failure the work goes on, and the next call tries again.
pub fn App.save(edit self) {
  if @is_saved { return }

  @folder.save(@book) catch e {
    @save_problem = "{e}"
    return
  }

  (@is_saved, @save_problem) = (true, none)
}

pub fn App.conflict_warning(self) -> Text? {
  if not @folder.has_conflict() { return none }
  "{book_file} has changed, so your work goes to {@folder.save_file()}."
}

pub fn App.export(edit self) {
  Warnings { held_back, crowded } = @folder.export(@book) catch e {
    return @warn("The export didn't finish: {e}")
  }

  count = @book.entries.size - held_back.size
  var summary = "Exported {count.with_noun("figure", "figures")} to {export_folder}/."
  if not held_back.is_empty() {
    summary.add(" Not updated, with flags still to place: {describe_figures(held_back)}.")
  }

  if not crowded.is_empty() {
    summary.add("\nToo crowded for clear lines to the notes: {describe_figures(crowded)}.")
  }

  strays = @folder.stray_exports(@book) catch e {
    return @report("{summary}\nCan't look for leftover files: {e}", is_warning: true)
  }

  if not strays.is_empty() { summary.add("\n{describe_strays(strays)}") }
  @report(
    summary,
    is_warning: not (held_back.is_empty() and crowded.is_empty() and strays.is_empty()),
  )
}

// A longer list could push the rest of a message off the screen.
const max_figures_named = 10

fn describe_figures(numbers: [Int]) -> Text {
  named = numbers.first_items(max_figures_named)
  rest: Text = if named.size < numbers.size { " and {numbers.size - named.size} more" } else { "" }
  "figure {named.map(number => "{number}").join(", ")}{rest}"
}

fn describe_strays(names: [Text]) -> Text {
  listed: Text = match names {
    [only] => only
    [first, second] => "{first} and {second}"
    [first, second, third] => "{first}, {second} and {third}"
    else => "{names[..3].join(", ")} and {names.size - 3} more"
  }

  "{names.size.with_noun("file belongs", "files belong")} to no figure: {listed}."
}

pub fn App.select(edit self, index: Int) {
  if not (0 <= index < @book.entries.size) { return }
  @selected = index
  @lay_out()
}

pub fn App.move_figure(edit self, step: Int) {
  (from, to) = (@selected, @selected + step)
  if not (0 <= to < @book.entries.size) { return }

  @change(book => book.entries.swap(from, to))
  @select(to)
}

pub fn App.delete_figure(edit self) {
  index = @selected
  @change(book => _ = book.entries.remove(index))
  @say("Figure {index + 1} is deleted. Press u to bring it back.")
}

pub fn App.toggle_line_numbers(edit self) {
  if @book.entries.is_empty() { return }

  index = @selected
  @change(book => book.toggle_line_numbers(index))
}

pub fn App.ask(edit self, question: Question) {
  answer: Text = match question {
    :title => @book.entries[@selected].title
    :width => "{@book.width}"
    :new_note(_) => ""
    :note(subject) => @mark_of(subject).note
    :caption(subject) => @mark_of(subject).caption
  }

  @dialog = :prompt(question, answer)
}

pub fn App.ask_for_figure(edit self) { @dialog = :file(:new_figure, Picker(@folder, "")) }

// Acts on what was typed or chosen in the dialog.
pub fn App.submit(edit self) {
  dialog = @dialog.take() else return
  match dialog {
    :prompt(question, answer) => @answer(question, answer.trim())
    :help => {}
    :file(purpose, picker) => {
      var next = picker
      source = next.choose(@folder) else {
        @dialog = :file(purpose, next)
        return
      }

      capture = @folder.read_capture(source) catch e { return @warn("Can't load it: {e}") }
      match purpose {
        :new_figure => @add_figure(source, capture)
        :newer_capture => @load_newer(source, capture)
      }
    }
  }
}

fn App.answer(edit self, question: Question, answer: Str) {
  index = @selected
  match question {
    :title => @change(book => book.entries[index].title = answer)
    :new_note(callout) =>
      @add_callout(Callout { ..callout, mark: Mark { ..callout.mark, note: answer } })
    :note(subject) => @change_mark(subject, mark => mark.note = answer)
    :caption(subject) => @change_mark(subject, mark => mark.caption = answer)
    :width => if answer.to_int() is some(number) and Width.of(number) is some(width) {
      @change(book => book.width = width)
    } else {
      @warn("The width has to be from {min_width} to {max_width} columns.")
      @dialog = :prompt(question, answer)
    }
  }
}

fn App.add_figure(edit self, source: Str, capture: Capture) {
  @change(book => book.add(source, capture))
  @select(@book.entries.size - 1)
  @open_figure()
}
