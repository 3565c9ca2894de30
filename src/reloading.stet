// Loading newer captures, and placing the markers that couldn't follow their text.
part of app

pub type Subject = flag(Int) | callout(Int)

// A flag with no suggestion starts nowhere, so that one Enter too many can't put it on any old
// word.
pub type Destination = nowhere | suggestion(Int) | cursor

// A marker that the author has picked up.
pub data Placing { subject: Subject, destination: Destination = :nowhere }

pub fn App.ask_for_newer(edit self) {
  @dialog = :file(:newer_capture, Picker(@folder, @book.entries[@selected].source))
}

fn App.load_newer(edit self, source: Str, capture: Capture) {
  (index, is_same) = (@selected, capture == @figure().capture.value)
  figure = Frozen.of(update(@figure(), capture))
  @change(book => book.entries[index] = Entry { ..book.entries[index], source, figure })
  @cursor = Cursor()

  followed = "{figure.callouts.size.with_noun("callout", "callouts")} followed the text."
  if not figure.flags.is_empty() {
    return @report("{followed} {figure.flags.size} to place: press p.", is_warning: true)
  }

  @report(if is_same { "The text hasn't changed." } else { followed })
}

// Reads every figure's file again, as after a release.
pub fn App.reload_all(edit self) {
  var entries = @book.entries, changed = 0, problems = List<Text>()
  for at, edit entry in entries {
    capture = @folder.read_capture(entry.source) catch e {
      problems.push("figure {at + 1}: {e}")
      continue
    }

    if capture == entry.figure.capture.value { continue }
    entry.figure = Frozen.of(update(entry.figure.value, capture))
    changed += 1
  }

  @change(book => book.entries = entries)
  @cursor = Cursor()
  flags = entries.sum(entry => entry.figure.flags.size)
  summary = "{changed.with_noun("figure", "figures")} changed, with {flags} to place."
  if problems.first() is some(first) {
    return @report("{summary} {problems.size} not read, starting with {first}", is_warning: true)
  }

  @report(summary)
}

// Picks up the first flag, or goes on to the next.
pub fn App.next_flag(edit self) {
  @pick_up_flag(if @placing?.subject is some(:flag(current)) { current + 1 } else { 0 })
}

// Picks up the flag at this position, or the first if that's past the last.
fn App.pick_up_flag(edit self, index: Int) {
  count = @figure().flags.size
  if count == 0 { return @say("Nothing in this figure is left to place.") }

  @set_placing(Placing { subject: :flag(index % count) })
  @step_suggestion(1)
}

pub fn App.pick_up_callout(edit self) {
  @set_placing(Placing { subject: :callout(@need_callout() else return) })
}

fn App.set_placing(edit self, placing: Placing?) {
  @placing = placing
  @cursor.clear_selection()
  @lay_out()
}

fn App.suggestions(self) -> [Target] {
  if @placing?.subject is some(:flag(index)) { @figure().flags[index].suggestions } else { [] }
}

pub fn App.step_suggestion(edit self, step: Int) {
  placing = @placing else return
  if @suggestions().is_empty() { return }

  wanted = if placing.destination is :suggestion(current) { current + step } else { 0 }
  next = wanted.floor_mod(@suggestions().size)
  @placing = Placing { ..placing, destination: :suggestion(next) }
  (@cursor, @rows_past_end) = (Cursor.at(@suggestions()[next]), 0)
}

fn App.leave_suggestion(edit self) {
  if edit @placing is some(placing) { placing.destination = :cursor }
}

// Returns the selection, or where Enter would put the marker that she has picked up.
pub fn App.highlighted(self) -> Target? {
  placing = @placing else return @cursor.selection(@figure())
  match placing.destination {
    :nowhere => none
    :suggestion(index) => @suggestions()[index]
    :cursor => @cursor.target(@figure())
  }
}

pub fn App.put_down(edit self, makes_live: Bool = false) {
  target = @highlighted() else return @warn("Move to a word, or select some text, first.")
  placing = @placing.take() else return

  var placed = 0
  @change_figure(figure => {
    match placing.subject {
      // allow(slow-guard): it checks one line, once for each key
      :flag(index) => placed = figure.place_flag(index, target)
      :callout(index) => {
        mark = figure.callouts[index].mark
        figure.remove(index)
        placed = figure.add(Callout { target, mark })
      }
    }

    if makes_live or figure.callouts[placed].mark.is_live() { figure.confirm(placed) }
  })

  @cursor = Cursor.on_callout(@figure(), placed)
  if placing.subject is :flag(index) { @pick_up_flag(index) } else { @lay_out() }
}

pub fn App.drop_flag(edit self) {
  some(:flag(index)) = @placing?.subject else return
  @placing = none
  @change_figure(figure => figure.drop_flag(index))
  @pick_up_flag(index)
}
