// What the author can do inside a figure.
part of app

// Returns the selected figure as it's shown.
pub fn App.figure(self) -> read Figure { @shared_figure().value }

fn App.shared_figure(self) -> read Frozen<Figure> { @shown else panic("the book has a figure") }

pub fn App.open_figure(edit self) { (@is_editing, @cursor, @rows_past_end) = (true, Cursor(), 0) }

// Drops the selection, or else stops placing a marker, or else goes back to the book.
pub fn App.back(edit self) {
  if @cursor.selection(@figure()) is not none { return @cursor.clear_selection() }
  if @placing is not none { return @set_placing(none) }
  @is_editing = false
}

// Returns the cursor's column and row on the page.
pub fn App.cursor_position(self, page: Page) -> (Int, Int) {
  (line, cell) = (@cursor.line, @cursor.cell(@figure()))
  is_blank = @figure().capture.lines[line].is_empty()
  target = if is_blank {
    Target { first: line, last: line }
  } else {
    Target.in_line(line, cell, cell + 1)
  }

  area = listing.areas_of(page.layout.sheet, target)[0]
  (area.left, area.top)
}

pub fn App.move(edit self, motion: Motion) {
  line = @cursor.line
  figure = copy @shared_figure()
  @cursor.move(figure.value, motion)
  @leave_suggestion()

  // Going down from the last line scrolls, to show the captions.
  @rows_past_end = if motion is :lines(count)
      and count > 0
      and @cursor.line == line
      and @page is some(page) {
    min(@rows_past_end + count, page.height() - @cursor_position(page.value).1)
  } else {
    0
  }
}

pub fn App.toggle_selection(edit self, is_on_lines: Bool) {
  figure = copy @shared_figure()
  @cursor.toggle_selection(figure.value, is_on_lines)
  @leave_suggestion()
}

fn App.change_figure(edit self, apply: fn(edit Figure)) {
  index = @selected
  @change(book => book.entries[index].figure.edit_value(apply))
}

fn App.mark_of(self, subject: Subject) -> Mark {
  match subject {
    :flag(index) => @figure().flags[index].mark
    :callout(index) => @figure().callouts[index].mark
  }
}

fn App.change_mark(edit self, subject: Subject, apply: fn(edit Mark)) {
  var mark = @mark_of(subject)
  apply(edit mark)
  @change_figure(figure => match subject {
    :flag(index) => figure.set_flag_mark(index, mark)
    :callout(index) => figure.set_mark(index, mark)
  })
}

// The callout isn't added until she has written its note, so Esc leaves nothing behind.
pub fn App.start_callout(edit self, shape: Shape) {
  target = @cursor.target(@figure()) else return @warn("There's no text here to mark.")
  @ask(:new_note(Callout { target, mark: Mark { shape } }))
}

fn App.add_callout(edit self, callout: Callout) {
  var index = 0
  @change_figure(figure => index = figure.add(callout))
  @cursor = Cursor.on_callout(@figure(), index)
}

// Returns the callout that a key acts on, or tells the author that there isn't one.
fn App.need_callout(edit self) -> Int? {
  index = @cursor.callout(@figure())
  if index is none { @warn("There's no callout here. Tab goes to the next one.") }
  index
}

// Returns the marker that she has picked up, or else the callout at the cursor.
fn App.need_subject(edit self) -> Subject? {
  if @placing is some(placing) { placing.subject } else { :callout(try @need_callout()) }
}

pub fn App.edit_note(edit self) { @ask(:note(@need_subject() else return)) }
pub fn App.edit_caption(edit self) { @ask(:caption(@need_subject() else return)) }

pub fn App.delete_callout(edit self) {
  index = @need_callout() else return
  target = @figure().callouts[index].target
  @change_figure(figure => figure.remove(index))
  @cursor = Cursor.at(target)
}

pub fn App.next_shape(edit self) {
  index = @need_callout() else return
  @change_mark(
    :callout(index),
    mark => mark.shape = Shape.all[(Int(mark.shape) + 1) % Shape.all.size],
  )
}

pub fn App.toggle_live(edit self) {
  index = @need_callout() else return
  if @figure().callouts[index].mark.is_live() {
    @change_mark(:callout(index), mark => mark.confirmed = none)
  } else {
    @change_figure(figure => figure.confirm(index))
  }
}

// Moves the note between above, beside and below its target.
pub fn App.lower_note(edit self, step: Int) {
  index = @need_callout() else return
  side = Side.all.get(Int(@figure().callouts[index].mark.side) + step) else return
  @change_mark(:callout(index), mark => (mark.side, mark.shift) = (side, 0))
}

// This starts from where the note really is, since something may have pushed it aside.
pub fn App.shift_note(edit self, columns: Int) {
  index = @need_callout() else return
  page = @page else panic("an open figure has been laid out")
  shift = i16(page.layout.markers[index].note_shift + columns)
  @change_mark(:callout(index), mark => mark.shift = shift)
}

// Goes to the next callout, or with a step of -1, to the one before.
pub fn App.step_callout(edit self, step: Int) {
  figure = @figure()
  if figure.callouts.is_empty() { return @say("This figure has no callouts yet.") }

  next = if @cursor.callout(figure) is some(current) {
    current + step
  } else {
    figure.callouts.count(callout => callout.target.first < @cursor.line) + min(step, 0)
  }

  @cursor = Cursor.on_callout(figure, next.floor_mod(figure.callouts.size))
  @rows_past_end = 0
}

// Folds the selected lines or the cursor's line, or opens the fold that the cursor is on.
pub fn App.toggle_fold(edit self) {
  selection = @cursor.selection(@figure())
  (first, last) = @figure().fold_around(@cursor.line)
  if selection is none and @figure().folded[first] {
    return @change_figure(figure => figure.unfold(first, last))
  }

  lines = selection else Target { first, last }
  @cursor.clear_selection()
  @change_figure(figure => figure.fold(lines.first, lines.last))
  if @figure().folded[lines.first..lines.last + 1].has(false) {
    @say("A line with a callout stays in view.")
  }
}
