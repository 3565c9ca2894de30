// Finds room for each note, as near as it can to where the author put it, and joins the note to
// its marker with a leader.
import ./cells
import ./figure { Callout, Mark, Side }
import ./geometry { Point, Rect }
import ./leader { Leader }
import ./markers { Marker, open_row }
import ./obstacles { Obstacles, padded }
import ./sheet { Content, Piece, Sheet }

// A note is wrapped at one of these widths, or at a tight one if it fits nowhere else.
const note_widths = [44, 34, 28, 22, 16]
const tight_widths = [14, 12]

// A note beside the text may be shifted this many rows, before it goes below its target instead.
const max_drift = 3

// What counts against a spot, measured in columns away from where the note was wanted.
const cost_of_extra_row = 10
const cost_of_drifting_a_row = 8
const cost_of_crossing_a_line = 30
const cost_of_passing_a_note = 10_000

type Spot {
  side: Side,
  rows: List<Text>,
  area: Rect,
  leader: Leader,
  shift: Int,             // the mark's shift that would ask for exactly this spot
  hidden_lines: Int = 0,  // how many lines the note would lie across
  cost: Int,
}

// Each callout has one note, with its number and all of its words, and there are no others.
pub spec fn shows_notes(notes: [Content], callouts: [Callout]) -> Bool {
  are_notes_of(notes, callouts) and every at in 0..callouts.size { count_for(notes, at) == 1 }
}

spec fn count_for(notes: [Content], callout: Int) -> Int {
  notes.count(note => note.role is :note(own) and own == callout)
}

spec fn are_notes_of(notes: [Content], callouts: [Callout]) -> Bool {
  every note in notes {
    note.role is :note(at)
      and 0 <= at < callouts.size
      and reads_as(note.rows, at, callouts[at].mark.note)
  }
}

spec fn reads_as(rows: [Text], callout: Int, words: Str) -> Bool {
  cells.is_labeled(rows, "({callout + 1})", words)
}

spec fn adds_note(before: Sheet, after: Sheet, callout: Int, words: Str) -> Bool {
  note = after.notes().last() else return false
  after.listing() == before.listing()
    and after.notes() == before.notes() + [note]
    and note.role is :note(own)
    and own == callout
    and reads_as(note.rows, callout, words)
    and every other: Int {
      count_for(after.notes(), other) == count_for(before.notes(), other) + Int(other == callout)
    }
}

// A callout that's given *priority* doesn't try for a note at the side, and so goes before those
// that do.
pub fn place(edit sheet: Sheet, edit markers: [Marker], callouts: [Callout], with_priority: [Int]) {
  proved require sheet.notes() == []
  claim sheet.listing() == (old sheet).listing(), shows_notes(sheet.notes(), callouts)

  // These open rows, so they go first. A note at the side could be left across such a gap.
  is_in_gap = List.filled_by(
    callouts.size,
    at => callouts[at].mark.side is not :right or with_priority.has(at),
  )
  for at, callout in callouts {
    invariant every other in 0..callouts.size {
      count_for(sheet.notes(), other) == Int(other < at and is_in_gap[other])
    }

    if is_in_gap[at] {
      place_in_gap(edit sheet, edit markers, at, callout.mark, passes_notes: with_priority.has(at))
    }
  }

  for at, callout in callouts {
    invariant are_notes_of(sheet.notes(), callouts)
    invariant every other in 0..callouts.size {
      count_for(sheet.notes(), other) == Int(other < at or is_in_gap[other])
    }

    if is_in_gap[at] { continue }
    if spot_beside(sheet, markers, at, callout.mark) is some(spot)
        and settle(edit sheet, edit markers, at, spot) {
      continue
    }

    place_in_gap(edit sheet, edit markers, at, callout.mark, passes_notes: false)
  }
}

pub fn label(number: Int) -> Text { "({number})" }

// Returns the different ways to wrap a note that fit beside the gutter, each with its width.
fn wrappings(callout: Int, note: Str, sheet: Sheet, widths: [Int]) -> List<(List<Text>, Int)> {
  claim every choice in result { reads_as(choice.0, callout, note) }

  var found = List<(List<Text>, Int)>()
  for width in widths {
    rows = cells.hang(label(callout + 1), note, min(width, sheet.width - sheet.gutter - 2))
    found.push_unique((rows, Piece(0, 0, rows, :note(callout)).area.width()))
  }

  found
}

fn settle(edit sheet: Sheet, edit markers: [Marker], at: Int, spot: Spot) -> Bool {
  claim sheet.listing() == (old sheet).listing()
  claim sheet.notes()
    == (old sheet).notes()
      + if result { [Content { role: :note(at), rows: spot.rows }] } else { [] }

  if not sheet.try_put(Piece(spot.area.left, spot.area.top, spot.rows, :note(at))) { return false }

  markers[at].leader = spot.leader
  markers[at].note_shift = spot.shift
  true
}

// Says whether a line runs through the gap between this row and the one above it.
fn spans_gap(line: Rect, row: Int) -> Bool { line.top < row <= line.bottom }

// Says whether nothing can be seen of a leader before it reaches the gap in this column.
fn is_unseen(marker: Marker, side: Side, column: Int) -> Bool {
  edge = if side is :above { marker.band.top } else { marker.band.bottom }
  not marker.shows_stem() and marker.port(side) == Point { column, row: edge }
}

// Says whether a leader in this column would meet its note among the words, past the number.
fn meets_words(at: Int, column: Int, note: Rect) -> Bool {
  note.left + label(at + 1).size < column <= padded(note).right
}

// Puts the note above or below its marker. `passes_notes` says that its leader is likely to run
// past other notes, as when they blocked it in an earlier layout.
fn place_in_gap(
  edit sheet: Sheet,
  edit markers: [Marker],
  at: Int,
  wanted: Mark,
  passes_notes: Bool,
) {
  claim adds_note(old sheet, sheet, at, wanted.note)

  mark = if wanted.side is :right { Mark { ..wanted, side: :below } } else { wanted }
  clear = clear_spot(sheet, markers, at, mark, passes_notes)
  markers[at].was_blocked = clear?.side != mark.side

  spot = clear else crowded_spot(sheet, markers, at, mark)
  settle_in_gap(edit sheet, edit markers, at, spot)
  if needs_stem(markers[at], spot) {
    open_row(edit sheet, edit markers, markers[at].gap(spot.side))
  }
}

// Opens rows in the gap until the note has room.
fn settle_in_gap(edit sheet: Sheet, edit markers: [Marker], at: Int, chosen: Spot) {
  claim sheet.listing() == (old sheet).listing()
  claim sheet.notes() == (old sheet).notes() + [Content { role: :note(at), rows: chosen.rows }]

  (side, column) = (chosen.side, chosen.leader.column)
  var spot = copy chosen
  loop {
    gap = markers[at].gap(side)
    needed = padded(spot.area.union(spot.leader.last_part()))
    in_the_way = sheet.areas_in(needed)
    has_room = in_the_way.is_empty()
      and not is_by_text(sheet, needed)
      and not meets_line(markers, needed, gap)
    if has_room and settle(edit sheet, edit markers, at, spot) { return }

    // A note that's already across the gap stays where it is, so this one has to go on past it.
    if side is :above or in_the_way.any(area => spans_gap(area, gap)) {
      spot.area = spot.area.lowered(1)
    }

    open_row(edit sheet, edit markers, gap)
    spot.leader = Leader(markers[at].port_toward(side, column), column, spot.area)
  }
}

// Next to another line of the capture, a note would seem to be about that line.
fn is_by_text(sheet: Sheet, area: Rect) -> Bool {
  sheet.pieces.any(piece => piece.role is not :note(_) and piece.area.shares_rows(area))
}

// A line that runs through the gap doesn't count, since opening rows only makes it longer.
fn meets_line(markers: [Marker], area: Rect, gap: Int) -> Bool {
  markers.any(
    marker => marker.lines().any(line => line.overlaps(area) and not spans_gap(line, gap))
  )
}

// Says whether a marker would touch its note's words, unless there's a row of leader between them.
fn needs_stem(marker: Marker, spot: Spot) -> Bool {
  column = spot.leader.column
  is_unseen(marker, spot.side, column) and meets_words(marker.callout, column, spot.area)
}

// Returns a spot that hides no line and has a clear way to it, on the mark's own side if it can.
fn clear_spot(sheet: Sheet, markers: [Marker], at: Int, mark: Mark, passes_notes: Bool) -> Spot? {
  claim if result is some(spot) { reads_as(spot.rows, at, mark.note) }

  opposite: Side = if mark.side is :above { :below } else { :above }
  for widths in [note_widths[..], tight_widths[..]] {
    for side in [mark.side, opposite] {
      column = way_out(sheet, markers, at, side) else continue
      spot = spot_in_gap(sheet, markers, at, Mark { ..mark, side }, column, widths, passes_notes)
      if spot.hidden_lines == 0 { return spot }
    }
  }

  none
}

// In a figure that's too crowded for a clear spot, the leader just goes straight out.
fn crowded_spot(sheet: Sheet, markers: [Marker], at: Int, mark: Mark) -> Spot {
  column = markers[at].port(mark.side).column
  spot_in_gap(sheet, markers, at, mark, column, note_widths, passes_notes: true)
}

// Returns the nearest column in which a leader can get through its marker's band to the gap.
fn way_out(sheet: Sheet, markers: [Marker], at: Int, side: Side) -> Int? {
  marker = markers[at]
  obstacles = Obstacles(sheet, markers, at, marker.band)
  port = marker.port(side)
  outside = if side is :above { marker.band.top - 1 } else { marker.band.bottom + 1 }
  first = if marker.form is :arrow_beside | :bracket_beside { port.column } else { sheet.gutter }
  columns = List.filled_by(sheet.width - first, step => first + step)
  columns.sorted_by(column => (column - port.column).abs()).first_where(column => {
    end = Point { column, row: outside }
    not obstacles.block_leader(Leader { start: marker.port_toward(side, column), column, end })
  })
}

// Chooses the note's columns, for a leader that comes out in `column`. Only what runs through the
// gap matters, since the rest can be moved.
fn spot_in_gap(
  sheet: Sheet,
  markers: [Marker],
  at: Int,
  mark: Mark,
  column: Int,
  widths: [Int],
  passes_notes: Bool,
) -> Spot {
  claim reads_as(result.rows, at, mark.note)

  gap = markers[at].gap(mark.side)
  lines = markers.flat_map(marker => marker.lines()).filter(line => spans_gap(line, gap))
  notes = sheet.pieces.filter(piece => spans_gap(piece.area, gap)).map(piece => piece.area)
  walls = lines + notes

  // Unless it was moved, the note's number lines up with its leader.
  from = markers[at].port_toward(mark.side, column)
  home = column - 1

  // A leader that's unseen, or that passes other notes, is plainer if it comes in at the side. But
  // a note that she has shifted goes where she put it.
  avoids_words = mark.shift == 0 and (is_unseen(markers[at], mark.side, column) or passes_notes)

  var best: Spot? = none
  for (rows, width) in wrappings(at, mark.note, sheet, widths) {
    top = if mark.side is :above { gap - rows.size } else { gap }
    for left in sheet.gutter + 1..sheet.width - width {
      area = Rect { left, top, right: left + width - 1, bottom: top + rows.size - 1 }
      leader = Leader(from, column, area)
      avoids_spot = avoids_words and meets_words(at, column, area)
      cost = (left - home - mark.shift).abs()
        + cost_of_extra_row * (rows.size + Int(avoids_spot))
        + cost_of_crossing_a_line * walls.count(wall => wall.shares_columns(leader.last_part()))
        + cost_of_passing_a_note * notes.count(note => note.shares_columns(padded(area)))
      hidden_lines = lines.count(line => line.shares_columns(padded(area)))
      if would_beat(best, cost, hidden_lines) {
        best = Spot { side: mark.side, rows, area, leader, shift: left - home, hidden_lines, cost }
      }
    }
  }

  best else panic("a note is wrapped to fit the sheet")
}

// Says whether a spot would beat the best so far. Hiding fewer lines outweighs any cost.
fn would_beat(best: Spot?, cost: Int, hidden_lines: Int = 0) -> Bool {
  spot = best else return true
  (hidden_lines, cost) < (spot.hidden_lines, spot.cost)
}

// Looks for blank space to the right of the marker.
fn spot_beside(sheet: Sheet, markers: [Marker], at: Int, mark: Mark) -> Spot? {
  claim if result is some(spot) { reads_as(spot.rows, at, mark.note) }

  marker = markers[at]
  choices = wrappings(at, mark.note, sheet, note_widths)
  tallest = choices[choices.size - 1].0.size

  var best: Spot? = none
  for from in marker.side_ports() {
    if marker.form is :box and is_in_text(sheet, from) { continue }

    near = Rect {
      left: 0,
      top: from.row - max_drift,
      right: sheet.width - 1,
      bottom: from.row + max_drift + tallest,
    }

    obstacles = Obstacles(sheet, markers, at, near)
    if obstacles.tangle(Rect.between(from, from)) { continue }

    past_marker = Point { ..from, column: from.column + 1 }
    home = max(from.column, text_edge(sheet, marker.band)) + 4
    for (rows, width) in choices {
      for drift in reverse -max_drift..max_drift + 1 {
        for left in from.column + 3..sheet.width - width {
          cost = (left - home - mark.shift).abs()
            + cost_of_extra_row * rows.size
            + cost_of_drifting_a_row * drift.abs()
          top = from.row + drift
          if top < 0 or not would_beat(best, cost) { continue }

          area = Rect { left, top, right: left + width - 1, bottom: top + rows.size - 1 }
          leader = Leader(from, left - 2, area)
          if not obstacles.block_note(area)
              and not obstacles.block_leader(Leader { ..leader, start: past_marker }) {
            best = Spot { side: :right, rows, area, leader, shift: left - home, cost }
          }
        }
      }
    }
  }

  best
}

// A box's side may be in the cell of a row's last character, which a leader would strike through.
fn is_in_text(sheet: Sheet, port: Point) -> Bool {
  cell = Rect.between(port, port)
  sheet.pieces.any(piece => piece.area.overlaps(cell) and cells.split(piece.rows[0]).last() != " ")
}

// Returns the last column of the captured text on these rows and the ones next to them.
fn text_edge(sheet: Sheet, band: Rect) -> Int {
  var edge = 0
  for piece in sheet.pieces {
    if piece.role is not :note(_) and band.top - 1 <= piece.area.top <= band.bottom + 1 {
      edge = max(edge, piece.area.right)
    }
  }

  edge
}
