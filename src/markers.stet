// Finds room on a sheet for each callout's box, bracket or arrow.
part proofs/markers

import ./figure { Callout, Side }
import ./geometry { Point, Rect }
import ./leader { Leader }
import ./listing
import ./sheet { Sheet }

pub table Form   | is_over: Bool | is_under: Bool {
  box            | true          | true
  bracket_over   | true          | false
  bracket_under  | false         | true
  bracket_beside | false         | false
  arrow_over     | true          | false
  arrow_under    | false         | true
  arrow_beside   | false         | false
}

pub data Marker {
  callout: Int,
  form: Form,
  area: Rect,
  band: Rect,  // the target's rows and the markers on them, which a note mustn't split
  leader: Leader? = none,  // this is none until its note is placed
  note_shift: Int = 0,  // how far to the right of its usual place the note ended up
  was_blocked: Bool = false,  // whether its note found no clear spot on the side that it went for
}

// Returns the straight lines that the marker is drawn with.
fn Marker.edges(self) -> List<Rect> {
  top = Rect { ..@area, bottom: @area.top }
  bottom = Rect { ..@area, top: @area.bottom }
  right = Rect { ..@area, left: @area.right }
  match @form {
    :box => [top, bottom, right, Rect { ..@area, right: @area.left }]
    :arrow_beside => [top, bottom, right]
    :bracket_over | :bracket_under | :bracket_beside | :arrow_over | :arrow_under => [@area]
  }
}

// Returns the straight lines of both the marker and its leader.
pub fn Marker.lines(self) -> List<Rect> {
  if @leader is some(leader) { @edges() + leader.lines() } else { @edges() }
}

// Returns where a leader leaves the marker, for a note on that side.
pub fn Marker.port(self, side: Side) -> Point {
  column = if @form is :arrow_beside { @area.right } else { (@area.left + @area.right) / 2 }
  match side {
    :above => Point { column, row: @area.top }
    :below => Point { column, row: @area.bottom }
    :right => Point { column: @area.right, row: (@area.top + @area.bottom) / 2 }
  }
}

// Returns where a leader leaves the marker, if it's to go up or down in this column.
pub fn Marker.port_toward(self, side: Side, column: Int) -> Point {
  Point { ..@port(side), column: column.clamp(@area.left, @area.right) }
}

// Returns where rows are opened for a note above or below the marker.
pub fn Marker.gap(self, side: Side) -> Int {
  if side is :above { @band.top } else { @band.bottom + 1 }
}

// Says whether a leader that goes up or down can be seen in the marker's own cell, as in "┬". An
// arrowhead hides it, and at the end of an upright marker it looks like more of that marker.
pub fn Marker.shows_stem(self) -> Bool {
  match @form {
    :box | :bracket_over | :bracket_under => true
    :arrow_beside => @area.height() == 1
    :bracket_beside | :arrow_over | :arrow_under => false
  }
}

// A box in the middle of a line has text beside it, so its leader may leave by a corner.
pub fn Marker.side_ports(self) -> List<Point> {
  var ports: List<Point> = [@port(:right)]
  ports.push_unique(Point { column: @area.right, row: @area.bottom })
  ports.push_unique(Point { column: @area.right, row: @area.top })
  ports
}

spec fn owners(markers: [Marker]) -> List<Int> { markers.map(marker => marker.callout) }

// There's one marker for each callout, in their order.
pub spec fn are_in_order(markers: [Marker], count: Int) -> Bool {
  owners(markers) == range_list(0, count)
}

// Opens a blank row. The lines that pass through it get longer.
pub fn open_row(edit sheet: Sheet, edit markers: [Marker], row: Int) {
  claim sheet.says_same_as(old sheet), owners(markers) == owners(old markers)

  sheet.open_row(row)
  for edit marker in markers {
    marker.area.stretch(row)
    marker.band.stretch(row)
    if edit marker.leader is some(leader) { leader.stretch(row) }
  }
}

pub fn place(edit sheet: Sheet, callouts: [Callout]) -> List<Marker> {
  claim sheet.says_same_as(old sheet), are_in_order(result, callouts.size)

  var by_row = Map<Int, List<Marker>>(), blocks = List<(Int, Int)>()
  for at, callout in callouts {
    invariant every owner: Int {
      by_row.values().sum(waiting => owners(waiting).count_of(owner))
          + blocks.count(block => block.1 == owner)
        == Int(0 <= owner < at)
    }

    area = text_area(sheet, callout)
    if inline_form(sheet, callout, area) is some(form) {
      by_row.get_or_insert(area.top, [])
        .push(Marker { callout: at, form, area: columns_for(form, area), band: area })
    } else {
      blocks.push((area.height(), at))
    }
  }

  // Working upward leaves the rows that are still to do where they were.
  var markers = List<Marker>()
  rows = by_row.keys().sorted().reversed()
  for done, row in rows {
    invariant every owner: Int {
      owners(markers).count_of(owner)
        == rows[..done].sum(each => owners(by_row.get(each) else []).count_of(owner))
    }

    place_on_row(edit sheet, edit markers, row, by_row[row])
  }

  // Larger blocks go around smaller ones.
  spec on_rows = owners(markers)
  prove every owner: Int {
    on_rows.count_of(owner) == by_row.values().sum(waiting => owners(waiting).count_of(owner))
  } by {
    counts_in_any_order(by_row, rows, owner)
  }

  blocks.sort()
  for done, (_, at) in blocks {
    invariant every owner: Int {
      owners(markers).count_of(owner)
        == on_rows.count_of(owner) + blocks[..done].count(block => block.1 == owner)
    }

    place_block(edit sheet, edit markers, at, callouts[at])
  }

  prove every owner: Int {
    owners(markers).count_of(owner) == Int(0 <= owner < callouts.size)
  }

  markers.sort_by(marker => marker.callout)
  proof each_once_in_order(markers, callouts.size)
  markers
}

fn text_area(sheet: Sheet, callout: Callout) -> Rect {
  areas = listing.areas_of(sheet, callout.target)
  var whole = areas[0]
  for area in areas { whole = whole.union(area) }
  whole
}

// Returns none for a marker that goes beside or around whole rows.
fn inline_form(sheet: Sheet, callout: Callout, area: Rect) -> Form? {
  if callout.target.span is none or area.height() > 1 { return none }

  ends_row =
    not sheet.pieces.any(piece => piece.area.top == area.top and piece.area.right > area.right)
  match (callout.mark.shape, callout.mark.side) {
    (:box, _) => :box
    (:bracket, :above) => :bracket_over
    (:bracket, _) => :bracket_under
    (:arrow, :above) => :arrow_over
    (:arrow, :right) if ends_row => none
    (:arrow, _) => :arrow_under
  }
}

fn columns_for(form: Form, text: Rect) -> Rect {
  if form is :arrow_over | :arrow_under {
    middle = (text.left + text.right) / 2
    return Rect { ..text, left: middle, right: middle }
  }

  if form is :box or text.width() < 3 {
    Rect { ..text, left: text.left - 1, right: text.right + 1 }
  } else {
    text
  }
}

// Opens lanes over and under a row of text. Where markers overlap, the wider takes an outer lane.
fn place_on_row(edit sheet: Sheet, edit markers: List<Marker>, row: Int, waiting: [Marker]) {
  claim sheet.says_same_as(old sheet)
  claim is_permutation(owners(markers), owners(old markers) + owners(waiting))

  var laned = List<(Marker, Int)>(), lanes_over = 0, lanes_under = 0
  by_width = waiting.sorted_by(each => each.area.width())
  for done, marker in by_width {
    invariant laned.map(each => each.0) == by_width[..done]

    var lane = 1
    for (other, other_lane) in laned {
      if would_clash(marker, other) { lane = max(lane, other_lane + 1) }
    }

    if marker.form.is_over { lanes_over = max(lanes_over, lane) }
    if marker.form.is_under { lanes_under = max(lanes_under, lane) }
    laned.push((marker, lane))
  }

  for _ in 0..lanes_under { open_row(edit sheet, edit markers, row + 1) }
  for _ in 0..lanes_over { open_row(edit sheet, edit markers, row) }

  text_row = row + lanes_over
  for done, (marker, lane) in laned {
    invariant owners(markers) == owners(old markers) + owners(by_width[..done])

    top = if marker.form.is_over { text_row - lane } else { text_row + lane }
    bottom = if marker.form.is_under { text_row + lane } else { text_row - lane }
    band = Rect { ..marker.area, top: row, bottom: text_row + lanes_under }
    markers.push(Marker { ..marker, area: Rect { ..marker.area, top, bottom }, band })
  }
}

// Boxes on neighboring words share the wall between them.
fn would_clash(a: Marker, b: Marker) -> Bool {
  share_wall = a.form is :box
    and b.form is :box
    and (a.area.left == b.area.right or a.area.right == b.area.left)
  share_side = (a.form.is_over and b.form.is_over) or (a.form.is_under and b.form.is_under)
  share_side and a.area.shares_columns(b.area) and not share_wall
}

// Returns the area of these rows of text, with the markers that they already have.
fn band_around(sheet: Sheet, markers: [Marker], text: Rect) -> Rect {
  var band = text, row_before = -1, row_after = sheet.height
  for piece in sheet.pieces {
    if piece.area.shares_rows(text) { band = band.union(piece.area) }
    if piece.area.top < text.top { row_before = max(row_before, piece.area.top) }
    if piece.area.top > text.bottom { row_after = min(row_after, piece.area.top) }
  }

  for marker in markers {
    if not marker.band.shares_rows(text) { continue }
    band.right = max(band.right, marker.band.right)

    // A block that only overlaps these rows mustn't draw other lines in.
    if marker.band.top > row_before { band.top = min(band.top, marker.band.top) }
    if marker.band.bottom < row_after { band.bottom = max(band.bottom, marker.band.bottom) }
  }

  band
}

fn place_block(edit sheet: Sheet, edit markers: List<Marker>, at: Int, callout: Callout) {
  claim sheet.says_same_as(old sheet), owners(markers) == owners(old markers) + [at]

  text = text_area(sheet, callout)
  band = band_around(sheet, markers, text)

  // Blocks that are nested too deeply for the margin share its last column.
  side = min(band.right + 2, sheet.width - 1)
  (form, area): (Form, Rect) = match callout.mark.shape {
    :bracket => (:bracket_beside, Rect { ..text, left: side, right: side })
    :arrow => {
      right = min(side + 1, sheet.width - 1)
      (:arrow_beside, Rect { ..text, left: right - 1, right })
    }
    :box => {
      open_row(edit sheet, edit markers, band.bottom + 1)
      open_row(edit sheet, edit markers, band.top)
      (:box, Rect { left: sheet.gutter, top: band.top, right: side, bottom: band.bottom + 2 })
    }
  }

  markers.push(Marker { callout: at, form, area, band: band.union(area) })
}
