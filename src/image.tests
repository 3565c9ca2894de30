// Reads an exported SVG back, to find what a reader of the book would see. Areas are in pixels.
import ./cells
import ./geometry { Point, Rect }

pub const column_pixels = 9

// How far the letters of a 15-pixel font reach from their baseline.
const ascent = 14
const descent = 4

pub data Word { text: Text, area: Rect, color: Text }

// A note or a caption. `area` is what its badge and its background paint over.
pub data Numbered { number: Text = "", area: Rect, words: List<Word> = [] }

pub data Image {
  bounds: Rect,
  panel: Rect,  // the listing's background
  strokes: List<List<Point>> = [],
  listing: List<Word> = [],
  notes: List<Numbered> = [],
  heading: List<Word> = [],
  captions: List<Numbered> = [],
}

fn attribute(tag: Str, name: Str) -> Str? { (try tag.cut_text(" {name}='").1).cut('\'').0 }

fn to_pixels(text: Str?) -> Int { (text else "").to_int() else panic("that isn't a number") }

fn area_of(tag: Str) -> Rect {
  (left, top) = (to_pixels(attribute(tag, "x") else "0"), to_pixels(attribute(tag, "y") else "0"))
  (width, height) = (to_pixels(attribute(tag, "width")), to_pixels(attribute(tag, "height")))
  Rect { left, top, right: left + width - 1, bottom: top + height - 1 }
}

fn points_of(tag: Str) -> List<Point> {
  (attribute(tag, "points") else panic("a stroke has points")).split(' ').map(pair => {
    Point { column: to_pixels(pair.cut(',').0), row: to_pixels(pair.cut(',').1) }
  })
}

fn anchor_of(tag: Str) -> Point {
  Point { column: to_pixels(attribute(tag, "x")), row: to_pixels(attribute(tag, "y")) }
}

fn word_of(tag: Str, escaped: Str, color: Str) -> Word {
  var text: Text = escaped
  for (entity, sign) in [("&lt;", "<"), ("&gt;", ">"), ("&#39;", "'"), ("&amp;", "&")] {
    text = text.replace(entity, sign)
  }

  start = anchor_of(tag)
  right = start.column + to_pixels(attribute(tag, "textLength")) - 1
  Word {
    text,
    area: Rect { left: start.column, top: start.row - ascent, right, bottom: start.row + descent },
    color,
  }
}

pub fn is_inside(inner: Rect, outer: Rect) -> Bool { outer.union(inner) == outer }

pub fn extent(points: [Point]) -> Rect {
  var whole = Rect.between(points[0], points[0])
  for point in points { whole = whole.union(Rect.between(point, point)) }
  whole
}

// Returns the straight parts of a stroke.
pub fn segments(points: [Point]) -> List<Rect> {
  List.filled_by(points.size - 1, at => Rect.between(points[at], points[at + 1]))
}

type Section = listing | note | heading | captions

pub fn Image.new(source: Str) -> Image {
  parts = source.split('<').list()
  var image = Image { bounds: area_of(parts[1]), panel: area_of(parts[3]) }
  expect attribute(parts[1], "viewBox") == "0 0 {image.bounds.width()} {image.bounds.height()}"

  text_color = attribute(parts[1], "fill") else panic("the text has a color")
  var section = Section.listing, painted = List<Rect>(), color = text_color
  for part in parts[4..] {
    (tag, some(text)) = part.cut('>') else panic("a tag isn't closed")
    name = tag.cut(' ').0
    if name is "g" | "/g" { color = attribute(tag, "fill") else text_color }
    match name {
      "polyline" | "polygon" => image.strokes.push(points_of(tag))
      "rect" => painted.push(area_of(tag))
      "g" if not painted.is_empty() => section = :note
      "g" => if tag.contains("bold") { section = :heading }
      "/g" => section = if section is :heading { :captions } else { :listing }
      "text" if not painted.is_empty() => {
        badge = painted[painted.size - 1]
        expect is_inside(extent([anchor_of(tag)]), badge)
        numbered = Numbered { number: text, area: painted[0].union(badge) }
        if section is :captions {
          image.captions.push(numbered)
        } else {
          image.notes.push(numbered)
        }

        painted.clear()
      }
      "text" => match section {
        :listing => image.listing.push(word_of(tag, text, color))
        :note => image.notes[image.notes.size - 1].words.push(word_of(tag, text, color))
        :heading => image.heading.push(word_of(tag, text, color))
        :captions => image.captions[image.captions.size - 1].words.push(word_of(tag, text, color))
      }
      else => expect tag is "/text" | "/svg" and painted.is_empty()
    }
  }

  image
}

// Sets words out in rows of text by where they're drawn, leaving out the two columns of margin.
pub fn rows_of(words: [Word]) -> List<Text> {
  in_order = words.sorted_by(word => (word.area.top, word.area.left))
  in_order.chunks_by(word => word.area.top).map(row => {
    var text = "", edge = 2 * column_pixels
    for word in row {
      gap = word.area.left - edge
      expect gap >= 0 and gap % column_pixels == 0
      expect word.area.width() == cells.width(word.text) * column_pixels
      text.add(" ".repeat(gap / column_pixels) + word.text)
      edge = word.area.right + 1
    }

    text
  })
}
