import ./book { Book }
import ./capture { Capture }
import ./figure { Mark, Shape, Side }
import ./samples { mark_lines, mark_text }

test "an image has the book's width, escapes its text, and shows each number twice" {
  mark = Mark { shape: each(Shape.all), side: each(Side.all), note: "</svg>" }
  var book = Book { width: 50 }
  book.add("a.txt", Capture("if a<b && c\nend"))
  book.entries[0].figure.edit_value(figure => {
    mark_text(edit figure, 0, "&&", mark)
    mark_lines(edit figure, 1, 1, mark)
  })

  image = draw(Page(book, 0))
  expect image.contains("viewBox='0 0 450 ")
  expect image.contains(">a&lt;b<")
    and image.contains(">&amp;&amp;<")
    and image.count("</svg>") == 1
  expect image.count(">1</text>") == 2 and image.count(">2</text>") == 2
}
