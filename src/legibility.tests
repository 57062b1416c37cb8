// Reads the drawing's labels back in pixels, apart from the code that measures and places them.
import ./builtin_libm { BuiltinLibm }
import ./drawing
import ./libm { Libm }
import ./plan
import ./sample_sites
import ./site
import ./svg_reader { Mark }

with Libm = BuiltinLibm {}

data Ink { left: F64, right: F64, top: F64, bottom: F64 }

// A character is taken as 0.6 of the font size wide, and one font size high.
fn ink(text: Mark) -> Ink {
  classes = text.style.words().list()
  size = if classes.has("verdict") { 18.0 } else if classes.has("tick") { 11.0 } else { 13.0 }
  width = 0.6 * size * F64(text.words.char_count())
  share = if classes.has("middle") { 0.5 } else if classes.has("end") { 1.0 } else { 0.0 }
  left = text.points[0].x - share * width
  Ink { left, right: left + width, top: text.points[0].y - size, bottom: text.points[0].y }
}

fn is_apart(a: Ink, b: Ink) -> Bool {
  a.right <= b.left or b.right <= a.left or a.bottom <= b.top or b.bottom <= a.top
}

// Lists the words that run off the page, or over others. One axis number may touch another.
fn unreadable(svg: Str) -> List<Text> {
  page = svg_reader.page_size(svg)
  texts = svg_reader.marks(svg).filter(mark => mark.tag == "text")
  inks = texts.map(text => ink(text))
  var faults = List<Text>()
  for i, text in texts {
    if text.style.starts_with("tick") { continue }
    own = inks[i]
    if not (0.0 <= own.left and own.right <= page.x and 0.0 <= own.top and own.bottom <= page.y) {
      faults.push("{text.words} is off the page")
    }

    for j, other in inks {
      if i != j and not is_apart(own, other) { faults.push("{text.words} is on {texts[j].words}") }
    }
  }

  faults
}

test "the labels of towers that stand close aren't written over one another" {
  text = each(sample_sites.landing, sample_sites.anchored)
  expect unreadable(drawing.draw(plan.solve(site.parse(text)))) == []
}
