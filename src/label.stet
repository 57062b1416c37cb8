// Words on the drawing, and the room that they take. Everything here is in pixels.
import markup

// This is the usual size in drawing_style.html. The axes' numbers are smaller, so they get some
// room to spare.
const font_size = 13.0

// Words that come closer than this run together.
const least_gap = 2.0

// `y` is the baseline, and `x` is the start, unless the style has the class middle or end.
pub data Label { style: Text, x: F64, y: F64, words: Text }

pub data Area { left: F64, right: F64, top: F64, bottom: F64 }

pub fn Label.new(style: Str, x: F64, y: F64, words: Str) -> Label { Label { style, x, y, words } }

pub fn Label.html(self) -> Html {
  "<text class='{@style}' x='{@x.round_to(2)}' y='{@y.round_to(2)}'>{@words}</text>\n"
}

pub fn Label.area(self) -> Area {
  width = 0.6 * font_size * F64(@words.char_count())
  classes = @style.words().list()
  share_before = if classes.has("middle") { 0.5 } else if classes.has("end") { 1.0 } else { 0.0 }
  left = @x - share_before * width
  Area { left, right: left + width, top: @y - font_size, bottom: @y }
}

pub fn Area.width(self) -> F64 { @right - @left }

pub fn Area.overlaps(self, other: Area) -> Bool {
  max(@left, other.left) < min(@right, other.right) + least_gap
    and max(@top, other.top) < min(@bottom, other.bottom) + least_gap
}

// Whether it overlaps any other of the areas, which include itself.
pub fn Area.is_crowded_in(self, areas: [Area]) -> Bool {
  areas.count(other => @overlaps(other)) > 1
}

pub fn Area.lowered(self, drop: F64) -> Area {
  Area { ..self, top: @top + drop, bottom: @bottom + drop }
}

// Returns the least area that holds both.
pub fn Area.joined(self, other: Area) -> Area {
  Area {
    left: min(@left, other.left),
    right: max(@right, other.right),
    top: min(@top, other.top),
    bottom: max(@bottom, other.bottom),
  }
}
