// Words on the drawing, and the room that they take. Everything here is in pixels.
import markup
import ./font

// `y` is the baseline, and `x` is the start, unless the style has the class middle or end.
pub type Label {
  pub readonly style: Text,
  pub readonly x: F64,
  pub readonly y: F64,
  pub readonly words: Text,
  is_figure: Bool,
}

// For any words, which may hold a tower's name. Its letters can be far wider than usual.
pub fn Label.new(style: Str, x: F64, y: F64, words: Str) -> Label {
  Label { style, x, y, words, is_figure: false }
}

// For a number, and a word or two of the drawing's own. The usual width will do for those.
pub fn Label.figure(style: Str, x: F64, y: F64, words: Str) -> Label {
  Label { style, x, y, words, is_figure: true }
}

pub fn Label.lowered(self, drop: F64) -> Label { Label { ..self, y: @y + drop } }

pub fn Label.html(self) -> Html {
  "<text class='{@style}' x='{@x.round_to(2)}' y='{@y.round_to(2)}'>{@words}</text>\n"
}

// Returns the room that it needs. This is at the font's usual size, so the axes' numbers, which are
// smaller, get some to spare. The verdict is larger, but it has a row to itself and fits any page.
pub fn Label.area(self) -> Area {
  if @is_figure { @usual_area() } else { @widest_area() }
}

// Returns how far to the right the page has to reach to hold these. That allows for the measured
// width of a figure too, which is a little more than the usual one if it has many digits.
pub fn right_edge(labels: [Label]) -> F64 {
  var right = 0.0
  for label in labels { right = max(right, label.widest_area().right) }
  right
}

// These are all of the classes that drawing_style.html makes bold.
const bold_classes: List<Text> = ["verdict", "heading", "bad"]

fn Label.usual_area(self) -> Area { @area_of(font.usual_width(@words)) }

fn Label.widest_area(self) -> Area {
  is_bold = bold_classes.any(class => @has_class(class))
  @usual_area().joined(@area_of(font.measured_width(@words, is_bold)))
}

fn Label.area_of(self, width: F64) -> Area {
  share_before = if @has_class("middle") { 0.5 } else if @has_class("end") { 1.0 } else { 0.0 }
  left = @x - share_before * width
  Area { left, right: left + width, top: @y - font.size, bottom: @y }
}

fn Label.has_class(self, class: Str) -> Bool { @style.words().has(class) }

pub data Area { left: F64, right: F64, top: F64, bottom: F64 }

// Words that come closer than this run together.
const least_gap = 2.0

pub fn Area.width(self) -> F64 { @right - @left }

pub fn Area.overlaps(self, other: Area) -> Bool {
  max(@left, other.left) < min(@right, other.right) + least_gap
    and max(@top, other.top) < min(@bottom, other.bottom) + least_gap
}

// Whether it overlaps any other of the areas, which include itself.
pub fn Area.is_crowded_in(self, areas: [Area]) -> Bool {
  areas.count(other => @overlaps(other)) > 1
}

pub fn Area.lowered(self, drop: F64) -> Area {
  Area { ..self, top: @top + drop, bottom: @bottom + drop }
}

// Returns the least area that holds both.
pub fn Area.joined(self, other: Area) -> Area {
  Area {
    left: min(@left, other.left),
    right: max(@right, other.right),
    top: min(@top, other.top),
    bottom: max(@bottom, other.bottom),
  }
}
