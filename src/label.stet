// Words on the drawing, and the room that they take. Everything here is in pixels.
import markup

// This is the usual size in drawing_style.html. The axes' numbers are smaller, so they get some
// room to spare.
const font_size = 13.0

const usual_width = 0.6 * font_size  // of a character

// The room that these characters take in DejaVu Sans at that size. Each is rounded up to half a
// pixel, and allows for the pairs that the font spreads apart, such as AA.
const regular_widths: List<(F64, Text)> = [
  (4.0, "'IJijl"),
  (4.5, " ,./:"),
  (5.0, "f"),
  (5.5, "()rt"),
  (6.0, "-"),
  (7.0, "sz"),
  (7.5, "Fc"),
  (8.0, "LPTYaekvxy"),
  (8.5, "0123456789ESbdghnopqu"),
  (9.0, "BKVXZ"),
  (9.5, "ACR"),
  (10.0, "HNU"),
  (10.5, "DG"),
  (11.0, "OQw"),
  (11.5, "M"),
  (13.0, "Wm"),
]

const bold_widths: List<(F64, Text)> = [
  (4.0, "'"),
  (4.5, "ijl"),
  (5.0, " ,./IJ"),
  (5.5, "-:"),
  (6.0, "()f"),
  (6.5, "rt"),
  (8.0, "csz"),
  (8.5, "Lvxy"),
  (9.0, "EFaeko"),
  (9.5, "0123456789STYZbdghnpqu"),
  (10.0, "BCP"),
  (10.5, "AKRVX"),
  (11.0, "GHNU"),
  (11.5, "DOQ"),
  (12.5, "w"),
  (13.0, "M"),
  (14.0, "m"),
  (14.5, "W"),
]

// Words that come closer than this run together.
const least_gap = 2.0

// `y` is the baseline, and `x` is the start, unless the style has the class middle or end.
pub data Label { style: Text, x: F64, y: F64, words: Text }

pub data Area { left: F64, right: F64, top: F64, bottom: F64 }

pub fn Label.new(style: Str, x: F64, y: F64, words: Str) -> Label { Label { style, x, y, words } }

pub fn Label.html(self) -> Html {
  "<text class='{@style}' x='{@x.round_to(2)}' y='{@y.round_to(2)}'>{@words}</text>\n"
}

// This will do for figures, and for the drawing's own words.
pub fn Label.area(self) -> Area { @area_of(usual_width * F64(@words.char_count())) }

// For words that may hold a tower's name, whose letters can be far wider than usual.
pub fn Label.named_area(self) -> Area {
  widths = if @style.words().has("bad") { bold_widths } else { regular_widths }
  var width = 0.0
  for c in @words.chars {
    width += widths.first_where(row => row.1.contains("{c}"))?.0 else usual_width
  }

  @area().joined(@area_of(width))
}

fn Label.area_of(self, width: F64) -> Area {
  classes = @style.words().list()
  share_before = if classes.has("middle") { 0.5 } else if classes.has("end") { 1.0 } else { 0.0 }
  left = @x - share_before * width
  Area { left, right: left + width, top: @y - font_size, bottom: @y }
}

pub fn Area.width(self) -> F64 { @right - @left }

pub fn Area.overlaps(self, other: Area) -> Bool {
  max(@left, other.left) < min(@right, other.right) + least_gap
    and max(@top, other.top) < min(@bottom, other.bottom) + least_gap
}

// Whether it overlaps any other of the areas, which include itself.
pub fn Area.is_crowded_in(self, areas: [Area]) -> Bool {
  areas.count(other => @overlaps(other)) > 1
}

pub fn Area.lowered(self, drop: F64) -> Area {
  Area { ..self, top: @top + drop, bottom: @bottom + drop }
}

// Returns the least area that holds both.
pub fn Area.joined(self, other: Area) -> Area {
  Area {
    left: min(@left, other.left),
    right: max(@right, other.right),
    top: min(@top, other.top),
    bottom: max(@bottom, other.bottom),
  }
}
