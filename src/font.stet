// How wide the drawing's text is, in pixels.

// This is the usual size in drawing_style.html.
pub const size = 13.0

const usual_character_width = 0.6 * size

// Takes every character to be as wide as any other.
pub fn usual_width(words: Str) -> F64 { usual_character_width * F64(words.char_count()) }

// Goes by each character's own width, or by the usual one if it wasn't measured.
pub fn measured_width(words: Str, is_bold: Bool) -> F64 {
  widths = if is_bold { bold_widths } else { regular_widths }
  var width = 0.0
  for c in words.chars {
    width += widths.first_where(row => row.1.contains("{c}"))?.0 else usual_character_width
  }

  width
}

// The room that these characters take in DejaVu Sans at that size. Each is rounded up to half a
// pixel, and allows for the pairs that the font spreads apart, such as AA.
const regular_widths: List<(F64, Text)> = [
  (4.0, "'IJijl"),
  (4.5, " ,./:"),
  (5.0, "f"),
  (5.5, "()rt"),
  (6.0, "-"),
  (7.0, "sz"),
  (7.5, "Fc"),
  (8.0, "LPTYaekvxy"),
  (8.5, "0123456789ESbdghnopqu"),
  (9.0, "BKVXZ"),
  (9.5, "ACR"),
  (10.0, "HNU"),
  (10.5, "DG"),
  (11.0, "OQw"),
  (11.5, "M"),
  (13.0, "Wm"),
]

const bold_widths: List<(F64, Text)> = [
  (4.0, "'"),
  (4.5, "ijl"),
  (5.0, " ,./IJ"),
  (5.5, "-:"),
  (6.0, "()f"),
  (6.5, "rt"),
  (8.0, "csz"),
  (8.5, "Lvxy"),
  (9.0, "EFaeko"),
  (9.5, "0123456789STYZbdghnpqu"),
  (10.0, "BCP"),
  (10.5, "AKRVX"),
  (11.0, "GHNU"),
  (11.5, "DOQ"),
  (12.5, "w"),
  (13.0, "M"),
  (14.0, "m"),
  (14.5, "W"),
]
