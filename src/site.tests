import random
import unicode

const sample = """
  cable 2 kg/m
  tension 50 kN at last  # the counterweight
  load 1000 kg
  clearance 4 m

  tower 0 10 Lower  landing
  tower 50 12
  ground 0 100
  ground 100 140
  """

test "a site is read in meters and newtons, with towers standing on the ground" {
  expect parse(each(sample, "\u{feff}" + sample.replace("\n", "\r\n"))) == Site {
    ground: Ground { points: [Point { x: 0.0, y: 100.0 }, Point { x: 100.0, y: 140.0 }] },
    towers: [
      Tower { name: "Lower landing", top: Point { x: 0.0, y: 110.0 }, height: 10.0 },
      Tower { name: "", top: Point { x: 50.0, y: 132.0 }, height: 12.0 },
    ],
    cable_weight: 19.6133,
    tension: 50_000.0,
    tensioned_end: :last,
    load: 9806.65,
    clearance: 4.0,
  }
}

// Ends each line in any of the ways that Unicode allows.
fn with_mixed_endings(text: Str, seed: u32) -> Text {
  endings = ["\n", "\r\n", "\r", "\u{b}", "\u{c}", "\u{85}", "\u{2028}", "\u{2029}"]
  var rng = random.new(seed), mixed = ""

  // The space keeps a CR apart from the LF of a blank line after it.
  for text_line in text.lines() { mixed.add("{text_line} {endings[rng.below(endings.size)]}") }
  mixed
}

test "each line is read and counted, however it ends" (seed: u32) {
  expect parse(with_mixed_endings(sample, seed)) == parse(sample)
  expect parse(with_mixed_endings(sample + "\nground 0 0", seed)) fails Mistake {
    line_number: some(10),
    ..,
  }
}

// Returns what's said of the sample once `before` is replaced by `after`.
fn complaint(before: Str, after: Str) -> Text {
  _ = parse(sample.replace(before, after)) catch mistake {
    return if mistake.line_number is some(number) {
      "{number}: {mistake.message}"
    } else {
      mistake.message
    }
  }

  "accepted"
}

test "a number that's out of range is refused" {
  expect complaint("2 kg/m", each("0", "-1", "nan", "inf", "1e7", "2,5") + " kg/m")
    == "1: the cable's weight must be a number from 0.001 to 1000000"
  expect complaint("50 kN", "0 kN") == "2: the tension must be a number from 0.001 to 1000000"
  expect complaint("1000 kg", "-1 kg") == "3: the load must be a number from 0 to 1000000"
  expect complaint("4 m", "-1 m") == "4: the clearance must be a number from 0 to 1000000"
  expect complaint("50 12", "50 -1") == "7: the height must be a number from 0 to 1000000"
  expect complaint("140", "-1e7") == "9: the elevation must be a number from -1000000 to 1000000"
}

test "a line that's malformed, repeated or missing is refused" {
  expect complaint("1000 kg", "1000 lb") == "3: expected a line like: load 1200 kg"
  expect complaint("last", "top") == "2: the tension must be at first or at last"
  expect complaint("load", "lode")
    == "3: expected cable, tension, load, clearance, tower or ground (or tied, strength or travel)"
  expect complaint("clearance 4 m", "load 5 kg") == "4: load is given twice"
  expect complaint("clearance 4 m", "") == "a line is missing, like: clearance 4 m"
  expect complaint("tower 50 12", "") == "two towers are needed"
  expect complaint("ground 0 100", "") == "two ground points are needed"
}

test "a tied-off cable is read once, and needs a stiffness of 20 times the tension" {
  (entries, message) = each(
    ("tied with stiffness 1 kN", "1: the stiffness must be at least 20 times the tension"),
    ("tied with stiffness inf kN", "1: the stiffness must be a number from 0.001 to 1000000"),
    ("tied", "1: expected a line like: tied with stiffness 21000 kN"),
    ("tied with stiffness 21 MN", "1: expected a line like: tied with stiffness 21000 kN"),
    ("tied with stiffness 9000 kN\ntied", "2: tied with stiffness is given twice"),
  )
  expect complaint("cable", "{entries}\ncable") == message
}

test "a stiffness of just 20 times the tension will do, whatever the decimals" (more: u16) {
  thousandths = 1 + Int(more)
  others = sample.lines().filter(text_line => not text_line.contains("tension")).join("\n")
  text = "{others}\ntension {thousandths}e-3 kN at first\ntied with stiffness"
  expect parse("{text} {20 * thousandths}e-3 kN").stiffness is some(stiffness)
    and stiffness.is_near(20.0 * F64(thousandths), 1e-6)
  expect parse("{text} {20 * thousandths - 1}.999e-3 kN") fails Mistake { .. }
}

test "a strength is read once, and needs a force and a safety factor of at least 1" {
  expect parse(sample + "\nstrength 0.001 kN factor 1").strength
    == Strength { breaking: 1.0, safety_factor: 1.0 }

  (entries, message) = each(
    ("strength 0.0009 kN factor 3", "1: the strength must be a number from 0.001 to 1000000"),
    ("strength nan kN factor 3", "1: the strength must be a number from 0.001 to 1000000"),
    ("strength 420 kN factor 0.5", "1: the safety factor must be a number from 1 to 1000000"),
    ("strength 420 kN", "1: expected a line like: strength 420 kN factor 3"),
    ("strength 42 t factor 3", "1: expected a line like: strength 420 kN factor 3"),
    ("strength 420 kN factor 3\nstrength 420 kN factor 3", "2: strength is given twice"),
  )
  expect complaint("cable", "{entries}\ncable") == message
}

test "the load's travel is read wherever its line is" {
  entries = (sample + "\ntower 70 12\ntower 90 12").lines().map(text_line => Text(text_line))
  at = each(0..=entries.size)
  (from, to) = each((1, 2), (2, 4), (1, 4))
  text = (entries[..at] + ["travel from tower {from} to tower {to}"] + entries[at..]).join("\n")
  expect parse(text)
    == Site { ..parse(entries.join("\n")), travel: Travel { from: from - 1, to: to - 1 } }
}

test "the load travels from a tower that exists to a later one" {
  (from, to) = each((0, 2), (1, 3), (2, 2), (2, 1), (3, 4), (1, Int.max_value()))
  expect complaint("cable", "travel from tower {from} to tower {to}\ncable")
    == "1: travel must be from one tower to a later one, and they're 1 to 2"
}

test "the load's travel is given once, by whole numbers" {
  word = each("1.5", "2.0", "-1", "+2", "2e0", "nan", "Landing", "9".repeat(30))
  towers = each("{word} to tower 2", "1 to tower {word}")
  expect complaint("cable", "travel from tower {towers}\ncable")
    == "1: travel takes whole numbers of towers"

  entry = "travel from tower 1 to tower 2"
  expect complaint("cable", "{entry}\n{entry}\ncable") == "2: travel is given twice"
  for malformed in ["travel", "travel from 1 to 2", "travel from tower 1", "{entry} 3"] {
    expect complaint("cable", "{malformed}\ncable")
      == "1: expected a line like: travel from tower 2 to tower 4"
  }
}

test "a number that's followed by another unit of length is refused, on whichever line" {
  unit = each("ft", "Ft", "FT", "ft.", "feet", "'", "yd", "yds", "yards", "cm", "mm")
  for i, text_line in sample.lines() {
    words = text_line.words().map(word => Text(word))
    for at, word in words {
      if word.to_float() is none { continue }

      // The unit goes before the next word, or in its place.
      for rest in [at + 1, min(at + 2, words.size)] {
        changed = (words[..=at] + [Text(unit)] + words[rest..]).join(" ")
        expect complaint(text_line, changed).starts_with("{i + 1}: ")
      }
    }
  }
}

const unit_complaint =
  "the height must be in meters, with m or no unit, and a name can't begin with a unit"

const listed_units = "ft foot feet in inch inches yd yds yards cm mm meter meters metre metres"

// Neither letters nor digits, and none is a comment, a line break or the start of a number.
const signs = " \t\u{a0}\u{202f}\u{3000}\u{200b}\u{feff},;:()[]/_*=\"«»–−、。°"

fn some_signs(edit rng: random.Rng, least: Int) -> Text {
  choices = signs.char_list()
  List.filled_by(least + rng.below(3), _ => "{choices[rng.below(choices.size)]}").join("")
}

// Returns what might follow a height, with this as its first word in any mix of cases.
fn name_beginning(word: Str, edit rng: random.Rng) -> Text {
  var name = ["", "m "][rng.below(2)] + some_signs(edit rng, 0)
  for c in word.chars {
    name.push_char(if rng.below(2) == 0 { c } else { unicode.upper_char(c) })
  }

  if rng.below(4) == 0 { return name }
  name + some_signs(edit rng, 1) + ["", "Landing", "10", "ft", "Étang"][rng.below(5)]
}

test "a name is refused if its first word is a unit, however it's set off" (seed: u32) {
  var rng = random.new(seed)
  for unit in listed_units.words() {
    expect complaint("50 12", "50 12 {name_beginning(unit, edit rng)}") == "7: {unit_complaint}"
  }
}

test "a unit is named as the mistake, though it starts like a number or is only a sign" {
  name = each("Foot of the hill", "-ft", "m .cm", "'", "' Landing")
  expect complaint("50 12", "50 12 {name}") == "7: {unit_complaint}"
}

test "a unit is reported ahead of a mistake in the tower's numbers, and a stray number after one" {
  (numbers, mistake) = each(
    ("x 12", "the distance must be a number from -1000000 to 1000000"),
    ("0 12", "each tower must be further along than the one before"),
    ("50 -1", "the height must be a number from 0 to 1000000"),
  )
  expect complaint("50 12", "{numbers} {each("ft", "'")}") == "7: {unit_complaint}"
  expect complaint("50 12", "{numbers} 10") == "7: {mistake}"
}

test "a name is accepted if a unit is only part of its first word, or comes later" (seed: u32) {
  var rng = random.new(seed)
  for unit in listed_units.words() {
    for other in ["b", "é", "n\u{303}", "ж", "山", "٣", "T7"] {
      for word in ["{unit}{other}", "{unit}7", "{other}{unit}", "{other} {unit}"] {
        expect complaint("50 12", "50 12 {name_beginning(word, edit rng)}") == "accepted"
      }
    }
  }
}

test "one number too many is refused, on whichever line and however it's written" (seed: u32) {
  var rng = random.new(seed), extra = ""
  digits = "{rng.below(1000)}"

  // What's pasted from a table can bring a no-break space, or a character that can't be seen.
  parts: List<List<Text>> = [
    ["", "m "],
    ["", "", "\t", "\u{a0}", "\u{202f} ", "\u{200b}", "\u{feff}"],
    ["", "+", "-"],
    [digits, ".{digits}", "{digits}.5", "{digits},5", "{digits}e2"],
    ["", "m", " m", "nd spar"],
  ]
  for choices in parts { extra.add(choices[rng.below(choices.size)]) }

  for i, text_line in sample.lines() {
    words = text_line.words().map(word => Text(word))
    for at, word in words {
      if word.to_float() is none { continue }
      changed = (words[..=at] + [extra] + words[at + 1..]).join(" ")
      expect complaint(text_line, changed).starts_with("{i + 1}: ")
    }
  }
}

test "a tower's height may be followed by m, which isn't part of its name" {
  expect parse(sample.replace("0 10 Lower", "0 10 m Lower").replace("50 12", "50 12 m"))
    == parse(sample)

  name = each("Footbridge", "Hill foot", "Yard", "Mill", "M", "M 10", "T10", "No. 11", "Étang 2")
  expect parse(sample.replace("50 12", "50 12 {name}")).towers[1].name == name
}

test "towers and ground points must be in order, and towers on the survey" {
  expect complaint("tower 50", each("tower 0", "tower -5"))
    == "7: each tower must be further along than the one before"
  expect complaint("ground 100", each("ground 0", "ground -5"))
    == "9: each ground point must be further along than the one before"
  expect complaint("tower 50", "tower 100.1") == "7: this tower is outside the ground survey"
  expect complaint("tower 50", "tower 100") == "accepted"
}

test "damaged input is read or refused, and never panics" (position: u16, new_byte: u8?) {
  var input = copy sample.bytes
  index = Int(position) % input.size
  if new_byte is some(byte) { input[index] = byte } else { input.truncate(index) }
  _ = parse(input.utf8_lossy()) catch _ { return }
}
