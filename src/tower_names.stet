// The rules for a tower's name, which keep a unit or a stray number from being taken for one.
import unicode

// After a tower's height, these would be taken for its name. Yard is left free to be one.
const units: List<Text> = [
  "ft", "foot", "feet", "in", "inch", "inches", "yd", "yds", "yards",
  "cm", "mm", "meter", "meters", "metre", "metres",
]

const wrong_unit =
  "the height must be in meters, with m or no unit, and a name can't begin with a unit"

const like_a_number =
  "a tower takes a distance and a height, and its name can't begin like a number"

// Only one of a tower's mistakes is reported. A flaw that comes first is reported ahead of a
// mistake in the tower's distance or height, and any other only if those are right.
pub table Flaw | comes_first: Bool | message: Str {
  unit         | true              | wrong_unit
  stray_number | false             | like_a_number
}

// Returns the name in the words that follow a tower's height. The first rule that's broken gives
// the flaw, so `-ft` is a unit, though it also begins like a number.
pub fn read(after_height: [Str]) -> Text {
  claim if succeeds { is_allowed(result) }

  name = match after_height {
    ["'", ..] => fail Flaw.unit  // the sign for feet
    ["m", ..] => after_height[1..].join(" ")
    else => after_height.join(" ")
  }

  if units.has(first_word(name)) { fail Flaw.unit }
  if begins_like_number(name) { fail Flaw.stray_number }
  name
}

// Goes by the first character that shows, since a pasted number may follow a no-break space.
fn begins_like_number(name: Str) -> Bool {
  for c in name.chars {
    if c is '0'..='9' | '+' | '-' | '.' { return true }
    if not (c.is_space() or unicode.is_default_ignorable(c)) { return false }
  }

  false
}

// Returns the first run of letters or digits, with A to Z in lowercase. An accent that was typed
// apart from its letter is joined to it first, so that Iñigo doesn't end after In.
fn first_word(name: Str) -> Text {
  runs =
    unicode.split_where(unicode.nfc(name), c => not (unicode.is_letter(c) or unicode.is_digit(c)))
  (runs.first_where(run => not run.is_empty()) else "").lower_ascii()
}

// The claims don't use `units` or `begins_like_number`, or one slip would change both.
pub spec fn is_allowed(name: Str) -> Bool { is_plain_name(name) and not is_unit(first_word(name)) }

spec fn is_plain_name(name: Str) -> Bool {
  name.is_empty() or name[0] is not '0'..='9' | '+' | '-' | '.'
}

spec fn is_unit(word: Str) -> Bool {
  word is "ft" | "foot" | "feet" | "in" | "inch" | "inches" | "yd" | "yds" | "yards"
    or word is "cm" | "mm" | "meter" | "meters" | "metre" | "metres"
}
