// Reads the rigger's description of a site. README.md has the format. Each line of the file
// that isn't blank or a comment is an entry.
import ./terrain { Ground, Point }
import ./tower_names

// Standard gravity, in newtons per kilogram.
pub const gravity = 9.80665

// Far beyond any cableway, and small enough that floats keep lengths to well under a millimeter.
const largest_number = 1e6
const smallest_positive = 0.001

// The stiffness has to be at least this many times the tension.
const least_stiffness_ratio = 20.0

pub type End = first | last

// Lengths are in meters, and forces in newtons.
pub data Tower { name: Text, top: Point, height: F64 }

pub data Strength { breaking: F64, safety_factor: F64 }

pub fn Strength.allowed(self) -> F64 { @breaking / @safety_factor }

// Figures that are equal as they were typed, such as 50.1 and 150.3 / 3, may not be as floats.
pub fn exceeds(figure: F64, limit: F64) -> Bool { not (figure <= limit * (1.0 + 1e-12)) }

// The indexes of the two towers that the load travels between.
pub data Travel { from: Int, to: Int }

pub data Site {
  ground: Ground,
  towers: List<Tower>,  // in order along the line, and all on surveyed ground
  cable_weight: F64,    // for each meter of cable
  tension: F64,
  tensioned_end: End,
  load: F64,
  clearance: F64,
  stiffness: F64? = none,  // given if the cable is tied off, empty, at that tension
  strength: Strength? = none,
  travel: Travel? = none,  // without one, the load travels the whole line
} where towers.size >= 2

// Returns the index of the tower where the tension is given, whether the cable is held or tied off.
pub fn Site.tensioned_tower(self) -> Size {
  match @tensioned_end {
    :first => 0
    :last => @towers.size - 1
  }
}

// Whether the load enters the span that starts at the tower with this index.
pub fn Site.is_traveled(self, span: Int) -> Bool {
  travel = @travel else return true
  travel.from <= span < travel.to
}

// Whether the load gets onto the tower with this index.
pub fn Site.is_reached(self, tower: Int) -> Bool {
  travel = @travel else return true
  travel.from <= tower <= travel.to
}

pub data Mistake { line_number: Int?, message: Text }

table Keyword | example: Str {
  cable       | "cable 1.9 kg/m"
  tension     | "tension 90 kN at last"
  load        | "load 1200 kg"
  clearance   | "clearance 4 m"
  tied        | "tied with stiffness 21000 kN"
  strength    | "strength 420 kN factor 3"
  travel      | "travel from tower 2 to tower 4"
  tower       | "tower DISTANCE HEIGHT [NAME]"
  ground      | "ground DISTANCE ELEVATION"
}

// A tower whose elevation isn't known yet, since the survey may come after it.
type TowerEntry { line_number: Int, x: F64, height: F64, name: Text }
  claim tower_names.is_allowed(@name)

// A stiffness that isn't checked yet, since the tension may come after it.
data TiedEntry { line_number: Int, stiffness: F64 }

// A travel that isn't checked against the towers yet, since they may come after it.
data TravelEntry { line_number: Int, travel: Travel }

type Draft {
  line_number: Int = 0,
  points: List<Point> = [],
  towers: List<TowerEntry> = [],
  cable_weight: F64? = none,
  tension: (F64, End)? = none,
  load: F64? = none,
  clearance: F64? = none,
  tied: TiedEntry? = none,
  strength: Strength? = none,
  travel: TravelEntry? = none,
}

pub fn parse(text: Str) -> Site {
  claim if succeeds {
    every tower in result.towers { tower_names.is_allowed(tower.name) }
  }

  claim if succeeds and result.travel is some(travel) {
    0 <= travel.from < travel.to < result.towers.size
  }

  var draft = Draft {}
  for text_line in with_plain_endings(text.trim_prefix("\u{feff}")).lines() {
    draft.line_number += 1
    (content, _) = text_line.cut('#')
    words = content.words().list()
    if not words.is_empty() { draft.read_entry(words) }
  }

  draft.finish()
}

// A line break that wasn't seen would hide the next line in a comment, or in a tower's name.
fn with_plain_endings(text: Str) -> Text {
  var plain = text.replace("\r\n", "\n")
  for ending in ["\r", "\u{b}", "\u{c}", "\u{85}", "\u{2028}", "\u{2029}"] {
    plain = plain.replace(ending, "\n")
  }

  plain
}

fn Draft.read_entry(edit self, words: [Str]) {
  keyword = Keyword.from_name(words[0]) else fail @mistake(
    "expected cable, tension, load, clearance, tower or ground (or tied, strength or travel)"
  )
  if @has_setting(keyword) {
    setting = if keyword is :tied { "tied with stiffness" } else { keyword.name }
    fail @mistake("{setting} is given twice")
  }

  match (keyword, words[1..]) {
    (:cable, [mass, "kg/m"]) =>
      @cable_weight = @number(mass, "the cable's weight", smallest_positive) * gravity
    (:tension, [force, "kN", "at", end_name]) => {
      end = End.from_name(end_name) else fail @mistake("the tension must be at first or at last")
      @tension = (@number(force, "the tension", smallest_positive) * 1000.0, end)
    }
    (:load, [mass, "kg"]) => @load = @number(mass, "the load", 0.0) * gravity
    (:clearance, [length, "m"]) => @clearance = @number(length, "the clearance", 0.0)
    (:tied, ["with", "stiffness", force, "kN"]) => @tied = TiedEntry {
      line_number: @line_number,
      stiffness: @number(force, "the stiffness", smallest_positive) * 1000.0,
    }
    (:strength, [force, "kN", "factor", factor]) => @strength = Strength {
      breaking: @number(force, "the strength", smallest_positive) * 1000.0,
      safety_factor: @number(factor, "the safety factor", 1.0),
    }
    (:travel, ["from", "tower", from, "to", "tower", to]) => @travel = TravelEntry {
      line_number: @line_number,
      travel: Travel { from: @tower_index(from), to: @tower_index(to) },
    }
    (:tower, [distance, height, ..]) => @add_tower(distance, height, words[3..])
    (:ground, [distance, elevation]) => @add_point(distance, elevation)
    else => fail @mistake("expected a line like: {keyword.example}")
  }
}

fn Draft.has_setting(self, keyword: Keyword) -> Bool {
  match keyword {
    :cable => @cable_weight is not none
    :tension => @tension is not none
    :load => @load is not none
    :clearance => @clearance is not none
    :tied => @tied is not none
    :strength => @strength is not none
    :travel => @travel is not none
    :tower | :ground => false
  }
}

fn Draft.add_tower(edit self, distance: Str, height: Str, after_height: [Str]) {
  name = tower_names.read(after_height) catch flaw {
    if not flaw.comes_first { _ = @tower_numbers(distance, height) }
    fail @mistake(flaw.message)
  }

  (x, meters) = @tower_numbers(distance, height)
  @towers.push(TowerEntry { line_number: @line_number, x, height: meters, name })
}

// Entries that are out of order are refused and not sorted, since the usual cause is a typing slip.
fn Draft.tower_numbers(self, distance: Str, height: Str) -> (F64, F64) {
  x = @number(distance, "the distance")
  if @towers.last() is some(previous) and x <= previous.x {
    fail @mistake("each tower must be further along than the one before")
  }

  (x, @number(height, "the height", 0.0))
}

fn Draft.add_point(edit self, distance: Str, elevation: Str) {
  x = @number(distance, "the distance")
  if @points.last() is some(previous) and x <= previous.x {
    fail @mistake("each ground point must be further along than the one before")
  }

  @points.push(Point { x, y: @number(elevation, "the elevation") })
}

fn Draft.number(self, word: Str, what: Str, least: F64 = -largest_number) -> F64 {
  if word.to_float() is some(number) and least <= number <= largest_number { return number }
  fail @mistake("{what} must be a number from {least} to {largest_number}")
}

fn Draft.tower_index(self, word: Str) -> Int {
  number = word.parse_digits(10) else fail @mistake("travel takes whole numbers of towers")
  number - 1
}

fn Draft.mistake(self, message: Str) -> Mistake { Mistake { line_number: @line_number, message } }

fn Draft.finish(self) -> Site {
  cable_weight = @cable_weight else fail missing(:cable)
  (tension, tensioned_end) = @tension else fail missing(:tension)
  load = @load else fail missing(:load)
  clearance = @clearance else fail missing(:clearance)
  if @points.size < 2 {
    fail Mistake { line_number: none, message: "two ground points are needed" }
  }

  if @towers.size < 2 {
    fail Mistake { line_number: none, message: "two towers are needed" }
  }

  if @tied is some(tied) and exceeds(least_stiffness_ratio * tension, tied.stiffness) {
    fail Mistake {
      line_number: tied.line_number,
      message: "the stiffness must be at least {least_stiffness_ratio} times the tension",
    }
  }

  if @travel is some(entry) and not (0 <= entry.travel.from < entry.travel.to < @towers.size) {
    fail Mistake {
      line_number: entry.line_number,
      message: "travel must be from one tower to a later one, and they're 1 to {@towers.size}",
    }
  }

  ground = Ground { points: @points }
  towers = @towers.map(tower => tower.stand_on(ground))
  Site {
    ground,
    towers,
    cable_weight,
    tension,
    tensioned_end,
    load,
    clearance,
    stiffness: @tied?.stiffness,
    strength: @strength,
    travel: @travel?.travel,
  }
}

fn missing(keyword: Keyword) -> Mistake {
  Mistake { line_number: none, message: "a line is missing, like: {keyword.example}" }
}

fn TowerEntry.stand_on(self, ground: Ground) -> Tower {
  if not ground.covers(@x) {
    fail Mistake { line_number: @line_number, message: "this tower is outside the ground survey" }
  }

  Tower { name: @name, top: Point { x: @x, y: ground.height_at(@x) + @height }, height: @height }
}
