// Reads the drawing's labels back in pixels, apart from the code that measures and places them.
import random
import ./dejavu
import ./drawing
import ./hyperbolic { Estimates }
import ./libm { Libm }
import ./plan { Plan }
import ./sample_sites
import ./site
import ./svg_reader { Mark }
import ./terrain { Point }
import ./wording

with Libm = Estimates {}

data Ink { left: F64, right: F64, top: F64, bottom: F64 }

fn Mark.has_class(self, class: Str) -> Bool { @style.words().has(class) }

fn Mark.font_size(self) -> F64 {
  if @has_class("verdict") { 18.0 } else if @has_class("tick") { 11.0 } else { 13.0 }
}

// `rise` and `fall` are how far it reaches from its baseline, as shares of the font size.
fn Mark.ink_of(self, width: F64, rise: F64, fall: F64) -> Ink {
  share = if @has_class("middle") { 0.5 } else if @has_class("end") { 1.0 } else { 0.0 }
  Point { x, y } = @points[0]
  left = x - share * width
  Ink { left, right: left + width, top: y - rise * @font_size(), bottom: y + fall * @font_size() }
}

// A character is taken as 0.6 of the font size wide, and one font size high.
fn ink(text: Mark) -> Ink {
  text.ink_of(0.6 * text.font_size() * F64(text.words.char_count()), 1.0, 0.0)
}

fn dejavu_ink(text: Mark) -> Ink {
  is_bold = ["verdict", "heading", "bad"].any(class => text.has_class(class))
  text.ink_of(dejavu.width(text.words, text.font_size(), is_bold), 0.77, 0.24)
}

fn is_apart(a: Ink, b: Ink) -> Bool {
  a.right <= b.left or b.right <= a.left or a.bottom <= b.top or b.bottom <= a.top
}

// Lists the judged words that run off the page, or over any others.
fn unreadable(svg: Str, measure: fn(Mark) -> Ink, is_judged: fn(Mark) -> Bool) -> List<Text> {
  page = svg_reader.page_size(svg)
  texts = svg_reader.marks(svg).filter(mark => mark.tag == "text")
  inks = texts.map(text => measure(text))
  var faults = List<Text>()
  for i, text in texts {
    if not is_judged(text) { continue }
    own = inks[i]
    if not (0.0 <= own.left and own.right <= page.x and 0.0 <= own.top and own.bottom <= page.y) {
      faults.push("{text.words} is off the page")
    }

    for j, other in inks {
      if i != j and not is_apart(own, other) { faults.push("{text.words} is on {texts[j].words}") }
    }
  }

  faults
}

test "the labels of towers that stand close aren't written over one another" {
  text = each(sample_sites.landing, sample_sites.anchored)
  expect_legible(plan.solve(site.parse(text)))
}

// Two to seven towers, from a millimeter to 500 m apart, with names of up to 200 characters. Some
// of these lines lift off, and some lie on the ground.
fn random_plan(seed: u32) -> Plan {
  var rng = random.new(seed), x = 0.0, elevation = 0.0
  var text = "cable 2 kg/m\ntension 150 kN at first\nload 500 kg\nclearance 4 m\n"
  height = 150.0.pow(rng.float())
  for _ in 0..2 + rng.below(6) {
    name = "é".repeat(rng.below([1, 1, 12, 12, 30, 201][rng.below(6)]))
    text.add("ground {x} {elevation}\ntower {x} {height} {name}\n")
    length = [0.001, 1.0, 5.0, 50.0][rng.below(4)] * (1.0 + 9.0 * rng.float())
    x += length
    elevation += length * (rng.float() - 0.5)
  }

  plan.solve(site.parse(text))
}

fn tower_tops(marks: [Mark]) -> List<Point> {
  marks.filter(mark => mark.style is "tower" | "lifted").map(post => post.points[1])
}

fn is_at(point: Point, x: F64, y: F64) -> Bool {
  point.x.is_near(x, 0.02) and point.y.is_near(y, 0.02)
}

// Expects each tower's force under its name, and both over the tower or at the end of its leader.
fn expect_towers_told_apart(solved: Plan, marks: [Mark]) {
  leaders = marks.filter(mark => mark.style == "leader").map(mark => mark.points)
  for i, top in tower_tops(marks) {
    words = wording.tower_name(solved.site, i)
    at = marks.find_where(mark => mark.style.starts_with("middle") and mark.words == words)
      else panic("tower {words} has no name")
    (name, force) = (marks[at].points[0], marks[at + 1].points[0])
    (_, greatest) = solved.supports[i].range(total => total.magnitude())
    expect marks[at + 1].words.starts_with("{wording.kilonewtons(greatest)} kN")
    expect is_at(force, name.x, name.y + 16.0)
    expect is_at(force, top.x, top.y - 30.0) or leaders.any(leader => {
      is_at(leader[0], top.x, top.y) and is_at(leader[leader.size - 1], force.x, force.y + 4.0)
    })
  }

  // The leaders keep the towers' order, and none runs through any words.
  expect leaders.map(leader => leader[leader.size - 1].x).is_sorted()
  inks = marks.filter(mark => mark.tag == "text").map(text => ink(text))
  for leader in leaders {
    for i in 1..leader.size {
      for step in 0..=50 {
        share = F64(step) / 50.0
        x = leader[i - 1].x + share * (leader[i].x - leader[i - 1].x)
        y = leader[i - 1].y + share * (leader[i].y - leader[i - 1].y)
        expect inks.all(words => is_apart(words, Ink { left: x, right: x, top: y, bottom: y }))
      }
    }
  }
}

// Expects each span's clearance between its towers, and beside the span's name unless it's under
// its dot in a span that's wide enough for it.
fn expect_spans_told_apart(solved: Plan, marks: [Mark]) {
  tops = tower_tops(marks)
  dots = marks.filter(mark => mark.tag == "circle").map(dot => dot.points[0])
  figures = marks.filter(mark => mark.style.starts_with("middle") and mark.words.ends_with(" m"))
  expect figures.map(figure => figure.words)
    == solved.spans.map(span => "{wording.clearance(span.clearance.worst.y)} m")
  for i, figure in figures {
    spot = figure.points[0]
    expect tops[i].x <= spot.x <= tops[i + 1].x
    Ink { left, right, .. } = ink(figure)
    is_under_dot = spot.y.is_near(dots[dots.size - figures.size + i].y + 19.0, 0.02)
    is_named = marks.any(mark => {
      mark.words == "span {i + 1}-{i + 2}" and is_at(mark.points[0], right + 4.0, spot.y)
    })

    expect is_named or (is_under_dot and right - left <= tops[i + 1].x - tops[i].x + 0.02)
  }
}

fn expect_legible(solved: Plan) {
  svg = drawing.draw(solved)
  marks = svg_reader.marks(svg)

  // One axis number may touch another.
  expect unreadable(svg, ink, text => not text.has_class("tick")) == []
  expect_towers_told_apart(solved, marks)
  expect_spans_told_apart(solved, marks)
}

test "each label can be read and told apart, however close the towers stand" (seed: u32) {
  expect_legible(random_plan(seed))
}

test "each label can be read and told apart, wherever the load travels" (seed: u32) {
  whole = random_plan(seed).site
  var rng = random.new(seed)
  to = 1 + rng.below(whole.towers.size - 1)
  expect_legible(plan.solve(site.Site { ..whole, travel: site.Travel { from: rng.below(to), to } }))
}

// Returns the numbers of the towers that have a leader.
fn moved_towers(solved: Plan) -> List<Int> {
  marks = svg_reader.marks(drawing.draw(solved))
  tops = tower_tops(marks)
  leaders = marks.filter(mark => mark.style == "leader")
  leaders.map(leader => 1 + (tops.find(leader.points[0]) else panic("a leader has no tower")))
}

test "only the labels of crowded towers are moved" {
  (text, moved): (Str, List<Int>) = each(
    (sample_sites.troubled, []),
    (sample_sites.landing, [1, 2, 3]),
    (sample_sites.anchored, [1, 2, 4, 5]),
  )
  expect moved_towers(plan.solve(site.parse(text))) == moved
}

test "with no crowded towers, the chart stays right under its heading" {
  marks = svg_reader.marks(drawing.draw(plan.solve(site.parse(sample_sites.troubled))))
  expect marks.filter(mark => mark.style == "grid")[0].points[1].y == 120.0
}

fn on_level_ground(towers: Str) -> Plan {
  settings = "cable 2 kg/m\ntension 150 kN at first\nload 500 kg\nclearance 4 m"
  plan.solve(site.parse("{settings}\nground 0 0\nground 800 0\n{towers}"))
}

test "a label that's in the way of another tower's leader is moved too" {
  solved = on_level_ground("tower 0 14\ntower 390 14\ntower 400 14\ntower 420 30\ntower 800 14")
  expect moved_towers(solved) == [2, 3, 4]
}

test "a long name at either end stays on the page" {
  name = "x".repeat(each(20, 40, 300))
  towers = each("tower 0 14 {name}\ntower 200 14", "tower 0 14\ntower 200 14 {name}")
  expect_legible(on_level_ground(towers))
}

test "a clearance at the foot of the graph isn't written over the axis's numbers" {
  expect_legible(on_level_ground("tower 0 1\ntower 200 1"))
}

test "the page grows to hold the labels of thirty towers in one place" {
  towers = List.filled_by(30, i => "tower {F64(i) / 1000.0} 14 Post {i}\n").join("")
  expect_legible(on_level_ground(towers + "tower 800 14"))
}

// Also expects all that holds a tower's name to be clear as it's really shown.
fn expect_names_legible(solved: Plan) {
  expect unreadable(drawing.draw(solved), dejavu_ink, text => text.words.contains(" (")) == []
  expect_legible(solved)
}

test "names in capitals aren't written over one another" {
  expect_names_legible(plan.solve(site.parse(sample_sites.capitals)))
}

// Returns a name that's all Ws, all of another character, all capitals, or a mix of any.
fn random_name(size: Int, edit rng: random.Rng) -> Text {
  all = dejavu.name_characters
  one = rng.below(all.size)
  choices = ["W", all[one..=one], all.upper_ascii(), all][rng.below(4)].char_list()
  List.filled_by(size, _ => "{choices[rng.below(choices.size)]}").join("")
}

test "each name can be read as it's really shown, whatever its letters" (seed: u32) {
  var rng = random.new(seed), named = random_plan(seed).site
  for edit tower in named.towers { tower.name = random_name(tower.name.char_count(), edit rng) }

  // These put more names in the drawing's sentences.
  named.strength = site.Strength { breaking: 420e3, safety_factor: 3.0 }
  if rng.below(2) == 0 {
    named.travel = site.Travel { from: 0, to: named.towers.size - 1 }
  }

  expect_names_legible(plan.solve(named))
}

test "a long name of any one character stays on the page, in bold too" {
  name = "{each(dejavu.name_characters.char_list())}".repeat(300)
  expect_names_legible(on_level_ground("tower 0 30 T{name}\ntower 20 5\ntower 40 30"))
  expect_names_legible(on_level_ground("tower 0 30\ntower 20 5 T{name}\ntower 40 30"))
}
