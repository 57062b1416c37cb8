// The sentences and numbers that the report and the drawing share.
import printf
import ./flags { Stretch }
import ./hyperbolic { Fault }
import ./plan { Plan }
import ./site { Site, Strength, Travel, gravity }
import ./span { Trouble }
import ./support
import ./unsolved { Problem }

const overloaded = "OVERLOADED: the tension is more than the cable's strength allows."

const held_stretch: List<Text> = [
  "Stretch: none. The tension is held at one end, as by a counterweight that takes up any slack.",
  "A cable that's tied off at both ends gets tighter under load, and pulls harder than shown.",
  "It can then lift off a tower that passes here.",
]

const tied_stretch: List<Text> = [
  "Stretch: in proportion to tension. The cable is tied off empty, and keeps its weight per meter.",
  "Cold, or friction at the towers, can make it pull harder than shown.",
  "Heat, or an anchor that gives, can make it hang lower than shown.",
]

pub fn assumptions(site: Site) -> List<Text> {
  left_out = if site.strength is none { "wind, ice or safety factor" } else { "wind or ice" }
  stretch = if site.stiffness is none { held_stretch } else { tied_stretch }
  stretch + [
    "Friction: none. The cable slides freely over each tower, and is fastened at the end towers.",
    "One load rolls on the cable, held by a haul rope whose weight and pull on towers are left out.",
    "A load that grips the cable can hang lower than shown.",
    "Nothing swings or bounces, the towers don't bend, and there's no {left_out}.",
    "Clearance is straight down from the cable, so it has to include the depth of the load.",
    "The ground runs straight from each survey point to the next.",
  ]
}

pub fn inputs(site: Site) -> Text {
  rigged = if site.stiffness is none { "held" } else { "tied off" }
  tensioned = tower_name(site, site.tensioned_tower())
  var text = "Cable {plain(site.cable_weight / gravity)} kg/m, "
    + "{rigged} at {plain(site.tension / 1000.0)} kN at tower {tensioned}. "
    + "Load {plain(site.load / gravity)} kg. Clearance {plain(site.clearance)} m."
  if site.stiffness is some(stiffness) { text.add(" Stiffness {plain(stiffness / 1000.0)} kN.") }
  if site.strength is some(Strength { breaking, safety_factor }) {
    text.add(" Strength {plain(breaking / 1000.0)} kN, safety factor {plain(safety_factor)}.")
  }

  if site.travel is some(Travel { from, to }) {
    text.add(
      " The load travels from tower {tower_name(site, from)} to tower {tower_name(site, to)}."
    )
  }

  text
}

pub fn verdict(plan: Plan) -> Str {
  if plan.passes() {
    "PASSES: the cable keeps its clearance everywhere, and stays on every tower."
  } else {
    "FAILS: this line can't be rigged as planned."
  }
}

// Returns a sentence for each low stretch, for each tower that the cable lifts off, and for an
// overload.
pub fn warnings(plan: Plan) -> List<Text> {
  claim every i, solved in plan.spans {
    every stretch in solved.clearance.low_stretches { result.has(too_low(i, stretch)) }
  }

  claim every i, tower in plan.supports {
    tower.is_end or support.is_pressed_down(tower) or result.has(lift_off(plan, i))
  }

  claim plan.is_strong_enough() or result.has(overloaded)

  var sentences = List<Text>()
  for i, solved in plan.spans {
    for stretch in solved.clearance.low_stretches { sentences.push(too_low(i, stretch)) }
  }

  for i, tower in plan.supports {
    if tower.lifts_off() { sentences.push(lift_off(plan, i)) }
  }

  spec earlier = sentences
  if plan.is_overloaded() { sentences.push(overloaded) }
  prove every sentence in earlier { sentences.has(sentence) }
  sentences
}

fn too_low(span_index: Int, stretch: Stretch) -> Text {
  // Rounding outward keeps all of the stretch inside what's printed.
  from = fixed((stretch.from * 10.0).floor() / 10.0, 1)
  to = fixed((stretch.to * 10.0).ceil() / 10.0, 1)
  "TOO LOW: span {span_name(span_index)}, from {from} m to {to} m."
}

fn lift_off(plan: Plan, i: Int) -> Text {
  (_, uplift) = plan.supports[i].range(force => force.y)
  "LIFT-OFF: the cable lifts off tower {tower_name(plan.site, i)}. "
    + "The figures assume that it's held down there, against {kilonewtons(uplift)} kN."
}

// Returns a sentence for each end tower that's pulled upward, which is usual at the foot of a hill,
// and then one for the greatest tension if the site calls for it.
pub fn notes(plan: Plan) -> List<Text> {
  var sentences = List<Text>()
  for i, tower in plan.supports {
    if not (tower.is_end and tower.is_pulled_up()) { continue }
    (_, uplift) = tower.range(force => force.y)
    sentences.push(
      "Note: the cable pulls end tower {tower_name(plan.site, i)} "
        + "upward, by up to {kilonewtons(uplift)} kN."
    )
  }

  if plan.site.stiffness is not none or plan.site.strength is not none {
    sentences.push(greatest_tension(plan))
  }

  sentences
}

fn greatest_tension(plan: Plan) -> Text {
  i = plan.highest_tower()
  var text = "Greatest tension: {kilonewtons(plan.supports[i].greatest_tension())} kN "
    + "at tower {tower_name(plan.site, i)}."
  if plan.site.strength is some(strength) {
    text.add(" Allowed: {kilonewtons(strength.allowed())} kN.")
  }

  text
}

pub fn problem(site: Site, found: Problem) -> Text {
  match found {
    :span(i, reason) => "{unsolved_span(site, i)}: {trouble(reason)}"
    :arithmetic(i, reason) => "{unsolved_span(site, i)}: {fault(reason)}"
    :unbalanced_tower(i) => "the forces don't balance at tower {tower_name(site, i)}"
  }
}

fn unsolved_span(site: Site, i: Int) -> Text {
  "span {span_name(i)}, from tower {tower_name(site, i)} to {tower_name(site, i + 1)}, won't solve"
}

fn trouble(reason: Trouble) -> Text {
  match reason {
    :no_tension => "the cable's own weight uses up all of the tension on the way down"
    :cable_too_heavy => "the tension is too low to hold up even the empty cable"
    :load_too_heavy(x) => "the tension is too low to hold up the load at {fixed(x, 1)} m"
    :unbalanced(x) => "the forces don't balance with the load at {fixed(x, 1)} m"
    :overstretched(x) =>
      "the line's greatest tension reaches the cable's stiffness with the load at {fixed(x, 1)} m"
    :wrong_length(x) => "the cable's length doesn't add up with the load at {fixed(x, 1)} m"
  }
}

fn fault(reason: Fault) -> Text {
  match reason {
    :out_of_range(_) => "it's too near to vertical to work out"
    :wrong_cosh_or_sinh(x) => "the C library gave a wrong cosh or sinh of {x}"
    :wrong_asinh(x) => "the C library gave a wrong asinh of {x}"
  }
}

pub fn tower_name(site: Site, i: Int) -> Text {
  name = printf.replace_control_chars(site.towers[i].name)
  if name.is_empty() { "{i + 1}" } else { "{i + 1} ({name})" }
}

pub fn span_name(i: Int) -> Text { "{i + 1}-{i + 2}" }

// Rounds down, so that a clearance is never overstated.
pub fn clearance(meters: F64) -> Text { fixed((meters * 100.0).floor() / 100.0, 2) }

pub fn kilonewtons(newtons: F64) -> Text { fixed(newtons / 1000.0, 2) }

// Adding zero turns -0 into 0.
pub fn fixed(number: F64, places: Int) -> Text { (number.round_to(places) + 0.0).to_fixed(places) }

// Gives a number back as it was typed, without what a change of units has added to it.
pub fn plain(number: F64) -> Text { (number.round_to(6) + 0.0).without_exponent() }

expect [3.999, 4.0, -0.001].map(meters => clearance(meters)) == ["3.99", "4.00", "-0.01"]
expect kilonewtons(-0.4) == "0.00"
expect plain(1.9 * gravity / gravity) == "1.9"
