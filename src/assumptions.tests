// The assumptions that end each kind of report. They're typed out here, and mustn't be taken from
// wording.stet, or one slip would change both.

pub const held = "{held_stretch}\n{friction}\n{no_wind_ice_or_factor}\n{clearance}"
pub const tied = "{tied_stretch}\n{friction}\n{no_wind_ice_or_factor}\n{clearance}"
pub const held_with_strength = "{held_stretch}\n{friction}\n{no_wind_or_ice}\n{clearance}"
pub const tied_with_strength = "{tied_stretch}\n{friction}\n{no_wind_or_ice}\n{clearance}"

const held_stretch = """
  Stretch: none. The tension is held at one end, as by a counterweight that takes up any slack.
  A cable that's tied off at both ends gets tighter under load, and pulls harder than shown.
  It can then lift off a tower that passes here.
  """

const tied_stretch = """
  Stretch: in proportion to tension. The cable is tied off empty, and keeps its weight per meter.
  Cold, or friction at the towers, can make it pull harder than shown.
  Heat, or an anchor that gives, can make it hang lower than shown.
  """

const friction = """
  Friction: none. The cable slides freely over each tower, and is fastened at the end towers.
  One load rolls on the cable, held by a haul rope whose weight and pull on towers are left out.
  A load that grips the cable can hang lower than shown.
  """

const no_wind_ice_or_factor =
  "Nothing swings or bounces, the towers don't bend, and there's no wind, ice or safety factor."

const no_wind_or_ice =
  "Nothing swings or bounces, the towers don't bend, and there's no wind or ice."

const clearance = """
  Clearance is straight down from the cable, so it has to include the depth of the load.
  The ground runs straight from each survey point to the next.
  """
