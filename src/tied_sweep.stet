// Moves the load along a span of a tied-off line, where the tension changes as it goes.
//
// The cable's angle at a tower no longer fixes it. But a catenary from a tower is lower all the way
// both for a steeper start and for a greater scale. So between two positions of the load, the cable
// is above the catenary that has the steeper of their starts and the greater of their scales.
part of sweep

import ./extremes
import ./hyperbolic { Estimates }
import ./libm { Libm }

// How near the positions come to each extreme: of a force in newtons, and of what an angle or a
// scale does to the cable's height in meters. The margins are far wider.
const force_tolerance = 0.1
const height_tolerance = margin / 10.0

pub data TiedSpan { tie: Tie, index: Size }

// The positions also include those of the greatest scales, the greatest tension, and the least and
// the greatest forces on every tower of the line.
pub fn Sweep.along_tied(tied: TiedSpan) -> Sweep {
  require tied.index < tied.tie.spans.size
  require tied.tie.spans[tied.index].from.x < tied.tie.spans[tied.index].to.x
  claim if succeeds {
    identical(result.span, tied.tie.spans[tied.index]) and identical(result.kind, :tied(tied))
  }

  span = tied.tie.spans[tied.index]
  kind = Kind.tied(tied)
  ends: List<Position> = [solve(span, kind, span.from.x), solve(span, kind, span.to.x)]
  var sweep = Sweep { span, kind, positions: ends }
  extremes.explore(span.from.x, span.to.x, first_steps, x => {
    sweep.add([x])
    figures(sweep.positions[sweep.index_of(x)])
  })

  sweep
}

// Returns the index of the first position that isn't before x.
pub fn Sweep.index_of(self, x: F64) -> Size {
  @positions.partition_point(position => position.load_x() < x)
}

// Returns each figure whose low points matter, in units of its tolerance.
fn figures(position: Position) -> List<F64> {
  shape = position.shape
  run = shape.span.to.x - shape.span.from.x
  chord = run.hypot(shape.span.to.y - shape.span.from.y)
  angles = [start_angle(shape), end_angle(shape), run / shape.left.scale, run / shape.right.scale]

  var forces: List<F64> = [-position.loadings[0].rise]
  for loading in position.loadings {
    total = loading.total()
    forces.extend([total.x, -total.x, total.y, -total.y, -total.magnitude()])
  }

  angles.map(angle => angle * chord / height_tolerance)
    + forces.map(force => force / force_tolerance)
}

// Two catenaries that the cable stays above for a run of positions: one from the first tower to the
// load, and one back from the second. Each has its `from` and its `start` at its tower.
data Bound { left: Arc, right: Arc }

fn Bound.of(shape: Shape) -> Bound {
  Bound {
    left: shape.left,
    right: Arc { ..shape.right, from: shape.right.to, start: shape.right.end },
  }
}

fn Bound.join(self, other: Bound) -> Bound {
  left = if @left.start.value < other.left.start.value { @left } else { other.left }
  right = if @right.start.value > other.right.start.value { @right } else { other.right }
  Bound {
    left: Arc { ..left, scale: max(@left.scale, other.left.scale) },
    right: Arc { ..right, scale: max(@right.scale, other.right.scale) },
  }
}

// Level 0 has a bound for each cell, and each level above joins pairs of the one below.
data Bounds { levels: List<List<Bound>> }

fn Bounds.of(positions: [Position]) -> Bounds {
  each_own = positions.map(position => Bound.of(position.shape))
  var levels: List<List<Bound>> = [
    List.filled_by(each_own.size - 1, i => each_own[i].join(each_own[i + 1])),
  ]
  while levels[levels.size - 1].size > 1 {
    levels.push(levels[levels.size - 1].chunks(2).map(pair => pair[0].join(pair[pair.size - 1])))
  }

  Bounds { levels }
}

// One of a bound's two catenaries, and a tangent that's under it across some cell.
data Lead { level: Int, index: Int, is_left: Bool, tangent: Segment }

fn Bounds.lead(self, level: Int, index: Int, is_left: Bool, from_x: F64, to_x: F64) -> Lead {
  bound = @levels[level][index]
  Lead {
    level,
    index,
    is_left,
    tangent: tangent_under(if is_left { bound.left } else { bound.right }, from_x, to_x),
  }
}

// Returns the single cells' bounds that are lowest over each end of the cell `own`. A whole run of
// cells is passed over if its bound is no lower than those that were found.
fn Bounds.lowest(self, own: Int, from_x: F64, to_x: F64) -> [Lead; 2] {
  var at_from = @lead(0, own, false, from_x, to_x), at_to = @lead(0, own, true, from_x, to_x)
  var leads = [true, false].map(is_left => @lead(@levels.size - 1, 0, is_left, from_x, to_x))
  while leads.pop() is some(lead) {
    lowers_from = lead.tangent.from.y < at_from.tangent.from.y - height_tolerance
    lowers_to = lead.tangent.to.y < at_to.tangent.to.y - height_tolerance
    if lead.level == 0 {
      if lowers_from { at_from = lead }
      if lowers_to { at_to = lead }
    } else if lowers_from or lowers_to {
      leads += @halves(lead, own).sorted_by(half => -half.tangent.from.y)
    }
  }

  [at_from, at_to]
}

// The cable from the first tower is over a cell only while the load is in it or beyond it, and
// likewise from the second. So this leaves out a half that's all on the wrong side.
fn Bounds.halves(self, whole: Lead, own: Int) -> List<Lead> {
  level = whole.level - 1
  var halves = List<Lead>()
  for index in 2 * whole.index..min(2 * whole.index + 2, @levels[level].size) {
    is_over = if whole.is_left { index >= (own >> level) } else { index <= (own >> level) }
    if is_over {
      halves.push(@lead(level, index, whole.is_left, whole.tangent.from.x, whole.tangent.to.x))
    }
  }

  halves
}

fn Sweep.tied_cell(self, own: Int, bounds: Bounds) -> Cell {
  claim if succeeds { @is_over_cell(result.floor, own) }

  (from_x, to_x) = @cell_ends(own)
  chosen = with Libm = Estimates {} { bounds.lowest(own, from_x, to_x) }
  floor = floor_under(
    bounds.lead(0, chosen[0].index, chosen[0].is_left, from_x, to_x).tangent,
    bounds.lead(0, chosen[1].index, chosen[1].is_left, from_x, to_x).tangent,
  )

  near = chosen.flat_map(lead => [lead.index, lead.index + 1])
  doubts = with Libm = Estimates {} { near.map(i => @doubt(i, floor)) }
  witness = near[doubts.find_min_by(doubt => doubt) else panic("a cell has two ends")]

  // The doubt comes from the widths of this cell and of those that gave its floor, so the widest
  // are halved. Always halving this one would go on for as long as another is to blame.
  sources = [own, chosen[0].index, chosen[1].index].map(i => @cell_ends(i))
  widest = sources.map(((from, to)) => to - from).max() else panic("there's a source")
  wide = sources.filter(((from, to)) => to - from > widest / 3.0)
  Cell {
    floor,
    witness,
    doubt: @doubt(witness, floor),
    to_solve: wide.flat_map(((from, to)) => halfway(from, to)),
  }
}

fn Sweep.tied_lowest_points(self) -> List<Point> {
  var points = @positions.map(position => position.shape.left.to)
  for i, cell in @cells() {
    for edit point in points[i..i + 2] {
      point.y = min(point.y, @positions[cell.witness].shape.height_at(point.x))
    }
  }

  points
}
