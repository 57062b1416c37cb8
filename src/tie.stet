// A cable that's tied off at both ends. A load draws cable from every span, and raises all the
// tensions alike, until the line holds as much unstretched cable as it did when it was empty.
import ./catenary { Arc }
import ./hyperbolic { Estimates }
import ./libm { Libm }
import ./search
import ./span { Shape, Span, Trouble }
import ./statics
import ./support { Loading }
import ./terrain { Point }

// In meters.
const length_tolerance = 1e-5

// As a share of the line's length. That's within 0.001 N for the stiffest cable.
const search_tolerance = 1e-12

// The spans have the tensions at which the cable was tied off, and `empty` is how each hung then.
pub data Tie { spans: List<Span>, empty: List<Arc>, stiffness: F64 }

// The whole line with the load at one place. Every tower's tension has grown by `rise`.
pub data Line { rise: F64, shapes: List<Shape> }

// Returns what acts on each tower.
pub fn Line.loadings(self) -> List<Loading> {
  claim @acts_as(result)

  List.filled_by(@shapes.size + 1, i => Loading {
    back: if i > 0 { @shapes[i - 1].right.pull_on_end() } else { none },
    onward: if i < @shapes.size { @shapes[i].left.pull_on_start() } else { none },
    rise: @rise,
  })
}

pub spec fn Line.acts_as(self, loadings: [Loading]) -> Bool {
  loadings.size == @shapes.size + 1
    and (every loading in loadings { identical(loading.rise, @rise) and loading.weight == 0.0 })
    and every i, shape in @shapes {
      identical(loadings[i].onward, shape.left.pull_on_start())
        and identical(loadings[i + 1].back, shape.right.pull_on_end())
    }
}

// Each span is in equilibrium with the same rise in tension, and only one has the load. Together
// they hold as much unstretched cable as the empty line, to 0.01 mm.
pub spec fn Tie.allows(self, line: Line, loaded: Int) -> Bool {
  line.shapes.size == @spans.size
    and (every i, shape in line.shapes {
      is_tightened(shape.span, @spans[i], line.rise, i == loaded)
    })
    and (
      cable_in(line.shapes.map(shape => shape.left), @stiffness)
        + cable_in(line.shapes.map(shape => shape.right), @stiffness)
        - cable_in(@empty, @stiffness)
    ).abs() <= 1e-5
}

pub spec fn is_tightened(tight: Span, span: Span, rise: F64, is_loaded: Bool) -> Bool {
  identical(tight.from, span.from)
    and identical(tight.to, span.to)
    and identical(tight.cable_weight, span.cable_weight)
    and identical(tight.from_tension, span.from_tension + rise)
    and identical(tight.to_tension, span.to_tension + rise)
    and identical(tight.load, if is_loaded { span.load } else { 0.0 })
}

pub spec fn cable_in(arcs: [Arc], stiffness: F64) -> F64 {
  last = arcs.last() else return 0.0
  cable_in(arcs[..arcs.size - 1], stiffness) + statics.unstretched(last, stiffness)
}

// Solves the line with the load at `load_x`, in the span whose index is `loaded`.
pub fn Tie.hang(self, loaded: Size, load_x: F64) -> Line {
  require loaded < @spans.size
  claim if succeeds {
    @allows(result, loaded) and result.shapes[loaded].load_x() == load_x
  }

  proposed = with Libm = Estimates {} { @propose(loaded, load_x) }
  @confirm(proposed, loaded, load_x)
}

// Hangs the line again by the C library, with the rise and the aims that were proposed.
fn Tie.confirm(self, proposed: Line, loaded: Size, load_x: F64) -> Line {
  require loaded < @spans.size
  claim if succeeds {
    @allows(result, loaded) and result.shapes[loaded].load_x() == load_x
  }

  var shapes = List<Shape>()
  for i in 0..@spans.size {
    invariant shapes.size == i and (i <= loaded or shapes[loaded].load_x() == load_x)
    invariant every at, shape in shapes {
      is_tightened(shape.span, @spans[at], proposed.rise, at == loaded)
    }

    (tight, x) = @tightened(i, proposed.rise, loaded, load_x)
    shapes.push(tight.hang_aimed(proposed.shapes[i].left.start.value, x))
  }

  length = @unstretched_length(shapes.map(shape => shape.left))
    + @unstretched_length(shapes.map(shape => shape.right))
  if not ((length - @unstretched_length(@empty)).abs() <= length_tolerance) {
    fail Trouble.wrong_length(load_x)
  }

  Line { rise: proposed.rise, shapes }
}

fn Tie.unstretched_length(self, arcs: [Arc]) -> F64 {
  claim identical(result, cable_in(arcs, @stiffness))

  var length = 0.0
  for i, arc in arcs {
    invariant identical(length, cable_in(arcs[..i], @stiffness))

    length += arc.unstretched_length(@stiffness)
  }

  length
}

// Returns span i with its tensions raised, and where its two arcs are to meet.
fn Tie.tightened(self, i: Int, rise: F64, loaded: Size, load_x: F64) -> (Span, F64) {
  span = @spans[i]
  tight = Span {
    ..span,
    from_tension: span.from_tension + rise,
    to_tension: span.to_tension + rise,
  }

  if i == loaded { (tight, load_x) } else { (Span { ..tight, load: 0.0 }, span.from.x) }
}

// The tighter the line is, the less cable it holds, so only one rise will do.
fn Tie.propose(self, loaded: Size, load_x: F64) -> Line {
  greatest = @greatest_empty_tension()
  tolerance = search_tolerance * @spans.sum(span => distance(span.from, span.to))
  empty_slack = @empty.sum(arc => @slack([arc]))
  rise = search.rising_root(greatest, @stiffness - greatest, tolerance, tried => {
    shapes = @hang_with_rise(tried, loaded, load_x)
    empty_slack - shapes.sum(shape => @slack([shape.left, shape.right]))
  }) else fail Trouble.overstretched(load_x)

  Line { rise, shapes: @hang_with_rise(rise, loaded, load_x) }
}

fn Tie.greatest_empty_tension(self) -> F64 {
  @spans.map(span => span.greatest_tension()).max() else panic("there's a span")
}

// Returns the indexes of the spans where the tension reaches the stiffness, given that it does
// somewhere. If the empty cable's does, those are the spans where it's that great. If it takes the
// load, every tension rises alike, so it first gets there where the empty cable's is greatest.
pub fn Tie.overstretched_spans(self) -> List<Int> {
  least_to_reach = min(@stiffness, @greatest_empty_tension())
  var indexes = List<Int>()
  for i, span in @spans {
    if span.greatest_tension() >= least_to_reach { indexes.push(i) }
  }

  indexes
}

fn Tie.hang_with_rise(self, rise: F64, loaded: Size, load_x: F64) -> List<Shape> {
  List.filled_by(@spans.size, i => {
    (tight, x) = @tightened(i, rise, loaded, load_x)
    tight.hang(x)
  })
}

// How much more cable a span's arcs hold than the straight line between their ends. Unlike their
// length, this hardly changes if they miss the tower by a hair.
fn Tie.slack(self, arcs: [Arc]) -> F64 {
  @unstretched_length(arcs) - distance(arcs[0].from, arcs[arcs.size - 1].to)
}

fn distance(from: Point, to: Point) -> F64 { (to.x - from.x).hypot(to.y - from.y) }
