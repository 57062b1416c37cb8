// Finds a span's worst clearance and its low stretches, by solving for more positions of the load
// wherever the floor under the cable is too rough to tell.
part coverage, pinpoint

import ./flags { Gap, Stretch }
import ./span { Shape }
import ./sweep { Cell, Sweep }
import ./terrain { Ground, Point, Segment }

// In meters: how far the clearance that's found may be under the real one.
pub const precision = 0.005

pub data Clearance {
  worst: Point,  // its y is the gap, which is negative if the cable would be in the ground
  at: F64,       // the distance that she's told it's at
  shape: Shape,  // how the span hangs then
  low_stretches: List<Stretch>,
  basis: ProofOnly<List<Measured>>,  // the cells that these were found from
}

// Where the worst clearance goes on a graph of the gaps.
pub fn Clearance.mark(self) -> Point { Point { x: @at, y: @worst.y } }

// A cell with its floor's gaps to the ground, and the least and the greatest of them.
pub data Measured { cell: Cell, gaps: List<Gap>, least: F64, greatest: F64 }

// The cells' floors reach from one distance to the other, and each was measured against the ground.
pub spec fn is_surveyed(cells: [Measured], from_x: F64, to_x: F64, ground: Ground) -> Bool {
  terrain.reaches(cells.map(measured => measured.cell.floor), from_x, to_x)
    and every measured in cells { ground.is_graph_under(measured.cell.floor, measured.gaps) }
}

// The worst clearance is the least of the gaps, and each gap that's too small is flagged.
pub spec fn Clearance.is_fair(self, required: F64) -> Bool {
  (every measured in @basis {
    every gap in measured.gaps { @accounts_for(gap, required) }
  })
    and (any measured in @basis {
      any gap in measured.gaps { @worst == gap.from or @worst == gap.to }
    })
    and @low_stretches.is_empty() == (@worst.y >= required)
}

pub spec fn Clearance.accounts_for(self, gap: Segment, required: F64) -> Bool {
  @worst.y <= gap.from.y
    and @worst.y <= gap.to.y
    and (flags.is_clear(gap, required)
      or any stretch in @low_stretches { flags.flags(stretch, gap, required) })
}

pub fn judge(edit sweep: Sweep, ground: Ground, required: F64) -> Clearance {
  claim identical(sweep.span, old sweep.span) and identical(sweep.kind, old sweep.kind)
  claim if succeeds {
    is_surveyed(result.basis, sweep.span.from.x, sweep.span.to.x, ground)
  }

  claim if succeeds { result.is_fair(required) }

  cells = refine(edit sweep, ground, required)
  gaps = cells.flat_map(measured => measured.gaps)
  worst = flags.lowest(gaps)
  (at, shape) = match sweep.kind {
    :held => (worst.x, lowest_shape(sweep, cells))
    :tied(_) => pinpoint(edit sweep, ground, cells, worst.y)
    :untraveled(empty) => (closest_place(empty, ground), lowest_shape(sweep, cells))
  }

  Clearance {
    worst,
    at,
    shape,
    low_stretches: flags.low_stretches(gaps, required, ripple: precision),
    basis: proof_only(cells),
  }
}

// Returns the shape that comes near the floor, in the cell with the least gap.
fn lowest_shape(sweep: Sweep, cells: [Measured]) -> Shape {
  lowest = cells.min_by(measured => measured.least) else panic("a span has a cell")
  sweep.positions[lowest.cell.witness].shape
}

fn refine(edit sweep: Sweep, ground: Ground, required: F64) -> List<Measured> {
  claim identical(sweep.span, old sweep.span) and identical(sweep.kind, old sweep.kind)
  claim if succeeds {
    is_surveyed(result, sweep.span.from.x, sweep.span.to.x, ground)
  }

  loop {
    cells = sweep.cells().map(cell => measure(cell, ground))
    reached = cells.map(measured => measured.least + measured.cell.doubt).min()
      else panic("a span has a cell")
    var places = cells.flat_map(measured => measured.to_solve(reached, required))
    if places.is_empty() { return cells }
    places.sort_by(x => x)
    places.dedup()
    sweep.add(places)
  }
}

fn measure(cell: Cell, ground: Ground) -> Measured {
  claim identical(result.cell, cell) and ground.is_graph_under(cell.floor, result.gaps)

  gaps = ground.gaps_under(cell.floor).map(gap => Gap(gap))
  greatest = gaps.map(gap => max(gap.from.y, gap.to.y)).max() else panic("a floor has a gap")
  Measured { cell, gaps, least: flags.lowest(gaps).y, greatest }
}

// Returns where to put the load next, if the cell's doubt matters. `reached` is a gap that the
// cable is known to get down to somewhere in the span.
fn Measured.to_solve(self, reached: F64, required: F64) -> List<F64> {
  may_be_worst = @least <= reached
  may_be_edge_of_stretch = @least < required <= @greatest + @cell.doubt
  if @cell.doubt <= precision or not (may_be_worst or may_be_edge_of_stretch) { return [] }
  @cell.to_solve
}
