// Finds a span's worst clearance and its low stretches, by solving for more positions of the load
// wherever the floor under the cable is too rough to tell.
import ./flags { Gap, Stretch }
import ./span { Shape }
import ./terrain { Ground, Point }
import ./travel { Cell, Travel }

// In meters: how far the clearance that's found may be under the real one.
pub const precision = 0.005

pub data Clearance {
  worst: Point,  // its y is the gap, which is negative if the cable would be in the ground
  shape: Shape,  // how the span hangs then
  low_stretches: List<Stretch>,
}

// A cell with its floor's gaps to the ground, and the least and the greatest of them.
data Measured { cell: Cell, gaps: List<Gap>, least: F64, greatest: F64 }

pub fn judge(edit travel: Travel, ground: Ground, required: F64) -> Clearance {
  // A span has a flagged stretch exactly when its worst clearance is too small.
  claim if succeeds {
    result.low_stretches.is_empty() == (result.worst.y >= required)
  }

  cells = refine(edit travel, ground, required)
  gaps = cells.flat_map(measured => measured.gaps)
  lowest_cell = cells.min_by(measured => measured.least) else panic("a span has a cell")
  Clearance {
    worst: flags.lowest(gaps),
    shape: travel.shapes[lowest_cell.cell.witness],
    low_stretches: flags.low_stretches(gaps, required, ripple: precision),
  }
}

fn refine(edit travel: Travel, ground: Ground, required: F64) -> List<Measured> {
  loop {
    cells = travel.cells().map(cell => measure(cell, ground))
    reached = cells.map(measured => measured.least + measured.cell.doubt).min()
      else panic("a span has a cell")
    positions = cells.filter_map(measured => measured.split_at(reached, required))
    if positions.is_empty() { return cells }
    travel.add(positions)
  }
}

fn measure(cell: Cell, ground: Ground) -> Measured {
  gaps = ground.gaps_under(cell.floor).map(gap => Gap(gap))
  greatest = gaps.map(gap => max(gap.from.y, gap.to.y)).max() else panic("a floor has a gap")
  Measured { cell, gaps, least: flags.lowest(gaps).y, greatest }
}

// Returns the cell's middle if its doubt matters. `reached` is a gap that the cable is known to
// get down to somewhere in the span.
fn Measured.split_at(self, reached: F64, required: F64) -> F64? {
  may_be_worst = @least <= reached
  may_be_edge_of_stretch = @least < required <= @greatest + @cell.doubt
  if @cell.doubt <= precision or not (may_be_worst or may_be_edge_of_stretch) { return none }

  floor = @cell.floor
  middle = (floor.from.x + floor.to.x) / 2.0
  if floor.from.x < middle < floor.to.x { middle } else { none }
}
