// Judges a graph of the gap between the cable and the ground.
import ./terrain { Point, Segment }

// A straight piece of the graph, whose y is the gap. A NaN would slip past every comparison.
pub type Gap = Segment where it.from.x <= it.to.x and it.from.y.is_finite() and it.to.y.is_finite()

// A range of distances along the line.
pub data Stretch { from: F64, to: F64 }

// Returns the lowest corner of the graph.
pub fn lowest(gaps: [Gap]) -> Point {
  require not gaps.is_empty()
  claim every gap in gaps { result.y <= gap.from.y and result.y <= gap.to.y }
  claim any gap in gaps { result == gap.from or result == gap.to }

  gap = gaps.min_by(gap => min(gap.from.y, gap.to.y)) else panic("there's a gap")
  if gap.from.y <= gap.to.y { gap.from } else { gap.to }
}

// Returns the stretches where the gap is less than `clearance`. Two are joined unless the gap
// between them exceeds it by `ripple` or more, so that a jagged graph doesn't split one dip.
pub fn low_stretches(gaps: [Gap], clearance: F64, ripple: F64 = 0.0) -> List<Stretch> {
  claim result.is_empty() == every gap in gaps { is_clear(gap, clearance) }
  claim every gap in gaps {
    is_clear(gap, clearance) or any stretch in result { flags(stretch, gap, clearance) }
  }

  var stretches = List<Stretch>(), is_same_dip = false
  for gap in gaps {
    if gap.from.y >= clearance + ripple { is_same_dip = false }
    if low_part(gap, clearance) is some(part) {
      if is_same_dip and edit stretches.last() is some(last) and is_before(last, part) {
        last.to = part.to
      } else {
        stretches.push(part)
      }

      is_same_dip = true
    }

    if gap.to.y >= clearance + ripple { is_same_dip = false }
  }

  stretches
}

fn is_before(a: Stretch, b: Stretch) -> Bool { a.from <= b.from and a.to <= b.to }

pub spec fn is_clear(gap: Segment, clearance: F64) -> Bool {
  gap.from.y >= clearance and gap.to.y >= clearance
}

// The stretch holds each end of the piece that's too low, and so all of it if both are.
pub spec fn flags(stretch: Stretch, gap: Segment, clearance: F64) -> Bool {
  (gap.from.y >= clearance or stretch.from <= gap.from.x <= stretch.to)
    and (gap.to.y >= clearance or stretch.from <= gap.to.x <= stretch.to)
}

fn low_part(gap: Gap, clearance: F64) -> Stretch? {
  Segment { from, to } = gap
  if from.y >= clearance and to.y >= clearance { return none }

  // Rounding can put the crossing just outside the piece, and then all of it is flagged.
  crossing = from.x + (to.x - from.x) * ((clearance - from.y) / (to.y - from.y))
  is_inside = from.x <= crossing <= to.x
  Stretch {
    from: if from.y >= clearance and is_inside { crossing } else { from.x },
    to: if to.y >= clearance and is_inside { crossing } else { to.x },
  }
}
