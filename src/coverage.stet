// What a judged span means for one place under it, which is what the rigger relies on. Nothing here
// is built, and the proofs use only what Plan claims of each of its spans.
part of clearance

// The floor is over a point on the ground. The worst clearance is no more than the gap there, and
// its place is flagged if that gap is too small.
pub spec fn Clearance.allows_for(self, floor: Segment, point: Point, required: F64) -> Bool {
  gap = terrain.height_between(floor.from, floor.to, point.x) - point.y
  floor.from.x <= point.x <= floor.to.x and @worst.y <= gap and (gap >= required or @flags(point.x))
}

pub spec fn Clearance.flags(self, x: F64) -> Bool {
  any stretch in @low_stretches { stretch.from <= x <= stretch.to }
}

pub proof fn no_survey_point_is_missed(
  found: Clearance,
  from_x: F64,
  to_x: F64,
  ground: Ground,
  required: F64,
  at: Int,
) {
  require is_surveyed(found.basis, from_x, to_x, ground), found.is_fair(required)
  require 0 <= at < ground.points.size, from_x <= ground.points[at].x <= to_x
  claim any measured in found.basis {
    found.allows_for(measured.cell.floor, ground.points[at], required)
  }

  x = ground.points[at].x
  terrain.has_no_hole(found.basis.map(measured => measured.cell.floor), from_x, to_x, x)
  if found.basis.first_where(
    measured => measured.cell.floor.from.x <= x <= measured.cell.floor.to.x
  ) is some(measured) {
    floor = measured.cell.floor
    terrain.has_no_hole(measured.gaps, floor.from.x, floor.to.x, x)
    if measured.gaps.first_where(gap => gap.from.x <= x <= gap.to.x) is some(gap) {
      prove found.accounts_for(gap, required)
      prove ground.is_straight(gap.from.x, gap.to.x)
      prove gap.from.x == x or gap.to.x == x
      corner = if gap.from.x == x { gap.from } else { gap.to }
      prove ground.is_gap(floor, corner)
      prove identical(ground.height_at(corner.x), ground.points[at].y)
      same_gap(floor, corner.x, x, ground.points[at].y)
      prove found.allows_for(floor, ground.points[at], required)
    }
  }
}

// Two distances that are equal may still be 0 and -0.
proof fn same_gap(floor: Segment, a: F64, b: F64, y: F64) {
  require a == b, (terrain.height_between(floor.from, floor.to, a) - y).is_finite()
  claim terrain.height_between(floor.from, floor.to, a) - y
    == terrain.height_between(floor.from, floor.to, b) - y
}

// Between survey points too, each place is in a piece of the graph that's accounted for. So it's
// flagged if the gap is too small at both of that piece's ends.
pub proof fn no_place_is_missed(
  found: Clearance,
  from_x: F64,
  to_x: F64,
  ground: Ground,
  required: F64,
  x: F64,
) {
  require is_surveyed(found.basis, from_x, to_x, ground), found.is_fair(required)
  require from_x <= x <= to_x
  claim any measured in found.basis {
    any gap in measured.gaps {
      gap.from.x <= x <= gap.to.x
        and found.accounts_for(gap, required)
        and (max(gap.from.y, gap.to.y) >= required or found.flags(x))
    }
  }

  terrain.has_no_hole(found.basis.map(measured => measured.cell.floor), from_x, to_x, x)
  if found.basis.first_where(
    measured => measured.cell.floor.from.x <= x <= measured.cell.floor.to.x
  ) is some(measured) {
    terrain.has_no_hole(measured.gaps, measured.cell.floor.from.x, measured.cell.floor.to.x, x)
  }
}
