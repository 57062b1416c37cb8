// A graph with a corner every 10 m.
fn graph(heights: [F64]) -> List<Gap> {
  corners = List.filled_by(heights.size, i => Point { x: 10.0 * F64(i), y: heights[i] })
  terrain.segments(corners).map(piece => Gap(piece))
}

test "a stretch runs from one crossing to the next, over any corners between" {
  gaps = graph([6.0, 2.0, -1.0, 9.0, 5.0, 3.0])
  expect low_stretches(gaps, 4.0)
    == [Stretch { from: 5.0, to: 25.0 }, Stretch { from: 45.0, to: 50.0 }]
  expect lowest(gaps) == Point { x: 20.0, y: -1.0 }
}

test "a ripple doesn't split a stretch, and a real rise does" {
  gaps = graph([3.0, 4.25, 3.0, 5.0, 3.0])
  expect low_stretches(gaps, 4.0, ripple: 0.5)
    == [Stretch { from: 0.0, to: 25.0 }, Stretch { from: 35.0, to: 40.0 }]
}

test "a gap that equals the clearance is enough" {
  expect low_stretches(graph([6.0, 4.0, 4.0, 6.0]), 4.0).is_empty()
}

test "a place is flagged if it's too low, and not if it's higher" (
  first: i8,
  second: i8,
  rest: List<i8>,
) {
  gaps = graph(([first, second] + rest).map(height => F64(height)))
  stretches = low_stretches(gaps, 3.0)
  for gap in gaps {
    for step in 0..=20 {
      x = gap.from.x + F64(step) / 2.0
      if gap.height_at(x).is_near(3.0, 1e-9) { continue }
      expect stretches.any(stretch => stretch.from <= x <= stretch.to) == (gap.height_at(x) < 3.0)
    }
  }
}
