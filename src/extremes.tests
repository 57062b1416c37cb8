fn places_tried(figures_at: fn(F64) -> List<F64>) -> List<F64> {
  var places = List<F64>()
  explore(0.0, 1.0, 64, x => {
    places.push(x)
    figures_at(x)
  })

  places
}

test "each figure is tried at the bottom of its valley, whether that's round or sharp" (
  first: u16,
  second: u16,
) {
  (round, sharp) = (F64(first) / 65535.0, F64(second) / 65535.0)
  places = places_tried(x => [1e10 * (x - round).powi(2), 1e6 * (x - sharp).abs()])
  expect places.any(x => x.is_near(round, 1e-5)) and places.any(x => x.is_near(sharp, 1e-6))
}

test "a valley isn't missed for being halfway between two steps" {
  bottom = each(0.5, 20.5, 63.5) / 64.0
  expect places_tried(x => [1e10 * (x - bottom).powi(2)]).has(bottom)
}

test "every valley is followed, even one that's behind a hill inside the first step" {
  bottoms = [0.0, 0.003, 0.7]
  places =
    places_tried(x => [1e10 * min(min(1e4 * x, (x / 0.003).ln().powi(2)), (x - 0.7).powi(2))])
  for bottom in bottoms { expect places.any(x => x.is_near(bottom, 1e-5)) }
}

test "a figure that only wavers by rounding costs no more than a level one" {
  expect places_tried(x => [0.01 * (1e9 * x).sin()]) == places_tried(_ => [0.0])
}
