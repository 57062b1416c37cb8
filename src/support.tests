// Every pull here is 500 N, unless it's meant to be out of balance.
fn side(empty: (F64, F64), loaded: [(F64, F64)] = []) -> Side {
  Side { empty: Force { x: empty.0, y: empty.1 }, loaded: loaded.map(((x, y)) => Force { x, y }) }
}

test "the force on a tower ranges over a load on either side, and on the tower itself" {
  before = side((-400.0, -300.0), [(-300.0, -400.0)])
  after = side((500.0, 0.0), [(400.0, -300.0)])
  support = Support.between(before, after, 500.0, 350.0)
  expect support.empty.total() == Force { x: 100.0, y: -300.0 }
  expect support.range(force => force.x) == (0.0, 200.0)
  expect support.range(force => force.y) == (-650.0, -300.0)
  expect not support.lifts_off()
}

test "the cable lifts off if it pulls up when empty, however hard the load presses" {
  before = side((-400.0, 300.0), [(-300.0, -400.0)])
  expect Support.between(before, side((500.0, 0.0)), 500.0, 9000.0).lifts_off()
}

test "a cable that only just touches counts as lifting off" {
  expect Support.between(side((-400.0, -300.0)), side((400.0, 300.0)), 500.0, 10.0).lifts_off()
}

test "an end tower can be pulled up, but the cable stays on it" {
  support = Support.between(none, side((400.0, 300.0)), 500.0, 10.0)
  expect support.is_pulled_up() and not support.lifts_off()
}

test "unequal tensions are refused, on either side and for any position of the load" {
  good = side((500.0, 0.0))
  bad = each(side((500.01, 0.0)), side((500.0, 0.0), [(499.99, 0.0)]), side((F64.nan(), 0.0)))
  expect Support.between(good, bad, 500.0, 10.0) fails Unbalanced {}
  expect Support.between(bad, good, 500.0, 10.0) fails Unbalanced {}
}

// The cable presses on this tower with 300 N when it's empty.
fn tied_support(back: (F64, F64), rise: F64) -> Support {
  loading = Loading {
    back: Force { x: back.0, y: back.1 },
    onward: Force { x: 1000.0, y: 0.0 },
    rise,
  }

  Support.between(side((-400.0, -300.0)), side((500.0, 0.0)), 500.0, 10.0, [loading])
}

test "a tied-off cable has to be tighter by the same amount on both sides" {
  expect tied_support((-800.0, -600.0), 500.0).greatest_tension() == 1000.0
  expect tied_support((-800.0, -600.0), 499.0) fails Unbalanced {}
  expect tied_support((-400.0, -300.0), 500.0) fails Unbalanced {}
}

test "a tied-off cable lifts off if it ever presses with less than the margin" {
  expect not tied_support((-999.9955, -3.0), 500.0).lifts_off()
  expect tied_support(each((-999.9995, -1.0), (-800.0, 600.0)), 500.0).lifts_off()
}
