import ./sky { full_turn, quarter_turn }

// 36 arcseconds, in the units of a Position.
const step = 100_000

fn are_within(arcseconds: Separation, a: (Int, Int), b: (Int, Int)) -> Bool {
  Place.of(Position { ra: a.0, dec: a.1 })
    .is_close_to(Place.of(Position { ra: b.0, dec: b.1 }), reach_of(arcseconds))
}

test "exactly the separation is close, and one unit more isn't" (position: Position) {
  (ra, dec) = (position.ra, position.dec)
  way = if dec > 0 { -1 } else { 1 }
  expect are_within(36.0, (ra, dec), (ra, dec + way * step))
  expect not are_within(36.0, (ra, dec), (ra, dec + way * (step + 1)))
  expect are_within(0.0, (ra, dec), (ra, dec))
  expect not are_within(0.0, (ra, dec), (ra, dec + way))
}

test "distance is measured across a right ascension of 0" {
  expect are_within(36.0, (full_turn - 1, 0), (step - 1, 0))
  expect not are_within(36.0, (full_turn - 1, 0), (step, 0))
}

test "distance is measured across each pole" {
  way = each(1, -1)
  dec = way * (quarter_turn - step / 2)
  expect are_within(36.0, (0, dec), (full_turn / 2, dec))
  expect not are_within(36.0, (0, dec), (full_turn / 2, dec - way))
  expect are_within(0.0, (0, way * quarter_turn), (1234567, way * quarter_turn))
}

test "at the largest separation, everything is close" (a: Position, b: Position) {
  expect are_within(648_000.0, (a.ra, a.dec), (b.ra, b.dec))
}
