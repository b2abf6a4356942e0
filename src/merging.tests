import ./sky { Position, full_turn, quarter_turn }

// 36 arcseconds, in the units of a Position.
const step = 100_000

fn star(ra: Int, dec: Int, brightness: Int, is_pinned: Bool = false) -> Star {
  Star { position: Position { ra, dec }, brightness, is_pinned }
}

fn merged(stars: [Star]) -> Merged { merge(stars, space.reach_of(36.0), max_shift: none).merged }

test "a point has all its stars' light, the brightest one's position, and any pin" {
  result = merged([star(0, 0, 1, is_pinned: true), star(9 * step, 0, 4), star(step, 0, 20)])
  expect result.point_of == [0, 1, 0]
  expect result.points.map(point => (point.position.ra, point.brightness, point.is_pinned))
    == [(step, 21, true), (9 * step, 4, false)]
}

test "of equally bright stars, the same one leads in either order" {
  (south, north) = (star(5, 0, 7), star(0, 5, 7))
  expect merged([south, north]).points[0].position == south.position
  expect merged([north, south]).points[0].position == south.position
}

test "pairs merge across a right ascension of 0 and across the poles" {
  near_pole = quarter_turn - step / 3
  stars = [
    star(full_turn - 5, 0, 1),
    star(0, near_pole, 2),
    star(full_turn / 4, -near_pole, 4),
    star(5, 0, 8),
    star(full_turn / 2, near_pole, 16),
    star(full_turn / 4 * 3, -near_pole, 32),
  ]

  expect merged(stars).points.map(point => point.brightness) == [9, 18, 36]
}

test "stars with no light still make a point" {
  expect merged([star(0, 0, 0), star(1, 0, 0)]).points.map(point => point.brightness) == [0]
}
