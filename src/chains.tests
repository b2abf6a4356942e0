import ./merging
import ./sky { Position }

// The star is this many steps north of the equator. A step is 3.6 arcseconds.
fn star(steps: Int, brightness: Int, is_pinned: Bool = false) -> Star {
  Star { position: Position { ra: 0, dec: steps * 10_000 }, brightness, is_pinned }
}

// Returns the star that each star's point stands on, with a separation of ten steps.
fn leaders_of(stars: [Star], max_shift: F64) -> List<Size> {
  merged = merging.merge(stars, space.reach_of(36.0), space.reach_of(max_shift)).merged
  merged.point_of.map(id => merged.points[id].brightest_star)
}

test "a chain stays whole up to exactly the max shift, and is then split by the separation" {
  stars = [star(0, 9), star(10, 1), star(20, 2), star(30, 3)]
  expect leaders_of(stars, 108.0) == [0, 0, 0, 0]
  expect leaders_of(stars, 107.999) == [0, 0, 3, 3]
}

test "only the chains that are too wide are split" {
  stars = [star(0, 9), star(100, 9), star(8, 1), star(110, 1), star(16, 1), star(120, 1)]
  expect leaders_of(stars, 60.0) == [0, 1, 0, 1, 0, 5]
}

test "a pin beyond the separation splits its chain, and gives its star no priority" {
  expect leaders_of([star(0, 9), star(10, 1, is_pinned: true), star(20, 2)], 999.0) == [0, 0, 0]
  expect leaders_of([star(0, 9), star(10, 1), star(20, 2, is_pinned: true), star(21, 3)], 999.0)
    == [0, 0, 3, 3]
}

test "a star goes to the brighter of two leaders, however much light the other gathers" {
  expect leaders_of([star(11, 8), star(10, 1), star(0, 9), star(12, 7)], 36.0) == [0, 2, 2, 0]
}

test "of equally bright stars, the southern one leads, and then the one in the earlier row" {
  expect leaders_of([star(20, 0), star(10, 0), star(0, 0), star(20, 0), star(0, 0)], 36.0)
    == [0, 2, 2, 0, 2]
}

test "a sky with no stars has nothing to split" { expect leaders_of([], 36.0).is_empty() }
