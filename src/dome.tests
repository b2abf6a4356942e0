import ./sky { Position, units_per_degree }

// The position is in thousandths of a degree.
fn star(ra: Int, dec: Int, brightness: Int, is_pinned: Bool = false) -> Star {
  unit = units_per_degree / 1000
  Star { position: Position { ra: ra * unit, dec: dec * unit }, brightness, is_pinned }
}

// Returns what each of six tiles shows: its points' brightnesses, and its glow. The tiles' edges
// are at the equator, and at right ascensions of 0, 120 and 240.
fn shown(stars: [Star], limit: Limit, min_brightness: Brightness = 0) -> List<Text> {
  settings = Settings { bands: 2, separation: 36.0, max_shift: none, limit, min_brightness }
  dome = build(stars, settings)
  dome.tiles.map(tile => "{tile.points.map(point => point.brightness)}+{tile.glow()}")
}

test "each tile is fitted by itself" {
  stars = [star(1000, 1000, 1), star(2000, 1000, 4), star(3000, 1000, 2), star(130_000, -1000, 1)]
  expect shown(stars, 2) == ["[]+0", "[1]+0", "[]+0", "[4, 2]+1", "[]+0", "[]+0"]
}

test "stars at the corner of four tiles make one point, in the brightest one's tile" {
  stars = [star(119_999, -1, 1), star(120_001, -1, 2), star(119_999, 1, 4), star(120_001, 1, 8)]
  expect shown(stars, 1) == ["[]+0", "[]+0", "[]+0", "[]+0", "[15]+0", "[]+0"]
}

test "two faint stars that merge can outshine a third" {
  expect shown([star(0, 0, 3), star(1, 0, 3), star(5000, 0, 5)], 1)[3] == "[6]+5"
}

test "two faint stars that merge can make the cut together" {
  expect shown([star(0, 0, 3), star(1, 0, 3), star(5000, 0, 5)], 9, min_brightness: 6)[3] == "[6]+5"
}

test "a pin follows its star into the next tile" {
  stars = [star(0, -1, 1, is_pinned: true), star(0, 1, 2), star(5000, 5000, 100)]
  expect shown(stars, 1) == ["[]+0", "[]+0", "[]+0", "[3]+100", "[]+0", "[]+0"]
}

test "pins are counted after merging, and every tile with too many is named" {
  places = [(0, 0), (1, 0), (5000, 0), (0, -5000), (0, -6000), (0, -7000)]
  stars = places.map(((ra, dec)) => star(ra, dec, 1, is_pinned: true))
  expect shown(stars, 3)[3] == "[2, 1]+0"
  expect shown(stars, 1) fails Overfull {
    tiles: [Need { tile: 0, points: 3 }, Need { tile: 3, points: 2 }],
  }
}
