import ./sky { Position }

// Fits points of these brightnesses. An id is an index.
fn tile_of(
  brightnesses: [Int],
  pinned: [Int],
  limit: Limit,
  min_brightness: Brightness = 0,
) -> Tile {
  candidates = List.filled_by(brightnesses.size, id => Point {
    id,
    brightest_star: id,
    position: Position { ra: 0, dec: -id },
    brightness: brightnesses[id],
    is_pinned: pinned.has(id),
  })

  if pinned_count(candidates) > limit { panic("the test pins too many points") }
  fit(candidates, limit, min_brightness)
}

// Returns the ids that stay, and the glow.
fn fitted(
  brightnesses: [Int],
  pinned: [Int],
  limit: Limit,
  min_brightness: Brightness = 0,
) -> (List<Int>, Int) {
  tile = tile_of(brightnesses, pinned, limit, min_brightness)
  (tile.points.map(point => Int(point.id)), tile.glow())
}

test "a tile with room keeps everything, with the brightest first" {
  expect fitted([], [], 1) == ([], 0)
  expect fitted([1, 30, 20], [], each(3, 4, Int.max_value())) == ([1, 2, 0], 0)
}

test "the faintest points become glow" { expect fitted([1, 30, 20, 4], [], 2) == ([1, 2], 5) }

test "a pinned point stays however faint it is, and takes up a place" {
  expect fitted([0, 30, 20, 4], [0], 2) == ([1, 0], 24)
  expect fitted([0, 30, 20, 4], [1], 2) == ([1, 2], 4)
  expect fitted([0, 30, 20, 4], [0, 3], 2) == ([3, 0], 50)
}

test "a tie at the limit goes to the southern point" {
  expect fitted([5, 5, 5], [], 2) == ([2, 1], 5)
}

test "a point below the cutoff becomes glow though there's room, and one that's on it stays" {
  expect fitted([1, 30, 20, 19], [], 9, min_brightness: 20) == ([1, 2], 20)
  expect fitted([1, 30, 20, 19], [], 9, min_brightness: each(31, Int.max_value())) == ([], 70)
  expect fitted([0, 1], [], 9, min_brightness: 0) == ([1, 0], 0)
  expect fitted([0, 1], [], 9, min_brightness: 1) == ([1], 0)
}

test "the limit applies to the points that make the cut" {
  expect fitted([1, 30, 20, 25], [], 2, min_brightness: 20) == ([1, 3], 21)
}

test "a pinned point stays below the cutoff, and still takes up a place" {
  expect fitted([1, 30, 20, 4], [0], 9, min_brightness: 20) == ([1, 2, 0], 4)
  expect fitted([1, 30, 20, 4], [0], 2, min_brightness: 20) == ([1, 0], 24)
}

test "a tile's depth leaves out pinned points that are fainter than the glow's brightest" {
  expect tile_of([1, 30, 20, 4], [], 9).depth() == 1
  expect tile_of([1, 30, 20, 4], [], 2).depth() == 20
  expect tile_of([1, 30, 20, 4], [2], 2).depth() == 20
  expect tile_of([1, 30, 20, 4], [0], 2).depth() == 30
  expect tile_of([5, 5, 5], [], 2).depth() == 5
  expect tile_of([1, 30], [0], 1).depth() is none
  expect tile_of([], [], 1).depth() is none
}

test "a tile's depth leaves out pinned points that are below the cutoff" {
  expect tile_of([19, 30, 20], [0, 2], 9, min_brightness: 20).depth() == 20
  expect tile_of([19, 1], [0], 9, min_brightness: 20).depth() is none
}
