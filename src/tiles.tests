import ./sky { Position }

// Fits points of these brightnesses. An id is an index.
fn tile_of(brightnesses: [Int], pinned: [Int], limit: Limit) -> Tile {
  candidates = List.filled_by(brightnesses.size, id => Point {
    id,
    brightest_star: id,
    position: Position { ra: 0, dec: -id },
    brightness: brightnesses[id],
    is_pinned: pinned.has(id),
  })

  if pinned_count(candidates) > limit { panic("the test pins too many points") }
  fit(candidates, limit)
}

// Returns the ids that stay, and the glow.
fn fitted(brightnesses: [Int], pinned: [Int], limit: Limit) -> (List<Int>, Int) {
  tile = tile_of(brightnesses, pinned, limit)
  (tile.points.map(point => Int(point.id)), tile.glow())
}

test "a tile with room keeps everything, with the brightest first" {
  expect fitted([], [], 1) == ([], 0)
  expect fitted([1, 30, 20], [], each(3, 4, Int.max_value())) == ([1, 2, 0], 0)
}

test "the faintest points become glow" { expect fitted([1, 30, 20, 4], [], 2) == ([1, 2], 5) }

test "a pinned point stays however faint it is, and takes up a place" {
  expect fitted([0, 30, 20, 4], [0], 2) == ([1, 0], 24)
  expect fitted([0, 30, 20, 4], [1], 2) == ([1, 2], 4)
  expect fitted([0, 30, 20, 4], [0, 3], 2) == ([3, 0], 50)
}

test "a tie at the limit goes to the southern point" {
  expect fitted([5, 5, 5], [], 2) == ([2, 1], 5)
}

test "a tile's depth leaves out pinned points that are fainter than the glow's brightest" {
  expect tile_of([1, 30, 20, 4], [], 9).depth() == 1
  expect tile_of([1, 30, 20, 4], [], 2).depth() == 20
  expect tile_of([1, 30, 20, 4], [2], 2).depth() == 20
  expect tile_of([1, 30, 20, 4], [0], 2).depth() == 30
  expect tile_of([5, 5, 5], [], 2).depth() == 5
  expect tile_of([1, 30], [0], 1).depth() is none
  expect tile_of([], [], 1).depth() is none
}
