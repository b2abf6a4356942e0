import ./sky { Position }

// Fits points of these brightnesses, and returns the ids that stay and the glow. An id is an index.
fn fitted(brightnesses: [Int], pinned: [Int], limit: Limit) -> (List<Int>, Int) {
  candidates = List.filled_by(brightnesses.size, id => Point {
    id,
    brightest_star: id,
    position: Position { ra: 0, dec: -id },
    brightness: brightnesses[id],
    is_pinned: pinned.has(id),
  })

  if pinned_count(candidates) > limit { panic("the test pins too many points") }
  tile = fit(candidates, limit)
  (tile.points.map(point => Int(point.id)), tile.glow())
}

test "a tile with room keeps everything, with the brightest first" {
  expect fitted([], [], 1) == ([], 0)
  expect fitted([1, 30, 20], [], each(3, 4, Int.max_value())) == ([1, 2, 0], 0)
}

test "the faintest points become glow" { expect fitted([1, 30, 20, 4], [], 2) == ([1, 2], 5) }

test "a pinned point stays however faint it is, and takes up a place" {
  expect fitted([0, 30, 20, 4], [0], 2) == ([1, 0], 24)
  expect fitted([0, 30, 20, 4], [1], 2) == ([1, 2], 4)
  expect fitted([0, 30, 20, 4], [0, 3], 2) == ([3, 0], 50)
}

test "a tie at the limit goes to the southern point" {
  expect fitted([5, 5, 5], [], 2) == ([2, 1], 5)
}
