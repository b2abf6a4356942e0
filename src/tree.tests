// Checks the shape that makes a search fast, and returns the depth.
fn checked_depth(node: Node, entries: [Entry]) -> Int {
  expect node.extent == extent_of(entries)
  halves = node.halves else {
    expect entries.size <= max_leaf_size
    return 1
  }

  first = checked_depth(halves.first, entries[..halves.middle])
  1 + max(first, checked_depth(halves.second, entries[halves.middle..]))
}

fn depth_for(places: [Place]) -> Int {
  var entries = List.filled_by(places.size, index => Entry { index, place: places[index] })
  root = arrange(edit entries)
  expect entries.sorted_by(entry => entry.index).map(entry => entry.place) == places
  checked_depth(root, entries)
}

test "every entry is kept, in a small leaf" (first: Place, rest: List<Place>) {
  expect depth_for([first] + rest + rest) <= 170
}

test "places in a row, or all at one spot, make a balanced tree" {
  step = each(0, 1, 1_000_000)
  expect depth_for(List.filled_by(8192, i => Place { x: 5, y: i * step, z: -5 })) == 11
}
