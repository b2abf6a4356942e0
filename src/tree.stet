// A k-d tree: a list of places that's arranged so that each half, each half of those, and so on,
// lies in a small box. A search can then skip a whole box at once.
import ./space { Extent, Place }

const max_leaf_size = 12

// `index` is where the place was before the list was arranged.
pub data Entry { index: Size, place: Place }

// A node describes a run of entries, and doesn't hold them.
pub data Node { extent: Extent, halves: Box<Halves>? }

// `first` describes the entries before `middle`, and `second` the rest.
pub data Halves { middle: Size, first: Node, second: Node }

pub spec fn Node.describes(self, entries: [Entry]) -> Bool {
  if entries.size == 0 or not every entry in entries { @extent.has(entry.place) } { return false }
  halves = @halves else return true
  halves.middle <= entries.size
    and halves.first.describes(entries[..halves.middle])
    and halves.second.describes(entries[halves.middle..])
}

pub fn arrange(edit entries: [Entry]) -> Node {
  require entries.size > 0
  claim is_permutation(entries, old entries)
  claim result.describes(entries)

  if entries.size <= max_leaf_size { return leaf_of(entries) }

  extent = extent_of(entries)
  middle = split(edit entries, extent)
  first = arrange(edit entries[..middle])
  second = arrange(edit entries[middle..])
  Node { extent, halves: Box.of(Halves { middle, first, second }) }
}

// Describes the entries as they are, with no halves.
pub fn leaf_of(entries: [Entry]) -> Node {
  require entries.size > 0
  claim result.describes(entries)

  Node { extent: extent_of(entries), halves: none }
}

fn extent_of(entries: [Entry]) -> Extent {
  require entries.size > 0
  claim every entry in entries { result.has(entry.place) }

  var extent = Extent { low: entries[0].place, high: entries[0].place }
  for entry in entries { extent = extent.including(entry.place) }
  extent
}

// Cuts the box across the middle of its longest side, and returns how many entries are below the
// cut. Each cut halves a side, so no input makes the tree more than about 170 levels deep.
fn split(edit entries: [Entry], extent: Extent) -> Size {
  claim is_permutation(entries, old entries)

  (low, high) = (extent.low, extent.high)
  longest = extent.longest_side()

  // Entries that are all in one place can be cut anywhere.
  if longest == 0 { return entries.size / 2 }

  if high.x - low.x == longest {
    move_to_front(edit entries, place => 2 * place.x < low.x + high.x)
  } else if high.y - low.y == longest {
    move_to_front(edit entries, place => 2 * place.y < low.y + high.y)
  } else {
    move_to_front(edit entries, place => 2 * place.z < low.z + high.z)
  }
}

// Returns how many entries were chosen.
fn move_to_front(edit entries: [Entry], is_chosen: fn(Place) -> Bool) -> Size {
  claim is_permutation(entries, old entries)

  var chosen = 0
  for at in 0..entries.size {
    if is_chosen(entries[at].place) {
      entries.swap(chosen, at)
      chosen += 1
    }
  }

  chosen
}
