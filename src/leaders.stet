// Shares places out among leaders that are out of each other's reach.
import ./space { Extent, Place, Reach }
import ./tree { Entry, Node }

// The first place leads all those that are close to it. The first that's left does the same with
// those that are left, and so on. Returns the index of each place's leader.
pub fn find(places: [Place], reach: Reach) -> List<Size> {
  if places.is_empty() { return [] }

  var entries = List.filled_by(places.size, index => Entry { index, place: places[index] })
  root = tree.arrange(edit entries)

  // Going through the places in their own order would jump all over the tree, which is several
  // times slower. So this goes in the tree's order, and a place waits for any earlier one that's
  // close to it and still free. Waiting for the earliest keeps those that wait spread out, as the
  // leaders are, so even in a crowd, few searches come near any place.
  var leader_of: List<Size?> = List.filled(places.size, none)
  var waiting = List<Entry>(), close = List<Entry>()
  for start in entries {
    waiting.push(start)
    while waiting.pop() is some(entry) {
      if leader_of[entry.index] is not none { continue }

      close.clear()
      add_close(edit close, entry.place, root, entries, reach)
      first = first_free(entry, close, leader_of)
      if first.index == entry.index {
        lead(edit leader_of, entry.index, close)
      } else {
        waiting.push(entry)
        waiting.push(first)
      }
    }
  }

  leader_of.map(leader => leader else panic("a place waits until it has a leader"))
}

// Adds the entries that are close to the place.
fn add_close(edit close: List<Entry>, place: Place, node: Node, entries: [Entry], reach: Reach) {
  if node.extent.is_far_from(Extent { low: place, high: place }, reach) { return }

  if node.halves is some(halves) {
    add_close(edit close, place, halves.first, entries[..halves.middle], reach)
    add_close(edit close, place, halves.second, entries[halves.middle..], reach)
    return
  }

  for entry in entries {
    if entry.place.is_close_to(place, reach) { close.push(entry) }
  }
}

// Returns the earliest of a free entry and those others that have no leader yet.
fn first_free(free: Entry, others: [Entry], leader_of: [Size?]) -> Entry {
  var first = free
  for other in others {
    if other.index < first.index and leader_of[other.index] is none { first = other }
  }

  first
}

// Leaders aren't found in order, so this one also takes entries away from later leaders.
fn lead(edit leader_of: [Size?], leader: Size, close: [Entry]) {
  for entry in close {
    if leader_of[entry.index] is some(other) and other < leader { continue }
    leader_of[entry.index] = leader
  }
}
