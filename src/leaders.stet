// Shares places out among leaders that are out of each other's reach.
import ./space { Extent, Place, Reach }
import ./tree { Entry, Node }

// The first place leads all those that are close to it. The first that's left does the same with
// those that are left, and so on. Returns the index of each place's leader.
pub fn find(places: [Place], reach: Reach) -> List<Size> {
  if places.is_empty() { return [] }

  var entries = List.filled_by(places.size, index => Entry { index, place: places[index] })
  root = tree.arrange(edit entries)

  // Only leaders search. They're spread out, so even in a crowd, few searches come near any place.
  var leader_of: List<Size> = List.filled_by(places.size, index => index)
  for index, place in places {
    if leader_of[index] == index {
      take_close(edit leader_of, Entry { index, place }, root, entries, reach)
    }
  }

  leader_of
}

// Gives the leader each entry that's close to it, unless that has an earlier leader.
fn take_close(edit leader_of: [Size], leader: Entry, node: Node, entries: [Entry], reach: Reach) {
  if node.extent.is_far_from(Extent { low: leader.place, high: leader.place }, reach) { return }

  if node.halves is some(halves) {
    take_close(edit leader_of, leader, halves.first, entries[..halves.middle], reach)
    take_close(edit leader_of, leader, halves.second, entries[halves.middle..], reach)
    return
  }

  for entry in entries {
    if entry.place.is_close_to(leader.place, reach) {
      leader_of[entry.index] = min(leader_of[entry.index], leader.index)
    }
  }
}
