// Shares places out among leaders that are out of each other's reach.
import ./space { Extent, Place, Reach, are_close }
import ./tree { Entry, Node }

// The first place leads all those that are close to it. The first that's left does the same with
// those that are left, and so on. Returns the index of each place's leader.
pub fn find(places: [Place], reach: Reach) -> List<Size> {
  claim result.size == places.size
  claim every index, leader in result {
    leader <= index and result[leader] == leader and are_close(places[index], places[leader], reach)
  }

  // Of the leaders that are close to a place, it has the earliest. So no two leaders are close.
  claim every index, leader in result {
    every other in 0..places.size {
      if result[other] == other and are_close(places[index], places[other], reach) {
        leader <= other
      }
    }
  }

  if places.is_empty() { return [] }

  var entries = List.filled_by(places.size, index => Entry { index, place: places[index] })
  root = tree.arrange(edit entries)
  prove every entry in entries { is_listed(entry, places) }

  // Going through the places in their own order would jump all over the tree, which is several
  // times slower. So this goes in the tree's order, and a place waits for any earlier one that's
  // close to it and still free. Waiting for the earliest keeps those that wait spread out, as the
  // leaders are, so even in a crowd, few searches come near any place.
  var leader_of: List<Size?> = List.filled(places.size, none)
  var waiting = List<Entry>(), close = List<Entry>()
  for at, start in entries {
    waiting.push(start)
    while waiting.pop() is some(entry) {
      // In whatever order they're found, the leaders so far are right.
      invariant is_settled(leader_of, places, reach)
      invariant every done in entries[..at] { leader_of[done.index] is not none }
      invariant waiting.has(start) or leader_of[start.index] is not none
      invariant every each in waiting { is_listed(each, places) }

      if leader_of[entry.index] is not none { continue }

      close.clear()
      add_close(edit close, entry.place, root, entries, reach)
      prove every each in close {
        is_listed(each, places) and are_close(each.place, entry.place, reach)
      }

      prove every index, place in places {
        if are_close(place, entry.place, reach) { close.has(Entry { index, place }) }
      }

      first = first_free(entry, close, leader_of)
      if first.index == entry.index {
        spec earlier = leader_of
        lead(edit leader_of, entry.index, close)
        proof stays_settled(earlier, leader_of, entry.index, places, reach)
      } else {
        waiting.push(entry)
        waiting.push(first)
      }
    }
  }

  // So the panic can't happen.
  prove every leader in leader_of { leader is not none }

  leader_of.map(leader => leader else panic("a place waits until it has a leader"))
}

spec fn is_listed(entry: Entry, places: [Place]) -> Bool {
  entry.index < places.size and entry.place == places[entry.index]
}

// Whether the leaders that have been found so far have taken all that they should, and no more.
spec fn is_settled(leader_of: [Size?], places: [Place], reach: Int) -> Bool {
  leader_of.size == places.size
    and every index, place in places {
      if leader_of[index] is some(leader) {
        leader <= index and leader_of[leader] == leader and are_close(place, places[leader], reach)
      }
    }
    and every index, place in places {
      every other in 0..places.size {
        if leader_of[other] == other and are_close(place, places[other], reach) {
          leader_of[index] is some(leader) and leader <= other
        }
      }
    }
}

spec fn earlier_of(found: Size?, leader: Size) -> Size {
  if found is some(other) { min(other, leader) } else { leader }
}

// A free place may lead as soon as no earlier one that's close to it is free.
proof fn stays_settled(
  earlier: [Size?],
  later: [Size?],
  leader: Size,
  places: [Place],
  reach: Int,
) {
  require is_settled(earlier, places, reach) and later.size == places.size
  require leader < places.size and earlier[leader] is none
  require every index, place in places {
    if are_close(place, places[leader], reach) {
      later[index] == earlier_of(earlier[index], leader)
        and (index >= leader or earlier[index] is not none)
    } else {
      later[index] == earlier[index]
    }
  }

  claim is_settled(later, places, reach)
}

// Adds the entries that are close to the place.
fn add_close(edit close: List<Entry>, place: Place, node: Node, entries: [Entry], reach: Reach) {
  proved require node.describes(entries)
  claim every entry: Entry {
    close.has(entry)
      == ((old close).has(entry) or (entries.has(entry) and are_close(entry.place, place, reach)))
  }

  if node.extent.is_far_from(Extent { low: place, high: place }, reach) { return }

  if node.halves is some(halves) {
    add_close(edit close, place, halves.first, entries[..halves.middle], reach)
    add_close(edit close, place, halves.second, entries[halves.middle..], reach)
    return
  }

  for entry in entries {
    if entry.place.is_close_to(place, reach) { close.push(entry) }
  }
}

// Returns the earliest of a free entry and those others that have no leader yet.
fn first_free(free: Entry, others: [Entry], leader_of: [Size?]) -> Entry {
  proved require every other in others { other.index < leader_of.size }
  claim result == free or (others.has(result) and result.index < free.index)
  claim every other in others {
    other.index >= result.index or leader_of[other.index] is not none
  }

  var first = free
  for other in others {
    if other.index < first.index and leader_of[other.index] is none { first = other }
  }

  first
}

// Leaders aren't found in order, so this one also takes entries away from later leaders.
fn lead(edit leader_of: [Size?], leader: Size, close: [Entry]) {
  claim every index, found in leader_of {
    if close.any(entry => entry.index == index) {
      found == earlier_of((old leader_of)[index], leader)
    } else {
      found == (old leader_of)[index]
    }
  }

  for entry in close {
    if leader_of[entry.index] is some(other) and other < leader { continue }
    leader_of[entry.index] = leader
  }
}
