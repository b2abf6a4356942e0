// Finds the groups of places that are linked by close pairs. It knows nothing of tiles, so a tile's
// edge can't keep a pair apart.
import graph { UnionFind }
import ./space { Place, Reach, are_close }
import ./tree { Entry, Node }

// Returns, for each place, the index of the first place in its group.
pub fn find_groups(places: [Place], reach: Reach) -> List<Size> {
  claim result.size == places.size
  claim every i in 0..places.size {
    every j in 0..places.size {
      if are_close(places[i], places[j], reach) { result[i] == result[j] }
    }
  }

  claim every i, first in result { first <= i and result[first] == first }
  claim every island: Set<Size> {
    if is_cut_off(island, places, reach) {
      every i, first in result { island.has(i) == island.has(first) }
    }
  }

  if places.is_empty() { return [] }

  var entries = List.filled_by(places.size, index => Entry { index, place: places[index] })
  root = tree.arrange(edit entries)

  prove every island: Set<Size> {
    if is_cut_off(island, places, reach) { no_pair_crosses(island, entries, entries, reach) }
  }

  var groups = UnionFind.new()
  link_within(edit groups, root, entries, reach)
  groups.labels(places.size)
}

// Whether no place in the set is close to one outside it. The set holds indexes.
pub spec fn is_cut_off(island: Set<Size>, places: [Place], reach: Int) -> Bool {
  every i, a in places {
    every j, b in places {
      if are_close(a, b, reach) { island.has(i) == island.has(j) }
    }
  }
}

spec fn are_together(groups: UnionFind, a: Int, b: Int) -> Bool {
  groups.smallest_in_set(a) == groups.smallest_in_set(b)
}

// Whether each close pair that has one entry in each list is in one group.
spec fn are_linked(groups: UnionFind, these: [Entry], those: [Entry], reach: Int) -> Bool {
  every a in these {
    every b in those {
      if are_close(a.place, b.place, reach) { are_together(groups, a.index, b.index) }
    }
  }
}

spec fn keeps_links(earlier: UnionFind, later: UnionFind) -> Bool {
  every a: Size {
    every b: Size {
      if are_together(earlier, a, b) { are_together(later, a, b) }
    }
  }
}

spec fn no_pair_crosses(island: Set<Size>, these: [Entry], those: [Entry], reach: Int) -> Bool {
  every a in these {
    every b in those {
      if are_close(a.place, b.place, reach) { island.has(a.index) == island.has(b.index) }
    }
  }
}

spec fn no_group_crosses(island: Set<Size>, groups: UnionFind) -> Bool {
  every a: Size {
    every b: Size {
      if are_together(groups, a, b) { island.has(a) == island.has(b) }
    }
  }
}

// Whether the new links all come from close pairs that have one entry in each list.
spec fn adds_only_close_links(
  earlier: UnionFind,
  later: UnionFind,
  these: [Entry],
  those: [Entry],
  reach: Int,
) -> Bool {
  every island: Set<Size> {
    if no_group_crosses(island, earlier) and no_pair_crosses(island, these, those, reach) {
      no_group_crosses(island, later)
    }
  }
}

fn link_within(edit groups: UnionFind, node: Node, entries: [Entry], reach: Reach) {
  proved require node.describes(entries)
  claim keeps_links(old groups, groups)
  claim are_linked(groups, entries, entries, reach)
  claim adds_only_close_links(old groups, groups, entries, entries, reach)

  halves = node.halves else return link_each_pair(edit groups, entries, entries, reach)
  (first, second) = (entries[..halves.middle], entries[halves.middle..])
  link_within(edit groups, halves.first, first, reach)
  link_within(edit groups, halves.second, second, reach)
  link_across(edit groups, halves.first, first, halves.second, second, reach)
}

fn link_across(
  edit groups: UnionFind,
  this: Node,
  these: [Entry],
  that: Node,
  those: [Entry],
  reach: Reach,
) {
  proved require this.describes(these) and that.describes(those)
  proved require are_linked(groups, these, these, reach) and are_linked(groups, those, those, reach)
  claim keeps_links(old groups, groups)
  claim are_linked(groups, these, those, reach)
  claim adds_only_close_links(old groups, groups, these, those, reach)

  if this.extent.is_far_from(that.extent, reach) { return }

  // A tight box is already one group, so one link joins two of them. Without this, a crowded
  // cluster would take time for each of its pairs.
  if this.extent.is_tight(reach)
      and that.extent.is_tight(reach)
      and groups.find(these[0].index) == groups.find(those[0].index) {
    return
  }

  // Always cut the larger box, even if it's a leaf. Cutting the smaller one may never show that the
  // two are far apart, and then a leaf near a crowd would be tried against all of that crowd.
  if this.extent.longest_side() < that.extent.longest_side() {
    link_across(edit groups, that, those, this, these, reach)
  } else if this.halves is some(halves) {
    link_across(edit groups, halves.first, these[..halves.middle], that, those, reach)
    link_across(edit groups, halves.second, these[halves.middle..], that, those, reach)
  } else if that.halves is none or these.size == 1 {
    // Either both are small, or they're two close spots, which this joins once and for all.
    link_each_pair(edit groups, these, those, reach)
  } else {
    (first, rest) = (these[..1], these[1..])
    link_across(edit groups, tree.leaf_of(first), first, that, those, reach)
    link_across(edit groups, tree.leaf_of(rest), rest, that, those, reach)
  }
}

fn link_each_pair(edit groups: UnionFind, these: [Entry], those: [Entry], reach: Reach) {
  claim keeps_links(old groups, groups)
  claim are_linked(groups, these, those, reach)
  claim adds_only_close_links(old groups, groups, these, those, reach)

  for i, a in these {
    for j, b in those {
      // The earlier entries are linked to all of `those`, and this one to those tried so far.
      invariant keeps_links(old groups, groups) and are_linked(groups, these[..i], those, reach)
      invariant are_linked(groups, [a], those[..j], reach)
      invariant adds_only_close_links(old groups, groups, these, those, reach)

      if a.place.is_close_to(b.place, reach) { _ = groups.union(a.index, b.index) }
    }
  }
}
