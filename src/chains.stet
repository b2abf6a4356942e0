// Splits the chains of close stars that would carry light, a label or a line too far.
import ./leaders
import ./merging { Merged, Star }
import ./space { Place, Reach }

// Merges the stars. With no max shift, each chain is one point, however long it is.
pub fn merge(stars: [Star], reach: Reach, max_shift: Reach?) -> Merged {
  whole = merging.merge(stars, reach)
  if max_shift is some(shift) { split(stars, whole, reach, shift) } else { whole }
}

// `whole` has one point for each chain.
fn split(stars: [Star], whole: Merged, reach: Reach, max_shift: Reach) -> Merged {
  is_wide = find_wide(stars, whole, reach, max_shift)
  var loose = List<Size>()
  for index, chain in whole.point_of {
    if is_wide[chain] { loose.push(index) }
  }

  // No star is close to one in another chain, so all the chains can be split in one go.
  loose.sort_by(index => merging.rank(stars[index].brightness, stars[index].position))
  taken_by = leaders.find(loose.map(index => Place.of(stars[index].position)), reach)

  var leader_of = whole.point_of.map(chain => whole.points[chain].brightest_star)
  for at, index in loose { leader_of[index] = loose[taken_by[at]] }
  merging.gather(stars, groups_of(leader_of))
}

// Returns, for each chain, whether it has to be split.
fn find_wide(stars: [Star], whole: Merged, reach: Reach, max_shift: Reach) -> List<Bool> {
  var is_wide = List.filled(whole.points.size, false)
  for index, star in stars {
    chain = whole.point_for(index)
    if is_wide[chain.id] or chain.brightest_star == index { continue }

    (from, to) = (Place.of(star.position), Place.of(chain.position))
    is_wide[chain.id] =
      not from.is_close_to(to, max_shift) or (star.is_pinned and not from.is_close_to(to, reach))
  }

  is_wide
}

// Returns, for each star, the index of the first that has the same leader.
fn groups_of(leader_of: [Size]) -> List<Size> {
  var first_led_by: List<Size> = List.filled(leader_of.size, 0)
  for index, leader in reverse leader_of { first_led_by[leader] = index }
  leader_of.map(leader => first_led_by[leader])
}
