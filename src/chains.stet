// Splits the chains of close stars that would carry light, a label or a line too far.
import ./leaders
import ./merging { Merged, Star }
import ./space { Place, Reach }

// A chain that was split. `arcseconds` is the distance from its brightest star to its farthest.
pub data Chain { brightest_star: Size, stars: Size, points: Size, arcseconds: F64 }

// `split_chains` has the one with the most stars first. It's none if there was no max shift.
pub data Outcome { merged: Merged, split_chains: List<Chain>? }

// Merges the stars. With no max shift, each chain is one point, however long it is.
pub fn merge(stars: [Star], reach: Reach, max_shift: Reach?) -> Outcome {
  whole = merging.merge(stars, reach)
  shift = max_shift else return Outcome { merged: whole, split_chains: none }
  merged = split(stars, whole, reach, shift)
  split_chains = list_split(stars, whole, merged)
  Outcome { merged, split_chains }
}

// `whole` has one point for each chain.
fn split(stars: [Star], whole: Merged, reach: Reach, max_shift: Reach) -> Merged {
  is_wide = find_wide(stars, whole, reach, max_shift)
  var loose = List<Size>()
  for index, chain in whole.point_of {
    if is_wide[chain] { loose.push(index) }
  }

  // No star is close to one in another chain, so all the chains can be split in one go.
  loose.sort_by(index => merging.rank(stars[index].brightness, stars[index].position))
  taken_by = leaders.find(loose.map(index => Place.of(stars[index].position)), reach)

  var leader_of = whole.point_of.map(chain => whole.points[chain].brightest_star)
  for at, index in loose { leader_of[index] = loose[taken_by[at]] }
  merging.gather(stars, groups_of(leader_of))
}

// Returns, for each chain, whether it has to be split.
fn find_wide(stars: [Star], whole: Merged, reach: Reach, max_shift: Reach) -> List<Bool> {
  var is_wide = List.filled(whole.points.size, false)
  for index, star in stars {
    chain = whole.point_for(index)
    if is_wide[chain.id] or chain.brightest_star == index { continue }

    (from, to) = (Place.of(star.position), Place.of(chain.position))
    is_wide[chain.id] =
      not from.is_close_to(to, max_shift) or (star.is_pinned and not from.is_close_to(to, reach))
  }

  is_wide
}

// Returns, for each star, the index of the first that has the same leader.
fn groups_of(leader_of: [Size]) -> List<Size> {
  var first_led_by: List<Size> = List.filled(leader_of.size, 0)
  for index, leader in reverse leader_of { first_led_by[leader] = index }
  leader_of.map(leader => first_led_by[leader])
}

// Lists the chains in `whole` that are more than one point in `merged`.
fn list_split(stars: [Star], whole: Merged, merged: Merged) -> List<Chain> {
  var chains = whole.points.map(point => Chain {
    brightest_star: point.brightest_star,
    stars: 0,
    points: 0,
    arcseconds: 0.0,
  })

  for point in merged.points { chains[whole.point_of[point.brightest_star]].points += 1 }
  for index, id in whole.point_of {
    edit chain = chains[id]
    chain.stars += 1
    if chain.points > 1 {
      arcseconds = stars[index].position.arcseconds_to(whole.points[id].position)
      chain.arcseconds = max(chain.arcseconds, arcseconds)
    }
  }

  chains.retain(chain => chain.points > 1)
  chains.sort_by(chain => (-chain.stars, chain.brightest_star))
  chains
}
