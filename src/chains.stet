// Stars that are linked by close pairs are a chain. This joins each chain into one point, and
// splits those that would carry light, a label or a line too far.
part proofs/chains

import ./leaders
import ./neighbors
import ./points { Merged, are_members, gather, holds_each_star }
import ./sky { Position }
import ./space { Place, Reach, are_close }
import ./starlight { Star, rank }

// A chain that was split. `arcseconds` is the distance from its brightest star to its farthest.
pub data Chain { brightest_star: Size, stars: Size, points: Size, arcseconds: F64 }

// Makes one point of each chain. The brightness of all the stars together has to fit in an Int.
pub fn join(stars: [Star], reach: Reach) -> Merged {
  claim holds_each_star(result, stars)
  claim close_pairs_merge(stars, result.point_of, reach)
  claim unlinked_stars_stay_apart(stars, result.point_of, reach)

  gather(stars, neighbors.find_groups(stars.map(star => Place.of(star.position)), reach))
}

// `whole` has one point for each chain.
pub fn split(stars: [Star], whole: Merged, reach: Reach, max_shift: Reach) -> Merged {
  proved require are_chains(whole, stars, reach)
  claim holds_each_star(result, stars)
  claim is_split_from(whole, result, stars, reach, max_shift)
  claim points_are_apart(result, reach)
  claim nothing_strays(result, stars, reach, max_shift)

  is_wide = find_wide(stars, whole, reach, max_shift)
  leader_of = choose_leaders(stars, whole, is_wide, reach)
  merged = gather(stars, groups_of(leader_of))
  proof points_stand_on_leaders(stars, leader_of, merged)
  proof leaders_make_a_split(stars, whole, is_wide, leader_of, merged, reach, max_shift)
  merged
}

// Returns, for each star, the one that its point will stand on.
fn choose_leaders(stars: [Star], whole: Merged, is_wide: [Bool], reach: Reach) -> List<Size> {
  proved require are_chains(whole, stars, reach) and is_wide.size == whole.points.size
  claim are_leaders(result, stars) and follow_chains(result, stars, whole, is_wide, reach)

  // No star is close to one in another chain, so all the chains can be split in one go.
  loose = loose_stars(stars, whole, is_wide)
  taken_by = leaders.find(loose.map(index => Place.of(stars[index].position)), reach)

  var leader_of = whole.point_of.map(chain => whole.points[chain].brightest_star)
  for at, index in loose {
    invariant leader_of.size == stars.size
    invariant every done in 0..at { leader_of[loose[done]] == loose[taken_by[done]] }
    invariant every star, chain in whole.point_of {
      is_wide[chain] or leader_of[star] == whole.points[chain].brightest_star
    }

    leader_of[index] = loose[taken_by[at]]
  }

  prove every a in 0..loose.size {
    every b in 0..loose.size {
      if leader_of[loose[b]] == loose[b]
          and is_near(stars[loose[a]].position, stars[loose[b]].position, reach) {
        taken_by[b] == b
          and taken_by[a] <= b
          and stars[leader_of[loose[a]]].may_lead(stars[loose[b]])
          and (leader_of[loose[a]] != loose[a] or a == b)
      }
    }
  }

  prove every index, leader in leader_of {
    every other in 0..stars.size {
      if leader_of[other] == other
          and is_near(stars[index].position, stars[other].position, reach) {
        stars[leader].may_lead(stars[other]) and (leader != index or other == index)
      }
    }
  } by {
    prove whole.point_of[index] == whole.point_of[other]
    prove if is_wide[whole.point_of[index]] { loose.has(index) and loose.has(other) }
  }

  leader_of
}

// Returns the stars of the wide chains, brightest first. A stable sort keeps ties in row order.
fn loose_stars(stars: [Star], whole: Merged, is_wide: [Bool]) -> List<Size> {
  proved require whole.point_of.size == stars.size
  proved require every chain in whole.point_of { chain < is_wide.size }
  claim every index in result { index < stars.size and is_wide[whole.point_of[index]] }
  claim every index, chain in whole.point_of { result.has(index) or not is_wide[chain] }
  claim result.all_distinct(index => index)
  claim every j in 0..result.size {
    every i in 0..j { stars[result[i]].may_lead(stars[result[j]]) }
  }

  var loose = List<Size>()
  for index, chain in whole.point_of {
    invariant loose.all_distinct(each => each)

    if is_wide[chain] { loose.push(index) }
  }

  loose.sort_by(index => rank(stars[index].brightness, stars[index].position))
  loose
}

// Returns, for each chain, whether it has to be split.
fn find_wide(stars: [Star], whole: Merged, reach: Reach, max_shift: Reach) -> List<Bool> {
  proved require are_chains(whole, stars, reach)
  claim result.size == whole.points.size
  claim every chain, is_wide in result {
    is_wide == must_split(chain, whole, stars, reach, max_shift)
  }

  var is_wide = List.filled(whole.points.size, false)
  for index, star in stars {
    invariant every id, is_marked in is_wide {
      not is_marked or must_split(id, whole, stars, reach, max_shift)
    }

    invariant every done in 0..index {
      is_wide[whole.point_of[done]]
        or not strays(stars[done], whole.points[whole.point_of[done]].position, reach, max_shift)
    }

    chain = whole.point_for(index)
    if is_wide[chain.id] or chain.brightest_star == index { continue }

    (from, to) = (Place.of(star.position), Place.of(chain.position))
    is_wide[chain.id] =
      not from.is_close_to(to, max_shift) or (star.is_pinned and not from.is_close_to(to, reach))
  }

  is_wide
}

// Returns, for each star, the index of the first that has the same leader.
fn groups_of(leader_of: [Size]) -> List<Size> {
  proved require every leader in leader_of { leader < leader_of.size }
  claim result.size == leader_of.size
  claim every i, first in result { first <= i and result[first] == first }
  claim every i, a in result {
    every j, b in result { (a == b) == (leader_of[i] == leader_of[j]) }
  }

  var first_led_by: List<Size> = List.filled(leader_of.size, 0)
  for index, leader in reverse leader_of {
    invariant every done in index..leader_of.size {
      first = first_led_by[leader_of[done]]
      first <= done and leader_of[first] == leader_of[done]
    }

    first_led_by[leader] = index
  }

  leader_of.map(leader => first_led_by[leader])
}

// Lists the chains in `whole` that are more than one point in `merged`.
pub fn list_split(stars: [Star], whole: Merged, merged: Merged) -> List<Chain> {
  var chains = whole.points.map(point => Chain {
    brightest_star: point.brightest_star,
    stars: 0,
    points: 0,
    arcseconds: 0.0,
  })

  for point in merged.points { chains[whole.point_of[point.brightest_star]].points += 1 }
  for index, id in whole.point_of {
    edit chain = chains[id]
    chain.stars += 1
    if chain.points > 1 {
      arcseconds = stars[index].position.arcseconds_to(whole.points[id].position)
      chain.arcseconds = max(chain.arcseconds, arcseconds)
    }
  }

  chains.retain(chain => chain.points > 1)
  chains.sort_by(chain => (-chain.stars, chain.brightest_star))
  chains
}

spec fn is_near(a: Position, b: Position, reach: Int) -> Bool {
  are_close(Place.of(a), Place.of(b), reach)
}

pub spec fn close_pairs_merge(stars: [Star], point_of: [Size], reach: Int) -> Bool {
  point_of.size == stars.size and every i, a in stars {
    every j, b in stars {
      if are_close(Place.of(a.position), Place.of(b.position), reach) { point_of[i] == point_of[j] }
    }
  }
}

// Two stars are linked by a chain of close pairs unless some island holds just one of them. So this
// says that stars only share a point if such a chain links them.
pub spec fn unlinked_stars_stay_apart(stars: [Star], point_of: [Size], reach: Int) -> Bool {
  every island: Set<Size> {
    if is_island(island, stars, reach) {
      every i, a in point_of {
        every j, b in point_of {
          if island.has(i) and not island.has(j) { a != b }
        }
      }
    }
  }
}

// Whether no star in the set is close to one outside it. The set holds indexes.
pub spec fn is_island(island: Set<Size>, stars: [Star], reach: Int) -> Bool {
  every i, a in stars {
    every j, b in stars {
      if are_close(Place.of(a.position), Place.of(b.position), reach) {
        island.has(i) == island.has(j)
      }
    }
  }
}

pub spec fn points_are_apart(merged: Merged, reach: Int) -> Bool {
  every i, a in merged.points {
    every j, b in merged.points { i == j or not is_near(a.position, b.position, reach) }
  }
}

// Whether each star is within the separation of its point, or else has no pin and is within the max
// shift.
pub spec fn nothing_strays(merged: Merged, stars: [Star], reach: Int, max_shift: Int) -> Bool {
  every index, star in stars {
    to = merged.points[merged.point_of[index]].position
    is_near(star.position, to, reach)
      or (not star.is_pinned and is_near(star.position, to, max_shift))
  }
}

spec fn must_split(chain: Int, whole: Merged, stars: [Star], reach: Int, max_shift: Int) -> Bool {
  any index, star in stars {
    whole.point_of[index] == chain and strays(star, whole.points[chain].position, reach, max_shift)
  }
}

spec fn strays(star: Star, to: Position, reach: Int, max_shift: Int) -> Bool {
  not is_near(star.position, to, max_shift)
    or (star.is_pinned and not is_near(star.position, to, reach))
}

// Whether no point spans two chains, and a chain is still one point unless it must be split. In one
// that must, each star goes to the point with the brightest star within its reach. Since the points
// are also apart, and stand on their brightest stars, only one way of splitting fits.
pub spec fn is_split_from(
  whole: Merged,
  merged: Merged,
  stars: [Star],
  reach: Int,
  max_shift: Int,
) -> Bool {
  every i, a in merged.point_of {
    every j, b in merged.point_of { a != b or whole.point_of[i] == whole.point_of[j] }
  }
    and every index, star in stars {
      (chain, point) = (whole.point_of[index], merged.points[merged.point_of[index]])
      if must_split(chain, whole, stars, reach, max_shift) {
        is_near(star.position, point.position, reach) and every other in merged.points {
          if is_near(star.position, other.position, reach) {
            stars[point.brightest_star].may_lead(stars[other.brightest_star])
          }
        }
      } else {
        point.position == whole.points[chain].position
      }
    }
}
