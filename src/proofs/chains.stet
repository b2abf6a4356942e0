// The steps between the leaders that a split chooses and the points that it makes.
part of chains

spec fn are_chains(whole: Merged, stars: [Star], reach: Int) -> Bool {
  close_pairs_merge(stars, whole.point_of, reach)
    and are_members(stars, whole.points, whole.point_of)
}

spec fn are_leaders(leader_of: [Size], stars: [Star]) -> Bool {
  leader_of.size == stars.size and every index, leader in leader_of {
    leader < stars.size and leader_of[leader] == leader and stars[leader].may_lead(stars[index])
  }
}

// What `is_split_from` and `points_are_apart` say of points, said of their leaders.
spec fn follow_chains(
  leader_of: [Size],
  stars: [Star],
  whole: Merged,
  is_wide: [Bool],
  reach: Int,
) -> Bool {
  every index, leader in leader_of {
    chain = whole.point_of[index]
    whole.point_of[leader] == chain
      and if is_wide[chain] {
        is_near(stars[index].position, stars[leader].position, reach)
      } else {
        leader == whole.points[chain].brightest_star
      }
  }
    and every index, leader in leader_of {
      every other in 0..stars.size {
        if leader_of[other] == other
            and is_near(stars[index].position, stars[other].position, reach) {
          stars[leader].may_lead(stars[other]) and (leader != index or other == index)
        }
      }
    }
}

// A point's brightest star may not be its leader, but is then just as bright, and in the same
// place.
spec fn stand_on(merged: Merged, leader_of: [Size], stars: [Star]) -> Bool {
  every index, id in merged.point_of {
    (point, leader) = (merged.points[id], stars[leader_of[index]])
    point.position == leader.position
      and stars[point.brightest_star].brightness == leader.brightness
  }
}

spec fn have_same_groups(point_of: [Size], leader_of: [Size]) -> Bool {
  point_of.size == leader_of.size and every i, a in point_of {
    every j, b in point_of { (a == b) == (leader_of[i] == leader_of[j]) }
  }
}

proof fn points_stand_on_leaders(stars: [Star], leader_of: [Size], merged: Merged) {
  require are_leaders(leader_of, stars) and have_same_groups(merged.point_of, leader_of)
  require are_members(stars, merged.points, merged.point_of)
  claim stand_on(merged, leader_of, stars)
}

proof fn leaders_make_a_split(
  stars: [Star],
  whole: Merged,
  is_wide: [Bool],
  leader_of: [Size],
  merged: Merged,
  reach: Int,
  max_shift: Int,
) {
  require are_chains(whole, stars, reach) and is_wide.size == whole.points.size
  require every chain, is_marked in is_wide {
    is_marked == must_split(chain, whole, stars, reach, max_shift)
  }

  require are_leaders(leader_of, stars) and follow_chains(leader_of, stars, whole, is_wide, reach)
  require have_same_groups(merged.point_of, leader_of)
  require are_members(stars, merged.points, merged.point_of) and stand_on(merged, leader_of, stars)
  claim is_split_from(whole, merged, stars, reach, max_shift)
  claim points_are_apart(merged, reach)
  claim nothing_strays(merged, stars, reach, max_shift)

  prove every id, point in merged.points {
    leader = leader_of[point.brightest_star]
    leader_of[leader] == leader
      and merged.point_of[leader] == id
      and point.position == stars[leader].position
      and stars[point.brightest_star].brightness == stars[leader].brightness
  }
}
