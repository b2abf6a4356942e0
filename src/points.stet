// A point, and what it owes to the stars that it's made of, however they were grouped.
import ./sky { Position }
import ./starlight { Brightness, Star, may_precede }

// One or more stars, drawn as one. It stands on its brightest star. A center of light could land
// close to another point, which would then have to merge too.
pub data Point {
  id: Size,
  brightest_star: Size,
  position: Position,
  brightness: Brightness,
  is_pinned: Bool,
}

// `point_of` has the id of each star's point, which is an index in `points`.
pub data Merged { points: List<Point>, point_of: List<Size> }

pub fn Merged.point_for(self, star: Size) -> Point { @points[@point_of[star]] }

// Makes a point of each group. `groups` has, for each star, the index of the first in its group.
pub fn gather(stars: [Star], groups: [Size]) -> Merged {
  proved require groups.size == stars.size
  proved require every i, first in groups { first <= i and groups[first] == first }
  claim holds_each_star(result, stars)
  claim every i, a in result.point_of {
    every j, b in result.point_of { (a == b) == (groups[i] == groups[j]) }
  }

  var points = List<Point>(), point_of = List<Size>()
  for index, star in stars {
    invariant point_of.size == index
    invariant points.sum(point => point.brightness) == stars[..index].sum(each => each.brightness)

    // The points so far match the groups, one to one.
    invariant every done in 0..index { point_of[done] == point_of[groups[done]] }
    invariant every done in 0..index {
      groups[points[point_of[done]].brightest_star] == groups[done]
    }

    if groups[index] == index {
      id = points.size
      Star { position, brightness, is_pinned } = star
      points.push(Point { id, brightest_star: index, position, brightness, is_pinned })
      point_of.push(id)
    } else {
      id = point_of[groups[index]]
      points[id] = points[id].with_star(stars, index)
      point_of.push(id)
    }
  }

  Merged { points, point_of }
}

fn Point.with_star(self, stars: [Star], index: Size) -> Point {
  star = stars[index]
  brightest_star = if star.outshines(stars[@brightest_star]) { index } else { @brightest_star }
  Point {
    id: @id,
    brightest_star,
    position: stars[brightest_star].position,
    brightness: @brightness + star.brightness,
    is_pinned: @is_pinned or star.is_pinned,
  }
}

pub spec fn Point.may_lead(self, other: Point) -> Bool {
  may_precede(@brightness, @position, other.brightness, other.position)
}

// Whether each star is in one point, which has just its stars' light and pins.
pub spec fn holds_each_star(merged: Merged, stars: [Star]) -> Bool {
  merged.point_of.size == stars.size
    and are_members(stars, merged.points, merged.point_of)
    and have_their_light(stars, merged.points, merged.point_of)
    and have_their_pins(stars, merged.points, merged.point_of)
    and merged.points.sum(point => point.brightness) == stars.sum(star => star.brightness)
}

// Whether each star has a point, which is pinned if the star is, and stands on its brightest star.
pub spec fn are_members(stars: [Star], points: [Point], point_of: [Size]) -> Bool {
  point_of.size <= stars.size
    and every id, point in points {
      point.id == id
        and point.brightest_star < point_of.size
        and point_of[point.brightest_star] == id
        and point.position == stars[point.brightest_star].position
    }
    and every index, id in point_of {
      id < points.size
        and (points[id].is_pinned or not stars[index].is_pinned)
        and stars[points[id].brightest_star].may_lead(stars[index])
    }
}

// Whether each point is exactly as bright as its stars together.
spec fn have_their_light(stars: [Star], points: [Point], point_of: [Size]) -> Bool {
  every id, point in points { point.brightness == light_of(id, stars, point_of) }
}

spec fn light_of(id: Int, stars: [Star], point_of: [Size]) -> Int {
  if point_of.size == 0 or point_of.size > stars.size { return 0 }
  last = point_of.size - 1
  light_of(id, stars, point_of[..last])
    + if point_of[last] == id { stars[last].brightness } else { 0 }
}

// Whether a point is only pinned if one of its stars is.
spec fn have_their_pins(stars: [Star], points: [Point], point_of: [Size]) -> Bool {
  point_of.size <= stars.size and every id, point in points {
    not point.is_pinned
      or any index in 0..point_of.size { point_of[index] == id and stars[index].is_pinned }
  }
}
