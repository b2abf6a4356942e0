// Decides which of a tile's points stay, and which become glow.
import ./points { Point }
import ./starlight { Brightness, rank }

// The most points that one tile may hold.
pub type Limit = Int where it >= 1

// Both lists have the brightest first. The dome draws `points`, and `faded` makes up the glow.
// `min_brightness` is the cutoff that the tile was fitted to.
pub type Tile {
  pub readonly points: List<Point>,
  pub readonly faded: List<Point>,
  pub readonly min_brightness: Brightness,
}

pub fn Tile.glow(self) -> Brightness {
  // The claims about the whole sky's light count the faded points, and this ties the glow to them.
  claim result == @faded.sum(point => point.brightness)

  @faded.sum(point => point.brightness)
}

pub fn Tile.brightest_faded(self) -> Brightness? {
  claim (result is none) == @faded.is_empty()
  claim if result is some(brightest) {
    @faded.any(lost => lost.brightness == brightest)
      and @faded.all(lost => lost.brightness <= brightest)
  }

  @faded.map(point => point.brightness).max()
}

// Whether the limit turned a point into glow that the cutoff would have kept.
pub fn Tile.had_too_many(self) -> Bool { @faded.any(lost => lost.brightness >= @min_brightness) }

// How faint the tile goes: its faintest point that makes the cut, and that nothing in the glow
// outshines. A pinned point that's fainter still doesn't count, since it would make the tile seem
// deeper than it is.
pub fn Tile.depth(self) -> Brightness? {
  claim if result is some(depth) {
    depth >= @min_brightness
      and @points.any(point => point.brightness == depth)
      and @faded.all(lost => lost.brightness <= depth)
  }

  // A point is only below the depth, or in a tile with none, if it misses the cut or the glow has a
  // brighter one.
  claim every point in @points {
    (result is some(depth) and depth <= point.brightness)
      or point.brightness < @min_brightness
      or @faded.any(lost => lost.brightness > point.brightness)
  }

  least = max(@min_brightness, @brightest_faded() else 0)
  @points.map(point => point.brightness).filter(light => light >= least).min()
}

// Whether pinned points took the places of all those that could have set a depth.
pub fn Tile.is_crowded_out(self) -> Bool { @had_too_many() and @depth() is none }

pub fn pinned_count(points: [Point]) -> Size { points.count(point => point.is_pinned) }

// A pinned point stays even if it's fainter than `min_brightness`, since a label or a line needs
// it.
pub fn fit(take candidates: List<Point>, limit: Limit, min_brightness: Brightness) -> Tile {
  proved require pinned_count(candidates) <= limit
  claim is_permutation(result.points + result.faded, old candidates)
  claim result.is_fitted(limit, min_brightness)
  claim are_brightest_first(result.points) and are_brightest_first(result.faded)
  claim every point in old candidates {
    if point.is_pinned { result.points.has(point) }
  }

  candidates.sort_by(point => rank(point.brightness, point.position))
  var points = List<Point>(), faded = List<Point>(), room = limit - pinned_count(candidates)
  for at, point in candidates {
    invariant is_permutation(points + faded, candidates[..at])
    invariant room >= 0
      and points.size + room + candidates[at..].count(each => each.is_pinned) == limit
    invariant room == 0 or faded.all(lost => lost.brightness < min_brightness)
    invariant are_no_brighter(faded, points) and are_no_brighter(candidates[at..], points)

    if point.is_pinned {
      points.push(point)
    } else if room > 0 and point.brightness >= min_brightness {
      points.push(point)
      room -= 1
    } else {
      faded.push(point)
    }
  }

  Tile { points, faded, min_brightness }
}

// Whether the tile has this cutoff, keeps to it and to the limit, and gave up only what it had to.
pub spec fn Tile.is_fitted(self, limit: Int, min_brightness: Int) -> Bool {
  @min_brightness == min_brightness
    and @points.size <= limit
    and every kept in @points { kept.is_pinned or kept.brightness >= min_brightness }
    and every lost in @faded { lost.brightness < min_brightness or @points.size == limit }
    and every lost in @faded { not lost.is_pinned }
    and are_no_brighter(@faded, @points)
}

// Only a pin lets a point stay while one that comes before it fades.
pub spec fn are_no_brighter(faded: [Point], points: [Point]) -> Bool {
  every lost in faded {
    every kept in points { kept.is_pinned or kept.may_lead(lost) }
  }
}

pub spec fn are_brightest_first(points: [Point]) -> Bool {
  every j in 0..points.size {
    every i in 0..j { points[i].may_lead(points[j]) }
  }
}
