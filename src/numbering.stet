// The new star numbers. They count from 1 through the tiles in order, so each tile has one run of
// them, with its brightest point first.
import ./dome { Dome }
import ./points { Point }
import ./tiles { Tile }

// `by_point` is indexed by a point's id, and has none for a point that became glow.
pub type Numbers { by_point: List<Size?> }

pub fn Numbers.new(dome: Dome) -> Numbers {
  claim result.are_for(dome)

  var by_point: List<Size?> = List.filled(dome.merged.points.size, none), next = 1
  for index, tile in dome.tiles {
    invariant next == number_at(dome.tiles, index, 0) and are_given(by_point, dome, index)

    for at, point in tile.points {
      invariant next == number_at(dome.tiles, index, at) and are_given(by_point, dome, index)
      invariant every row, done in tile.points[..at] {
        by_point[done.id] == number_at(dome.tiles, index, row)
      }

      by_point[point.id] = next
      next += 1
    }
  }

  Numbers { by_point }
}

// Returns none if the point became glow.
pub fn Numbers.find(self, point: Point) -> Size? { @by_point[point.id] }

pub fn Numbers.of_drawn(self, point: Point) -> Size {
  @find(point) else panic("a point that's drawn has a number")
}

// The number that belongs to a row of a tile.
pub spec fn number_at(tiles: [Tile], tile: Int, row: Int) -> Int {
  require 0 <= tile <= tiles.size

  1 + tiles[..tile].sum(earlier => earlier.points.size) + row
}

// Whether the cell has the number of a tile's row, and the point in that row holds the star.
pub spec fn leads_to(cell: Str, star: Size, dome: Dome) -> Bool {
  any index, tile in dome.tiles {
    any row, point in tile.points {
      dome.merged.point_of.get(star) == point.id
        and cell == signed_decimal(number_at(dome.tiles, index, row))
    }
  }
}

// Whether each point that's drawn has the number of its row, and the others have none.
pub spec fn Numbers.are_for(self, dome: Dome) -> Bool {
  are_given(@by_point, dome, dome.tiles.size)
}

spec fn are_given(by_point: [Size?], dome: Dome, tiles_done: Int) -> Bool {
  by_point.size == dome.merged.points.size
    and every id, point in dome.merged.points { by_point[id] is none or dome.draws(point) }
    and every index, tile in dome.tiles {
      index >= tiles_done or every row, point in tile.points {
        by_point[point.id] == number_at(dome.tiles, index, row)
      }
    }
}

// Each point that's drawn has a number, and no other point has the same one.
pub proof fn no_number_is_shared(dome: Dome, a: Point, b: Point) {
  require dome.draws(a), dome.merged.points.has(b)
  claim if Numbers(dome) returns numbers {
    numbers.find(a) is not none and (numbers.find(a) != numbers.find(b) or a == b)
  }
}
