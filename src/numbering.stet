// The new star numbers. They count from 1 through the tiles in order, so each tile has one run of
// them, with its brightest point first.
import ./dome { Dome }
import ./merging { Point }

// `by_point` is indexed by a point's id, and has none for a point that became glow.
pub type Numbers { by_point: List<Size?> }

pub fn Numbers.new(dome: Dome) -> Numbers {
  var by_point: List<Size?> = List.filled(dome.merged.points.size, none), next = 1
  for tile in dome.tiles {
    for point in tile.points {
      by_point[point.id] = next
      next += 1
    }
  }

  Numbers { by_point }
}

// Returns none if the point became glow.
pub fn Numbers.find(self, point: Point) -> Size? { @by_point[point.id] }

pub fn Numbers.of_drawn(self, point: Point) -> Size {
  @find(point) else panic("a point that's drawn has a number")
}
