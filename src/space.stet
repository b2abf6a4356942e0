// Positions as whole-number places in three dimensions, where distance has no special cases: there
// is no seam at a right ascension of 0, and a pole is like anywhere else.
import ./sky { Position }

// The sky is a sphere of this radius, so one unit is about 12 billionths of an arcsecond.
const radius = 1 << 44

pub type Coordinate = Int where -radius <= it <= radius
pub data Place { x: Coordinate, y: Coordinate, z: Coordinate }

// An angle in arcseconds. Nothing on the sky is more than 180 degrees from anything else.
pub type Separation = F64 where 0.0 <= it <= 648_000.0

// The longest straight line between two places that count as close.
pub type Reach = Int where 0 <= it <= 4 * radius

pub fn Place.of(position: Position) -> Place {
  direction = position.direction()
  Place { x: scaled(direction.x), y: scaled(direction.y), z: scaled(direction.z) }
}

fn scaled(fraction: F64) -> Coordinate {
  (fraction * F64(radius)).round().to_int(-radius, radius)
    else panic("a sine or a cosine is from -1 to 1")
}

pub fn reach_of(separation: Separation) -> Reach {
  // Rounding two places and the reach changes the comparison by less than this. Adding it makes two
  // stars that are exactly the separation apart count as close, wherever they are.
  rounding_margin = 3
  2 * scaled((separation / 7200.0).to_radians().sin()) + rounding_margin
}

pub spec fn are_close(a: Place, b: Place, reach: Int) -> Bool {
  (x, y, z) = (a.x - b.x, a.y - b.y, a.z - b.z)
  x * x + y * y + z * z <= reach * reach
}

pub fn Place.is_close_to(self, other: Place, reach: Reach) -> Bool {
  claim result == are_close(self, other, reach)

  is_within(@x - other.x, @y - other.y, @z - other.z, reach)
}

fn is_within(x: Int, y: Int, z: Int, reach: Reach) -> Bool {
  i128(x) * x + i128(y) * y + i128(z) * z <= i128(reach) * reach
}

// A box whose sides are parallel to the axes.
pub data Extent { low: Place, high: Place }

pub spec fn Extent.has(self, place: Place) -> Bool {
  @low.x <= place.x <= @high.x and @low.y <= place.y <= @high.y and @low.z <= place.z <= @high.z
}

pub fn Extent.including(self, place: Place) -> Extent {
  Extent {
    low: Place { x: min(@low.x, place.x), y: min(@low.y, place.y), z: min(@low.z, place.z) },
    high: Place { x: max(@high.x, place.x), y: max(@high.y, place.y), z: max(@high.z, place.z) },
  }
}

pub fn Extent.longest_side(self) -> Int {
  max(@high.x - @low.x, max(@high.y - @low.y, @high.z - @low.z))
}

// Whether all the places in the box are close to each other.
pub fn Extent.is_tight(self, reach: Reach) -> Bool {
  claim if result {
    every a: Place {
      every b: Place {
        if @has(a) and @has(b) { are_close(a, b, reach) }
      }
    }
  }

  @low.is_close_to(@high, reach)
}

// Whether no place in this box is close to one in the other.
pub fn Extent.is_far_from(self, other: Extent, reach: Reach) -> Bool {
  claim if result {
    every a: Place {
      every b: Place {
        if @has(a) and other.has(b) { not are_close(a, b, reach) }
      }
    }
  }

  x = gap(@low.x, @high.x, other.low.x, other.high.x)
  y = gap(@low.y, @high.y, other.low.y, other.high.y)
  z = gap(@low.z, @high.z, other.low.z, other.high.z)
  prove every a: Place {
    every b: Place {
      if @has(a) and other.has(b) and are_close(a, b, reach) {
        x * x + y * y + z * z <= reach * reach
      }
    }
  } by {
    square_grows(x, a.x - b.x)
    square_grows(y, a.y - b.y)
    square_grows(z, a.z - b.z)
  }

  not is_within(x, y, z, reach)
}

fn gap(low: Coordinate, high: Coordinate, other_low: Coordinate, other_high: Coordinate) -> Int {
  max(max(other_low - high, low - other_high), 0)
}

proof fn square_grows(small: Int, large: Int) {
  require 0 <= small <= large or 0 <= small <= -large
  claim small * small <= large * large
}
