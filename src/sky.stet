// Places on the sky, and how a star moves between them.
import time

// Angles are whole numbers of ten-millionths of a degree (0.36 milliarcseconds), which is just what
// the output shows. So rounding can't put a point outside the tile that it was written to.
pub const units_per_degree = 10_000_000
pub const quarter_turn = 90 * units_per_degree
pub const half_turn = 180 * units_per_degree
pub const full_turn = 360 * units_per_degree

pub type RightAscension = Int where 0 <= it < full_turn
pub type Declination = Int where -quarter_turn <= it <= quarter_turn
pub data Position { ra: RightAscension, dec: Declination }

// A star's place in degrees, and its motion in milliarcseconds a year. As in Hipparcos and Gaia,
// `pm_ra` is measured along the sky, so it already includes the cosine of the declination.
pub data Listing { ra: F64, dec: F64, pm_ra: F64, pm_dec: F64 }

// The x axis points to a right ascension of 0, and the z axis to the north pole.
pub data Direction { x: F64, y: F64, z: F64 }

// Returns the Julian years from an epoch, such as 2016.0, to the start of a date.
pub fn years_between(epoch: F64, date: time.Date) -> F64 {
  // The epoch 2000.0 is noon on this day.
  new_year = time.Date { year: 2000, month: 1, day: 1 }
  days = F64(time.days_between(new_year, date)) - 0.5
  days / 365.25 - (epoch - 2000.0)
}

// The star travels in a straight line through space, across the line of sight. Unlike adding the
// motion to the two angles, this works at a pole, and across one.
pub fn Listing.position_after(self, years: F64) -> Position {
  (ra, dec) = (@ra.to_radians(), @dec.to_radians())
  east = milliarcseconds_to_radians(@pm_ra * years)
  north = milliarcseconds_to_radians(@pm_dec * years)
  from_axis = dec.cos() - north * dec.sin()

  Direction {
    x: from_axis * ra.cos() - east * ra.sin(),
    y: from_axis * ra.sin() + east * ra.cos(),
    z: dec.sin() + north * dec.cos(),
  }.position()
}

fn milliarcseconds_to_radians(angle: F64) -> F64 { (angle / 3_600_000.0).to_radians() }

fn Direction.position(self) -> Position {
  Position {
    ra: radians_to_units(@y.atan2(@x)).floor_mod(full_turn),
    dec: radians_to_units(@z.atan2(@x.hypot(@y))),
  }
}

fn radians_to_units(angle: F64) -> Int {
  (angle.to_degrees() * F64(units_per_degree)).round().to_int()
    else panic("a star's place and motion are finite")
}

pub fn units_to_degrees(angle: Int) -> F64 { F64(angle) / F64(units_per_degree) }
pub fn units_to_radians(angle: Int) -> F64 { units_to_degrees(angle).to_radians() }

// The result has a length of 1.
pub fn Position.direction(self) -> Direction {
  (ra, dec) = (units_to_radians(@ra), units_to_radians(@dec))
  Direction { x: dec.cos() * ra.cos(), y: dec.cos() * ra.sin(), z: dec.sin() }
}

pub fn Position.arcseconds_to(self, other: Position) -> F64 {
  (a, b) = (@direction(), other.direction())
  apart = (a.x - b.x).hypot(a.y - b.y).hypot(a.z - b.z)
  together = (a.x + b.x).hypot(a.y + b.y).hypot(a.z + b.z)
  2.0 * apart.atan2(together).to_degrees() * 3600.0
}

// Writes an angle in degrees, exactly, and with no zeros at the end.
pub fn degrees_text(angle: Int) -> Text { Degrees.units(angle).text().without_trailing_zeros() }

type Degrees = Decimal(7)
