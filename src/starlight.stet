// A star, its light, and the order that puts the brightest first.
import ./sky { Position }

// An amount of light, on a linear scale, so that amounts can be added.
pub type Brightness = Int where it >= 0

// A star on the show's date. It's pinned if a label or a line uses it.
pub data Star { position: Position, brightness: Brightness, is_pinned: Bool = false }

pub fn Star.outshines(self, other: Star) -> Bool {
  rank(@brightness, @position) < rank(other.brightness, other.position)
}

// A key that puts the brightest first. Ties go by position, and not by row, so that the order of
// the catalog doesn't change the sky.
pub fn rank(brightness: Brightness, position: Position) -> (Int, Int, Int) {
  (-brightness, position.dec, position.ra)
}

// The brighter comes first, then the southern one, then the one with the lower right ascension.
pub spec fn may_precede(light: Int, at: Position, other_light: Int, other_at: Position) -> Bool {
  if light != other_light { return light > other_light }
  if at.dec != other_at.dec { return at.dec < other_at.dec }
  at.ra <= other_at.ra
}

pub spec fn Star.may_lead(self, other: Star) -> Bool {
  may_precede(@brightness, @position, other.brightness, other.position)
}
