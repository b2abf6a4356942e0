// Merges the stars that the projector can't separate into points.
import ./chains { Chain }
import ./points { Merged, holds_each_star }
import ./space { Reach }
import ./starlight { Star }

// `split_chains` has the one with the most stars first. It's none if there was no max shift.
pub data Outcome { merged: Merged, split_chains: List<Chain>? }

// With no max shift, each chain is one point, however long it is.
pub fn merge(stars: [Star], reach: Reach, max_shift: Reach?) -> Outcome {
  claim holds_each_star(result.merged, stars)
  claim chains.unlinked_stars_stay_apart(stars, result.merged.point_of, reach)
  claim max_shift is not none or chains.close_pairs_merge(stars, result.merged.point_of, reach)
  claim (result.split_chains is none) == (max_shift is none)
  claim if chains.join(stars, reach) returns whole {
    if max_shift is some(shift) {
      chains.is_split_from(whole, result.merged, stars, reach, shift)
    } else {
      result.merged == whole
    }
  }

  // Whatever the rule for splitting says, these are the harms that it mustn't do.
  claim chains.points_are_apart(result.merged, reach)
  claim if max_shift is some(shift) { chains.nothing_strays(result.merged, stars, reach, shift) }

  whole = chains.join(stars, reach)
  shift = max_shift else return Outcome { merged: whole, split_chains: none }
  merged = chains.split(stars, whole, reach, shift)
  split_chains = chains.list_split(stars, whole, merged)
  Outcome { merged, split_chains }
}
