// Helpers that make up inputs for tests.
import random
import ./space { Place }

pub fn pick<T: Copy>(edit rng: random.Rng, choices: [T]) -> T { choices[rng.below(choices.size)] }

pub fn on_a_line(xs: [Int]) -> List<Place> { xs.map(x => Place { x, y: 0, z: 0 }) }

// A catalog of stars in a row, 18 arcseconds apart. The functions get each one's index, and an id
// goes into its cell just as it is.
pub fn row_of_stars(count: Size, id: fn(Int) -> Text, brightness: fn(Int) -> Int) -> Text {
  rows = List.filled_by(count, i => "{id(i)},10,{F64(i) * 0.005},,,{brightness(i)}")
  "id,ra,dec,pm_ra,pm_dec,brightness\n" + rows.join("\n")
}
