// Helpers that make up inputs for tests.
import random
import ./space { Place }

pub fn pick<T: Copy>(edit rng: random.Rng, choices: [T]) -> T { choices[rng.below(choices.size)] }

pub fn on_a_line(xs: [Int]) -> List<Place> { xs.map(x => Place { x, y: 0, z: 0 }) }
