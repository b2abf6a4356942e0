import random
import ./samples { on_a_line }

// Tries each place against all the leaders before it.
fn plain_leaders(places: [Place], reach: Int) -> List<Size> {
  var leaders = List<Size>(), leader_of = List<Size>()
  for index, a in places {
    found = leaders.first_where(leader => {
      b = places[leader]
      (a.x - b.x).pow(2) + (a.y - b.y).pow(2) + (a.z - b.z).pow(2) <= reach * reach
    })

    leader_of.push(found else index)
    if found is none { leaders.push(index) }
  }

  leader_of
}

test "a leader takes what's within its reach, and a place that's taken takes nothing" {
  expect find(on_a_line([0, 10, 11, 21, 22]), 10) == [0, 0, 2, 2, 4]
  expect find([], 10).is_empty()
}

test "a place between two leaders goes to the earlier, even if the other is nearer" {
  expect find(on_a_line([0, 11, 10]), 10) == [0, 1, 0]
}

test "the leaders are those that trying every pair finds" (seed: u64, count: u8) {
  var rng = random.new(seed)
  (width, reach) = (rng.between(1, 40), rng.below(12))
  places = List.filled_by(count, _ => Place {
    x: rng.between(-width, width),
    y: rng.between(-width, width),
    z: rng.between(-2, 2),
  })

  expect find(places, reach) == plain_leaders(places, reach)
}

test "a long row, or two crowds just out of reach, are shared out without trying every pair" {
  count = 200_000
  expect find(on_a_line(List.filled_by(count, i => i)), 1)
    == List.filled_by(count, i => Size(i - i % 2))
  expect find(on_a_line(List.filled_by(count, i => i % 2 * 101)), 100)
    == List.filled_by(count, i => Size(i % 2))
}

// Here a place waits for the next one, or for the farthest that it can reach, all along the row.
test "a row that's in reverse is shared out in time, however crowded it is" {
  (count, reach) = (200_000, each(1, 20_000))
  expect find(on_a_line(List.filled_by(count, i => -i)), reach)
    == List.filled_by(count, i => Size(i - i % (reach + 1)))
}
