import math { tau }
import random
import ./samples { on_a_line }

// Spreads each group's first index along its close pairs, until nothing changes.
fn plain_groups(places: [Place], reach: Int) -> List<Size> {
  var groups: List<Size> = List.filled_by(places.size, i => i), has_changed = true
  while has_changed {
    has_changed = false
    for i, a in places {
      for j, b in places {
        squared = (a.x - b.x).pow(2) + (a.y - b.y).pow(2) + (a.z - b.z).pow(2)
        if squared <= reach * reach and groups[j] < groups[i] {
          groups[i] = groups[j]
          has_changed = true
        }
      }
    }
  }

  groups
}

fn rounded(length: F64) -> Int { length.round().to_int() else panic("that's a small number") }

test "a chain is one group, and a gap ends it" {
  expect find_groups(on_a_line([0, 31, 20, 10, 41, 99]), 10) == [0, 1, 0, 0, 1, 5]
  expect find_groups([], 10).is_empty()
}

test "the groups are those that trying every pair finds" (seed: u64, count: u8) {
  var rng = random.new(seed)
  (width, reach) = (rng.between(1, 40), rng.below(12))
  places = List.filled_by(count, _ => Place {
    x: rng.between(-width, width),
    y: rng.between(-width, width),
    z: rng.between(-2, 2),
  })

  expect find_groups(places, reach) == plain_groups(places, reach)
}

test "two crowds that are just out of reach stay apart, without trying every pair" {
  places = List.filled_by(40_000, i => Place { x: i % 2 * 101, y: 0, z: 0 })
  expect find_groups(places, 100) == List.filled_by(40_000, i => Size(i % 2))
}

test "a crowd and a ring that's just out of its reach stay apart, without trying every pair" {
  (count, reach) = (100_000, 1_000_000_000)
  ring = List.filled_by(count, i => {
    (angle, distance) = (tau * F64(i) / F64(count), F64(reach + 2))
    Place { x: rounded(distance * angle.cos()), y: rounded(distance * angle.sin()), z: 0 }
  })

  places = List.filled(count, Place { x: 0, y: 0, z: 0 }) + ring
  expect find_groups(places, reach) == List.filled(count, Size(0)) + List.filled(count, Size(count))
}

// Returns a place at this distance from the origin. Its latitude is at most `spread` radians.
fn random_place_at(edit rng: random.Rng, distance: F64, spread: F64) -> Place {
  (longitude, latitude) = (tau * rng.float(), spread * (2.0 * rng.float() - 1.0))
  Place {
    x: rounded(distance * latitude.cos() * longitude.cos()),
    y: rounded(distance * latitude.cos() * longitude.sin()),
    z: rounded(distance * latitude.sin()),
  }
}

// Near misses are the search's hardest case. Trying every pair would take minutes.
test "a crowd of any size is told apart from a ring or a belt around it in time" {
  (count, reach) = (60_000, 1_000_000_000)
  (crowd_radius, spread) = (each(0.0, 1e3, 1e6), each(0.0, 0.01))
  var rng = random.new(1)
  crowd = List.filled_by(count, _ => random_place_at(edit rng, crowd_radius, spread))
  around =
    List.filled_by(count, _ => random_place_at(edit rng, crowd_radius + F64(reach + 3), spread))
  expect find_groups(crowd + around, reach)
    == List.filled(count, Size(0)) + List.filled(count, Size(count))
}
