// Compares the whole command with a slow, plain model of the spec, which shares no code with it.
// The stars are crowded around the poles and the tiles' corners, where mistakes are likeliest.
import random
import server/scenarios { read_file, run_command }
import ./main

const separation_arcseconds = 50

// Places are in ten-thousandths of a degree.
const degree = 10_000

// With two bands, the tiles' edges are at the equator, and at right ascensions of 0, 120 and 240.
const tile_count = 6

// The star is listed `drift` to the south of where it is on the show's date.
data Star { id: Int, ra: Int, dec: Int, drift: Int, brightness: Int }
data Point { stars: List<Star>, leader: Star, brightness: Int, is_pinned: Bool }

fn degrees(angle: Int) -> F64 { F64(angle) / F64(degree) }

fn random_star(edit rng: random.Rng, id: Int) -> Star {
  brightness = rng.below(6)
  if rng.chance(0.4) {
    dec = (90 * degree - rng.between(1, 500)) * if rng.chance(0.5) { 1 } else { -1 }
    return Star { id, ra: rng.below(360 * degree), dec, drift: 0, brightness }
  }

  ra = (rng.below(2) * 120 * degree + rng.between(-400, 400)).floor_mod(360 * degree)
  Star { id, ra, dec: rng.between(-400, 400), drift: rng.between(-300, 300), brightness }
}

// The show is ten years after the epoch, so a ten-thousandth of a degree is 36 milliarcseconds a
// year.
fn catalog_row(star: Star) -> Text {
  "s{star.id},{degrees(star.ra)},{degrees(star.dec - star.drift)},0,{36 * star.drift},{star.brightness}\n"
}

// The haversine formula.
fn are_close(a: Star, b: Star) -> Bool {
  (dec_a, dec_b) = (degrees(a.dec).to_radians(), degrees(b.dec).to_radians())
  across = (degrees(a.ra - b.ra).to_radians() / 2.0).sin().powi(2) * dec_a.cos() * dec_b.cos()
  along = ((dec_a - dec_b) / 2.0).sin().powi(2)
  2.0 * (across + along).sqrt().asin().to_degrees() * 3600.0 <= F64(separation_arcseconds)
}

fn points_of(stars: [Star], pinned: [Int]) -> List<Point> {
  var groups = List<List<Star>>()
  for star in stars {
    joined =
      groups.filter(group => group.any(other => are_close(star, other))).flat_map(group => group)
    groups.retain(group => not group.any(other => are_close(star, other)))
    groups.push(joined + [star])
  }

  groups.map(group => Point {
    stars: group,
    leader: group.sorted_by(star => (-star.brightness, star.dec, star.ra))[0],
    brightness: group.sum(star => star.brightness),
    is_pinned: group.any(star => pinned.has(star.id)),
  })
}

fn tile_of(star: Star) -> Int {
  star.ra / (120 * degree) + if star.dec < 0 { 0 } else { 3 }
}

fn brightest_first(points: [Point]) -> List<Point> {
  points.sorted_by(point => (-point.brightness, point.leader.dec, point.leader.ra))
}

fn rows_of(name: Str) -> List<Text> {
  text = read_file("sky/{name}") else panic("{name} wasn't written")
  text.lines()[1..].map(line => "{line}")
}

// Checks each tile's files, and returns each star's tile and new number, by its id.
fn check_tiles(points: [Point], limit: Int) -> Map<Int, (Int, Int?)> {
  var fates = Map<Int, (Int, Int?)>(), number = 0
  for tile in 0..tile_count {
    here = brightest_first(points.filter(point => tile_of(point.leader) == tile))
    by_need = here.sorted_by(point => not point.is_pinned)
    drawn = brightest_first(by_need.first_items(limit))

    var rows = List<Text>(), glow = 0
    for point in drawn {
      number += 1
      rows.push(
        "{number},{degrees(point.leader.ra)},{degrees(point.leader.dec)},{point.brightness}"
      )
      for star in point.stars { fates[star.id] = (tile, number) }
    }

    for star in by_need[drawn.size..].flat_map(point => point.stars) {
      glow += star.brightness
      fates[star.id] = (tile, none)
    }

    expect rows_of("tiles/{tile}.csv") == rows
    expect rows_of("tiles.csv")[tile].ends_with(",{drawn.size},{glow}")
  }

  fates
}

test "the command does what the model does" (seed: u64) with scenarios {
  var rng = random.new(seed)
  stars = List.filled_by(rng.between(1, 80), id => random_star(edit rng, id))
  labels = List.filled_by(rng.below(4), _ => rng.below(stars.size))
  lines = List.filled_by(rng.below(5), _ => (rng.below(stars.size), rng.below(stars.size)))
  limit = rng.between(1, 5)

  catalog = "id,ra,dec,pm_ra,pm_dec,brightness\n" + stars.map(catalog_row).join("")
  label_file = "star\n" + labels.map(id => "s{id}\n").join("")
  line_file = "from,to\n" + lines.map(((from, to)) => "s{from},s{to}\n").join("")
  points = points_of(stars, labels + lines.map(line => line.0) + lines.map(line => line.1))

  scenarios.run(
    main.main,
    autostart: false,
    files: [("in", catalog), ("labels", label_file), ("lines", line_file)],
    () => {
      result = run_command(
        "in -o sky --labels labels --lines lines --date 2026-01-01 --epoch 2016 --bands 2 --limit {limit} --separation {separation_arcseconds}"
      )
      needs = points.filter(point => point.is_pinned).group_by(point => tile_of(point.leader))
      if needs.any((_, pinned) => pinned.size > limit) {
        expect result.exit_code == 1 and read_file("sky/tiles.csv") is none
        return
      }

      expect result.exit_code == 0
      fates = check_tiles(points, limit)
      numbers = stars.map(star => if fates[star.id].1 is some(number) { "{number}" } else { "" })
      expect rows_of("sources.csv")
        == stars.map(star => "s{star.id},{fates[star.id].0},{numbers[star.id]}")
      expect rows_of("labels.csv") == labels.map(id => numbers[id])
      expect rows_of("lines.csv") == lines
        .filter(((from, to)) => numbers[from] != numbers[to])
        .map(((from, to)) => "{numbers[from]},{numbers[to]}")
    },
  )
}
