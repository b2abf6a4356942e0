// Compares the whole command with a slow, plain model of the spec, which shares no code with it.
// The stars are crowded around the poles and the tiles' corners, where mistakes are likeliest.
import math { pi }
import random
import server/scenarios { CommandResult, read_file, run_command, write_file }
import ./commands { rows_of, text_of, with_stars }
import ./samples { pick }

// Places are in ten-thousandths of a degree.
const degree = 10_000

data Place { ra: Int, dec: Int }

// The command's options. The separation and the max shift are in arcseconds.
data Show {
  year: Int,
  month: Int,
  day: Int,
  epoch: F64?,
  bands: Int,
  separation: F64,
  limit: Int,
  max_shift: F64? = none,
  min_brightness: Int? = none,
}

// The model chooses where a star is on the show's date, and works back to the motion that takes it
// there. So it can put a moving star exactly on an edge, or on another star.
data Star { id: Int, listed: Place, place: Place, brightness: Int }
data Point { stars: List<Star>, place: Place, brightness: Int, is_pinned: Bool }

// A tile's place in the grid: its band, and its column among that band's `columns`.
data Cell { band: Int, column: Int, columns: Int }

// `over_limit` has those of the faded points that made the cut.
data Tile { cell: Cell, drawn: List<Point>, faded: List<Point>, over_limit: List<Point> }

fn degrees(angle: Int) -> F64 { F64(angle) / F64(degree) }
fn radians(angle: Int) -> F64 { degrees(angle).to_radians() }

fn random_show(edit rng: random.Rng) -> Show {
  epoch_year = rng.between(1950, 2030)
  years_on = pick(edit rng, [
    rng.between(2, 50),
    rng.between(-50, -2),
    rng.between(-1900, -2),
    rng.between(2, 7900),
  ])
  Show {
    year: epoch_year + years_on,
    month: rng.between(1, 12),
    day: rng.between(1, 28),
    epoch: F64(epoch_year) + 0.25 * F64(rng.below(4)),
    bands: rng.between(1, 9),

    // With the half, no two places are exactly this far apart, which the model couldn't measure.
    // space.tests has that case.
    separation: pick(edit rng, [
      0.0,
      0.5,
      F64(rng.below(100)) + 0.5,
      50.5,
      F64(rng.below(100_000)) + 0.5,
    ]),
    limit: rng.between(1, 8),
  }
}

// An odd multiple keeps the separation's half.
fn random_max_shift(edit rng: random.Rng, separation: F64) -> F64 {
  min(separation * pick(edit rng, [1.0, 1.0, 3.0, 5.0, 10_001.0]), 648_000.0)
}

// It's mostly at the brightness of a point, or just above it.
fn random_cutoff(edit rng: random.Rng, points: [Point]) -> Int {
  if rng.chance(0.1) { return pick(edit rng, [0, Int.max_value()]) }
  pick(edit rng, points).brightness + rng.below(2)
}

// A pole or a tile's corner.
fn random_center(edit rng: random.Rng, bands: Int) -> Place {
  if rng.chance(0.4) {
    return Place { ra: 0, dec: pick(edit rng, [90, -90]) * degree }
  }

  cell = pick(edit rng, cells_of(bands))
  Place {
    ra: 360 * degree * cell.column / cell.columns,
    dec: 180 * degree * cell.band / bands - 90 * degree,
  }
}

fn random_place_near(edit rng: random.Rng, center: Place, spread: Int) -> Place {
  is_polar = center.dec.abs() + spread >= 90 * degree
  ra = if is_polar { rng.below(360 * degree) } else { center.ra + rng.between(-spread, spread) }
  Place {
    ra: ra.floor_mod(360 * degree),
    dec: rng.between(max(center.dec - spread, -90 * degree), min(center.dec + spread, 90 * degree)),
  }
}

fn random_stars(edit rng: random.Rng, show: Show) -> List<Star> {
  centers = List.filled_by(rng.between(1, 4), _ => random_center(edit rng, show.bands))
  spread = (show.separation / 0.36).to_int_clamped(1, 90 * degree) * rng.between(1, 5)
  brightest = pick(edit rng, [5, 5, 1_000_000_000_000])

  List.filled_by(rng.between(1, 80), id => {
    place = random_place_near(edit rng, pick(edit rng, centers), spread)

    // A star that arrived exactly at a pole could have any right ascension.
    is_still = place.dec.abs() == 90 * degree or rng.chance(0.2)
    listed = if is_still {
      place
    } else {
      random_place_near(edit rng, place, pick(edit rng, [300, degree]))
    }

    Star { id, listed, place, brightness: rng.between(0, brightest) }
  })
}

// Julian years to the show for a row with this ref_epoch, by way of Fliegel and Van Flandern's day
// number.
fn Show.years(self, ref_epoch: F64?) -> F64 {
  epoch = @epoch else ref_epoch else 2000.0
  early = (@month - 14) / 12
  day_number = 1461 * (@year + 4800 + early) / 4
    + 367 * (@month - 2 - 12 * early) / 12
    - 3 * ((@year + 4900 + early) / 100) / 4
    + @day
    - 32075
  (F64(day_number - 2_451_545) - 0.5 - (epoch - 2000.0) * 365.25) / 365.25
}

fn Show.options(self) -> Text {
  date = "{@year.zero_pad(4)}-{@month.zero_pad(2)}-{@day.zero_pad(2)}"
  "--date {date} --bands {@bands} --limit {@limit} --separation {@separation}"
    + (if @epoch is some(year) { " --epoch {year}" } else { "" })
    + (if @max_shift is some(shift) { " --max-shift {shift}" } else { "" })
    + (if @min_brightness is some(cutoff) { " --min-brightness {cutoff}" } else { "" })
}

// The motion is the star's place on the plane that touches the sky where it's listed, which is what
// the gnomonic projection gives.
fn catalog_row(star: Star, years: F64) -> Text {
  (from, to, turn) =
    (radians(star.listed.dec), radians(star.place.dec), radians(star.place.ra - star.listed.ra))
  along = from.sin() * to.sin() + from.cos() * to.cos() * turn.cos()
  east = to.cos() * turn.sin() / along
  north = (from.cos() * to.sin() - from.sin() * to.cos() * turn.cos()) / along
  motion = [east, north].map(angle => "{angle.to_degrees() * 3_600_000.0 / years}").join(",")
  "s{star.id},{degrees(star.listed.ra)},{degrees(star.listed.dec)},{motion},{star.brightness}"
}

// None is a blank. A star needs a year or more to reach its place at a motion that's allowed.
fn random_ref_epoch(edit rng: random.Rng, show: Show) -> F64? {
  loop {
    year = pick(edit rng, [2016.0, 1991.25, 0.0, 9999.75, 0.25 * F64(rng.below(40_000))])
    ref_epoch = if rng.chance(0.3) { none } else { some(year) }
    if show.years(ref_epoch).abs() >= 1.0 { return ref_epoch }
  }
}

// The rows have a mix of years. If those are all blank, the column may be left out.
fn random_catalog(edit rng: random.Rng, stars: [Star], show: Show) -> Text {
  ref_epochs = List.filled_by(rng.between(1, 4), _ => random_ref_epoch(edit rng, show))
  has_column = ref_epochs.any(year => year is not none) or rng.chance(0.5)
  var text = "id,ra,dec,pm_ra,pm_dec,brightness" + (if has_column { ",ref_epoch" } else { "" })
  for star in stars {
    ref_epoch = pick(edit rng, ref_epochs)
    text.add("\n" + catalog_row(star, show.years(ref_epoch)))
    if has_column {
      text.add(if ref_epoch is some(year) { ",{year}" } else { "," })
    }
  }

  text + "\n"
}

// The haversine formula.
fn arcseconds_between(a: Place, b: Place) -> F64 {
  across = (radians(a.ra - b.ra) / 2.0).sin().powi(2) * radians(a.dec).cos() * radians(b.dec).cos()
  along = (radians(a.dec - b.dec) / 2.0).sin().powi(2)
  2.0 * min(across + along, 1.0).sqrt().asin().to_degrees() * 3600.0
}

// In floating point, two stars that are both at a pole aren't quite 0 apart.
fn is_near(star: Star, group: [Star], separation: F64) -> Bool {
  group.any(other => arcseconds_between(star.place, other.place) <= max(separation, 1e-9))
}

fn chains_of(stars: [Star], separation: F64) -> List<List<Star>> {
  var groups = List<List<Star>>()
  for star in stars {
    joined = groups.filter(group => is_near(star, group, separation)).flat_map(group => group)
    groups.retain(group => not is_near(star, group, separation))
    groups.push(joined + [star])
  }

  groups
}

fn brightest_of(stars: [Star]) -> Star {
  stars.sorted_by(star => (-star.brightness, star.place.dec, star.place.ra, star.id))[0]
}

// Returns the stars of each point that the chain becomes.
fn pieces_of(chain: [Star], pinned: [Int], show: Show) -> List<List<Star>> {
  max_shift = show.max_shift else return [chain]
  head = [brightest_of(chain)]
  if chain.all(star => is_near(star, head, max_shift))
      and chain.all(star => not pinned.has(star.id) or is_near(star, head, show.separation)) {
    return [chain]
  }

  var pieces = List<List<Star>>(), left = copy chain
  while not left.is_empty() {
    leader = [brightest_of(left)]
    pieces.push(left.filter(star => is_near(star, leader, show.separation)))
    left.retain(star => not is_near(star, leader, show.separation))
  }

  pieces
}

fn points_of(chains: [List<Star>], pinned: [Int], show: Show) -> List<Point> {
  chains.flat_map(chain => pieces_of(chain, pinned, show)).map(group => Point {
    stars: group,
    place: brightest_of(group).place,
    brightness: group.sum(star => star.brightness),
    is_pinned: group.any(star => pinned.has(star.id)),
  })
}

// Each band has as many tiles as there's room for squares of its height.
fn cells_of(bands: Int) -> List<Cell> {
  var cells = List<Cell>()
  for band in 0..bands {
    height = pi / F64(bands)
    area = 4.0 * pi * (height / 2.0).sin() * (height * (F64(band) + 0.5)).sin()
    columns = (area / (height * height)).round().to_int() else panic("that's a small number")
    for column in 0..columns { cells.push(Cell { band, column, columns }) }
  }

  cells
}

fn Cell.holds(self, place: Place, bands: Int) -> Bool {
  from_south = min(place.dec + 90 * degree, 180 * degree - 1)
  180 * degree * @band <= from_south * bands < 180 * degree * (@band + 1)
    and 360 * degree * @column <= place.ra * @columns < 360 * degree * (@column + 1)
}

// The edges in degrees, each rounded up to a ten-millionth: west, east, south and north.
fn Cell.edges(self, bands: Int) -> List<F64> {
  across = [@column, @column + 1].map(piece => (3_600_000_000 * piece).ceil_div(@columns))
  up = [@band, @band + 1].map(piece => (1_800_000_000 * piece).ceil_div(bands) - 900_000_000)
  (across + up).map(edge => F64(edge) / 1e7)
}

fn brightest_first(points: [Point]) -> List<Point> {
  points.sorted_by(point => (-point.brightness, point.place.dec, point.place.ra))
}

fn tiles_of(points: [Point], show: Show) -> List<Tile> {
  cells_of(show.bands).map(cell => {
    here = brightest_first(points.filter(point => cell.holds(point.place, show.bands)))
    too_faint = here.filter(
      point => not point.is_pinned
        and show.min_brightness is some(cutoff)
        and point.brightness < cutoff
    )
    by_need = here.filter(point => not too_faint.has(point)).sorted_by(point => not point.is_pinned)
    drawn = brightest_first(by_need.first_items(show.limit))
    over_limit = by_need[drawn.size..]
    Tile { cell, drawn, faded: over_limit + too_faint, over_limit }
  })
}

fn light_of(points: [Point]) -> Int { points.sum(point => point.brightness) }

// Checks each tile's files, and returns each star's tile and new number, by its id.
fn check_tiles(tiles: [Tile], bands: Int) -> Map<Int, (Int, Int?)> {
  var fates = Map<Int, (Int, Int?)>(), index_rows = List<Text>(), number = 0
  for index, tile in tiles {
    edges = tile.cell.edges(bands).map(edge => "{edge}").join(",")
    first = if tile.drawn.is_empty() { "" } else { "{number + 1}" }
    index_rows.push("{index},{edges},{first},{tile.drawn.size},{light_of(tile.faded)}")

    var rows = List<Text>()
    for point in tile.drawn {
      number += 1
      rows.push("{number},{degrees(point.place.ra)},{degrees(point.place.dec)},{point.brightness}")
      for star in point.stars { fates[star.id] = (index, number) }
    }

    for star in tile.faded.flat_map(point => point.stars) { fates[star.id] = (index, none) }
    expect rows_of("sky/tiles/{index}.csv") == rows
  }

  expect rows_of("sky/tiles.csv") == index_rows
  fates
}

// Goes down the tile's points, for as long as they make the cut and nothing in the glow is
// brighter.
fn Tile.depth(self, show: Show) -> Int? {
  var depth: Int? = none
  for point in @drawn {
    if show.min_brightness is some(cutoff) and point.brightness < cutoff { break }
    if @faded.any(lost => lost.brightness > point.brightness) { break }
    depth = point.brightness
  }

  depth
}

fn Tile.pinned_count(self) -> Int { (@drawn + @faded).count(point => point.is_pinned) }

fn refusal_of(tiles: [Tile], limit: Int) -> CommandResult {
  var stderr = ""
  for index, tile in tiles {
    needed = tile.pinned_count()
    if needed > limit {
      stderr.add("starfit: labels and lines need {needed} points in tile {index}\n")
    }
  }

  stderr.add(
    "starfit: the limit is {limit}, so nothing was written. Raise it, or label and join fewer stars\n"
  )
  CommandResult { exit_code: 1, stderr }
}

// The summary's lines about the whole sky.
fn totals_of(stars: [Star], tiles: [Tile], show: Show) -> List<Text> {
  (drawn, faded) = (tiles.flat_map(tile => tile.drawn), tiles.flat_map(tile => tile.faded))
  total = stars.sum(star => star.brightness).with_commas()
  var lines: List<Text> = [
    "Stars:      {stars.size} read, {drawn.size + faded.size} after merging",
    "Points:     {drawn.size} drawn, {faded.size} turned into glow",
    "Brightness: {total} = {light_of(drawn).with_commas()} in points + {light_of(faded).with_commas()} in glow",
    "Tiles:      {tiles.size}, of which {tiles.count(tile => tile.over_limit.size > 0)} had too many points",
  ]

  depths = tiles.filter_map(tile => tile.depth(show)).sorted()
  best = if depths.first() is some(depth) { depth.with_commas() } else { "none" }
  crowded = tiles.count(
    tile => tile.over_limit.any(lost => tile.drawn.all(kept => kept.brightness < lost.brightness))
  )
  if crowded > 0 {
    reason = "pinned points crowd out the brightest in {crowded.with_noun("tile", "tiles")}"
    lines.push("Depth:      {best} at best, none at worst, as {reason}")
  } else if depths.last() is some(worst) {
    // Whatever the tiles say, the team has to be able to trust this for the whole sky.
    expect faded.all(lost => lost.brightness <= worst)
    lines.push("Depth:      {best} at best, {worst.with_commas()} at worst")
  }

  lines
}

// Checks the summary's last line, and the warning. Any of the merges that tie may be named.
fn check_widest_merge(tiles: [Tile], show: Show, last_lines: [Text], stderr: Str) {
  var merges = List<(F64, Text)>()
  for point in tiles.flat_map(tile => tile.drawn + tile.faded) {
    brightest = point.stars.map(star => star.brightness).max()
    for to in point.stars.filter(
      star => star.place == point.place and star.brightness == brightest
    ) {
      for from in point.stars.filter(star => star.id != to.id) {
        merges.push((arcseconds_between(from.place, to.place), "from s{from.id} to s{to.id}"))
      }
    }
  }

  (widest, _) = merges.max_by(merge => merge.0) else {
    expect last_lines.is_empty() and stderr.is_empty()
    return
  }

  expect merges.any(((arcseconds, names)) => {
    arcseconds > widest - 1e-6
      and last_lines == ["Merges:     the widest is {widest.to_fixed(1)} arcseconds, {names}"]
  })

  expect stderr.is_empty()
    == (show.max_shift is not none or widest <= max(10.0 * show.separation, 1e-9))
}

// Checks chains.csv, and returns the summary's line about it. Both need a max shift.
fn check_chains(chains: [List<Star>], pinned: [Int], show: Show) -> Text? {
  if show.max_shift is none {
    expect read_file("sky/chains.csv") is none
    return none
  }

  var rows = List<Text>(), points = 0
  for chain in chains.sorted_by(chain => (-chain.size, brightest_of(chain).id)) {
    (head, pieces) = (brightest_of(chain), pieces_of(chain, pinned, show).size)
    if pieces == 1 { continue }

    farthest = chain.map(star => arcseconds_between(star.place, head.place)).max()
      else panic("a chain has stars")
    rows.push("s{head.id},{chain.size},{pieces},{farthest.to_fixed(1)}")
    points += pieces
  }

  expect rows_of("sky/chains.csv") == rows
  "Chains:     {rows.size} split into {points} points"
}

// The words in each row of the report's table.
fn depth_rows(tiles: [Tile], show: Show) -> List<Text> {
  List.filled_by(tiles.size, index => {
    tile = tiles[index]
    edges = tile.cell.edges(show.bands).map(edge => edge.to_fixed(2))
    figures = [tile.depth(show), tile.faded.first()?.brightness, light_of(tile.faded)].map(
      figure => if figure is some(light) { light.with_commas() } else { "-" }
    )
    "{index} {edges[0]} to {edges[1]} {edges[2]} to {edges[3]} {tile.drawn.size} {tile.pinned_count()} {figures.join(" ")}"
  })
}

// Returns how many labels the dome would print on the same point as another star's, and the
// report's line for each such point. `numbers` has each star's new number, as it's written.
fn sharing_of(labels: [Int], numbers: [Text]) -> (Int, List<Text>) {
  sharing = labels.filter(id => labels.any(other => other != id and numbers[other] == numbers[id]))
  var lines = List<Text>()
  for number in 1..=numbers.size {
    var ids = List<Text>()
    for id in sharing.filter(id => numbers[id] == "{number}") { ids.push_unique("s{id}") }
    if not ids.is_empty() { lines.push("star {number}: {ids.join(", ")}") }
  }

  (sharing.size, lines)
}

fn check_report(summary: Str, table_rows: [Text], left_out: [(Int, Int)], shared_points: [Text]) {
  text = text_of("sky/report.txt")
  expect text.starts_with(summary)

  rows = text.lines().map(line => line.words().list().join(" "))
  heading = rows.find_where(row => row.starts_with("tile ra dec")) else panic("there's no table")
  var expected = copy table_rows
  if not left_out.is_empty() {
    expected.append(["", "Lines left out since their ends merged"])
  }

  expected.append(left_out.map(((from, to)) => "s{from} to s{to}"))
  if not shared_points.is_empty() { expected.append(["", "Labels that share a point"]) }

  expect rows[heading + 1..] == expected + shared_points
}

// A cutoff is chosen here, since it depends on the points.
fn check_random_sky(
  edit rng: random.Rng,
  take show: Show,
  has_cutoff: Bool = false,
  max_labels: Int = 3,
) {
  stars = random_stars(edit rng, show)
  labels = List.filled_by(rng.between(0, max_labels), _ => rng.below(stars.size))
  lines = List.filled_by(rng.below(5), _ => (rng.below(stars.size), rng.below(stars.size)))

  catalog = random_catalog(edit rng, stars, show)
  label_file = "star\n" + labels.map(id => "s{id}\n").join("")
  line_file = "from,to\n" + lines.map(((from, to)) => "s{from},s{to}\n").join("")
  pinned = labels + lines.map(line => line.0) + lines.map(line => line.1)
  chains = chains_of(stars, show.separation)
  points = points_of(chains, pinned, show)
  if has_cutoff { show.min_brightness = random_cutoff(edit rng, points) }
  tiles = tiles_of(points, show)

  with_stars(catalog, () => {
    write_file("labels.csv", label_file)
    write_file("lines.csv", line_file)
    result = run_command("stars.csv -o sky --labels labels.csv --lines lines.csv {show.options()}")
    if tiles.any(tile => tile.pinned_count() > show.limit) {
      expect result == refusal_of(tiles, show.limit) and read_file("sky/tiles.csv") is none
      return
    }

    expect result.exit_code == 0
    fates = check_tiles(tiles, show.bands)
    numbers = stars.map(star => if fates[star.id].1 is some(number) { "{number}" } else { "" })
    expect rows_of("sky/sources.csv")
      == stars.map(star => "s{star.id},{fates[star.id].0},{numbers[star.id]}")
    expect rows_of("sky/labels.csv") == labels.map(id => numbers[id])

    kept = lines.filter(((from, to)) => numbers[from] != numbers[to])
    left_out = lines.filter(line => not kept.has(line))
    expect rows_of("sky/lines.csv") == kept.map(((from, to)) => "{numbers[from]},{numbers[to]}")

    (sharing, shared_points) = sharing_of(labels, numbers)
    var summary = totals_of(stars, tiles, show) + [
      "Labels:     {labels.size} written"
        + (if sharing > 0 { ", {sharing} sharing a point" } else { "" }),
      "Lines:      {kept.size} written, {left_out.size} left out since their ends merged",
    ]
    if check_chains(chains, pinned, show) is some(line) { summary.insert(1, line) }
    printed = result.stdout.lines().map(line => "{line}")
    expect printed.first_items(summary.size) == summary
    check_widest_merge(tiles, show, printed[summary.size..], result.stderr)
    check_report(result.stdout, depth_rows(tiles, show), left_out, shared_points)
  })
}

test "the command does what the model does" (seed: u64) with scenarios {
  var rng = random.new(seed)
  show = random_show(edit rng)
  check_random_sky(edit rng, show)
}

test "with a max shift, the command does what the model does" (seed: u64) with scenarios {
  var rng = random.new(seed)
  var show = random_show(edit rng)
  show.max_shift = random_max_shift(edit rng, show.separation)
  check_random_sky(edit rng, show)
}

test "with a cutoff, the command does what the model does" (seed: u64) with scenarios {
  var rng = random.new(seed)
  var show = random_show(edit rng)
  if rng.chance(0.5) { show.max_shift = random_max_shift(edit rng, show.separation) }
  check_random_sky(edit rng, show, has_cutoff: true)
}

test "without --epoch, the command does what the model does" (seed: u64) with scenarios {
  var rng = random.new(seed)
  var show = random_show(edit rng)
  show.epoch = none
  check_random_sky(edit rng, show)
}

test "with many labels, the command does what the model does" (seed: u64) with scenarios {
  var rng = random.new(seed)
  var show = random_show(edit rng)
  show.limit += 40
  if rng.chance(0.5) { show.max_shift = random_max_shift(edit rng, show.separation) }
  check_random_sky(edit rng, show, has_cutoff: rng.chance(0.5), max_labels: 40)
}
