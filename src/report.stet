// Tells the team what became of the catalog, and how faint each part of the sky goes.
import printf
import unicode
import ./catalog { Catalog }
import ./chains { Chain }
import ./dome { Dome, Settings }
import ./numbering { Numbers }
import ./overlays { Ends, Overlay, SharedPoint }
import ./sky
import ./starlight { Brightness }
import ./tiles

// Only a long chain of close pairs can carry a star's light this many separations.
const wide_merge_separations = 10.0

pub data Report { summary: Text, warning: Text?, details: Text }

// What merging did that the team may not expect.
data MergeEffects { widest: Shift?, left_out: List<Ends>, shared_points: List<SharedPoint> }

// How far a star's light was carried, to the star that its point stands on.
data Shift { from: Size, to: Size, arcseconds: F64 }

pub fn Report.new(source: Catalog, dome: Dome, numbers: Numbers, overlays: [Overlay]) -> Report {
  effects = MergeEffects {
    widest: widest_merge(source, dome),
    left_out: overlays.flat_map(overlay => overlay.collapsed_lines(dome.merged)),
    shared_points: overlays.flat_map(overlay => overlay.shared_points(dome.merged)),
  }

  Report {
    summary: summary(source, dome, overlays, effects),
    warning: wide_merge_warning(source, effects.widest, dome.settings),
    details: depth_table(dome)
      + left_out_list(source, effects.left_out)
      + shared_point_list(source, numbers, effects.shared_points),
  }
}

pub fn Report.full_text(self) -> Text { "{@summary}\n{@details}" }

// Returns none if no stars merged.
fn widest_merge(source: Catalog, dome: Dome) -> Shift? {
  var widest: Shift? = none
  for index, star in source.stars {
    point = dome.merged.point_for(index)
    if point.brightest_star == index { continue }

    arcseconds = star.position.arcseconds_to(point.position)
    if widest is some(shift) and shift.arcseconds >= arcseconds { continue }
    widest = Shift { from: index, to: point.brightest_star, arcseconds }
  }

  widest
}

fn Shift.distance(self) -> Text { "{@arcseconds.to_fixed(1)} arcseconds" }

// An id comes from the catalog, so it mustn't be able to add a line or to control a terminal.
fn shown_id(source: Catalog, star: Size) -> Text {
  printf.replace_control_chars(source.ids.key_at(star))
}

fn wide_merge_warning(source: Catalog, widest: Shift?, settings: Settings) -> Text? {
  // A team that gives a max shift has chosen how far light may be carried.
  if settings.max_shift is not none { return none }

  // The second term is for rounding, which would otherwise count when the separation is 0.
  shift = try widest
  if shift.arcseconds <= wide_merge_separations * settings.separation + 1e-6 { return none }

  "a chain of close stars carried light {shift.distance()}. The sky around {shown_id(source, shift.to)} may be too crowded for this separation. Use --max-shift to split such chains"
}

// Each of its lines is added here, in order.
fn summary(source: Catalog, dome: Dome, overlays: [Overlay], effects: MergeEffects) -> Text {
  var text = "Stars:      {star_counts(source, dome)}\n"
  if dome.split_chains is some(chains) { text.add("Chains:     {chain_counts(chains)}\n") }
  text.add("Points:     {point_counts(dome)}\n")
  text.add("Brightness: {light_totals(source, dome)}\n")
  text.add("Tiles:      {tile_counts(dome)}\n")
  if depth_range(dome) is some(range) { text.add("Depth:      {range}\n") }

  for overlay in overlays {
    text.add(match overlay.kind {
      :labels => "Labels:     {label_counts(overlay, effects.shared_points)}\n"
      :lines => "Lines:      {line_counts(overlay, effects.left_out)}\n"
    })
  }

  if effects.widest is some(shift) {
    (from, to) = (shown_id(source, shift.from), shown_id(source, shift.to))
    text.add("Merges:     the widest is {shift.distance()}, from {from} to {to}\n")
  }

  text
}

fn star_counts(source: Catalog, dome: Dome) -> Text {
  "{source.stars.size.with_commas()} read, {dome.merged.points.size.with_commas()} after merging"
}

fn chain_counts(split: [Chain]) -> Text {
  pieces = split.sum(chain => chain.points)
  "{split.size.with_commas()} split into {pieces.with_commas()} points"
}

fn point_counts(dome: Dome) -> Text {
  drawn = dome.tiles.sum(tile => tile.points.size)
  faded = dome.tiles.sum(tile => tile.faded.size)
  "{drawn.with_commas()} drawn, {faded.with_commas()} turned into glow"
}

fn light_totals(source: Catalog, dome: Dome) -> Text {
  total = source.stars.sum(star => star.brightness)
  drawn = dome.tiles.sum(tile => tile.points.sum(point => point.brightness))
  glow = dome.tiles.sum(tile => tile.glow())
  "{total.with_commas()} = {drawn.with_commas()} in points + {glow.with_commas()} in glow"
}

fn tile_counts(dome: Dome) -> Text {
  overflowed = dome.tiles.count(tile => tile.had_too_many())
  "{dome.tiles.size.with_commas()}, of which {overflowed.with_commas()} had too many points"
}

fn label_counts(labels: Overlay, shared_points: [SharedPoint]) -> Text {
  written = "{labels.rows.size.with_commas()} written"
  sharing = shared_points.sum(shared => shared.label_count)
  if sharing == 0 { written } else { "{written}, {sharing.with_commas()} sharing a point" }
}

fn line_counts(lines: Overlay, left_out: [Ends]) -> Text {
  written = lines.rows.size - left_out.size
  "{written.with_commas()} written, {left_out.size.with_commas()} left out since their ends merged"
}

// Returns none if no tile has a depth, and none lost it by having too many points.
fn depth_range(dome: Dome) -> Text? {
  deepest = dome.tiles.filter_map(tile => tile.depth()).min()
  best = if deepest is some(depth) { depth.with_commas() } else { "none" }
  if worst_depth(dome) is some(worst) { return "{best} at best, {worst.with_commas()} at worst" }

  crowded = dome.tiles.count(tile => tile.is_crowded_out())
  if crowded == 0 { return none }

  reason = "pinned points crowd out the brightest in {crowded.with_noun("tile", "tiles")}"
  "{best} at best, none at worst, as {reason}"
}

// A tile that's crowded out is the worst of all. Other tiles without a depth are left out.
fn worst_depth(dome: Dome) -> Brightness? {
  // The team relies on every point that's brighter being drawn, anywhere in the sky.
  claim if result is some(worst) {
    every tile in dome.tiles {
      every lost in tile.faded { lost.brightness <= worst }
    }
  }

  if dome.tiles.any(tile => tile.is_crowded_out()) { return none }
  dome.tiles.filter_map(tile => tile.depth()).max()
}

fn depth_table(dome: Dome) -> Text {
  var rows: List<List<Text>> = [
    ["tile", "ra", "dec", "points", "pinned", "depth", "brightest in glow", "glow"],
  ]

  for index, tile in dome.tiles {
    bounds = dome.grid.tiles[index]
    rows.push([
      "{index}",
      span(bounds.ra_from, bounds.ra_to),
      span(bounds.dec_from, bounds.dec_to),
      tile.points.size.with_commas(),
      tiles.pinned_count(tile.points).with_commas(),
      brightness_or_dash(tile.depth()),
      brightness_or_dash(tile.brightest_faded()),
      tile.glow().with_commas(),
    ])
  }

  """
    How faint each tile goes
    A tile draws every point that's brighter than its depth, and at least one that's just as bright.
    It only draws a fainter one if that's pinned by a label or a line. Smaller depths are fainter.

    {unicode.format_table(rows, List.filled(rows[0].size, :right))}
    """
}

fn span(from: Int, to: Int) -> Text {
  "{sky.units_to_degrees(from).to_fixed(2)} to {sky.units_to_degrees(to).to_fixed(2)}"
}

fn brightness_or_dash(brightness: Brightness?) -> Text {
  if brightness is some(light) { light.with_commas() } else { "-" }
}

fn left_out_list(source: Catalog, left_out: [Ends]) -> Text {
  if left_out.is_empty() { return "" }

  lines = left_out.map(ends => "{shown_id(source, ends.from)} to {shown_id(source, ends.to)}\n")
  "\nLines left out since their ends merged\n" + lines.join("")
}

fn shared_point_list(source: Catalog, numbers: Numbers, shared_points: [SharedPoint]) -> Text {
  if shared_points.is_empty() { return "" }

  var lines = shared_points.map(shared => {
    number = numbers.of_drawn(shared.point)
    ids = shared.stars.map(star => shown_id(source, star))
    (number, "star {number}: {ids.join(", ")}\n")
  })

  lines.sort_by_int(line => line.0)
  "\nLabels that share a point\n" + lines.map(line => line.1).join("")
}
