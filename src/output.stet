// Writes the folder that the dome loads.
import csv
import file_trees { TreeWriter }
import system
import ./dome { Dome }
import ./numbering { Numbers }
import ./overlays { Overlay }
import ./sky { degrees_text }
import ./tiles { Tile }

const chunk_bytes = 1 << 16

// The folder appears whole or not at all. It may replace an empty folder, but nothing else.
pub fn save(folder: Path, dome: Dome, ids: Set<Text>, overlays: [Overlay], report: Str) {
  proved require every overlay in overlays { overlay.is_drawn_in(dome) }

  numbers = Numbers(dome)
  options = system.TreeOptions {
    max_total_bytes: Size.largest(),
    mode: 0o666,
    allow_empty_target: true,
  }

  file_trees.save_tree_with(folder, options, (edit tree) => {
    add_index(edit tree, dome, numbers)
    tree.add_folder("tiles")
    for index, tile in dome.tiles { add_tile(edit tree, "tiles/{index}.csv", tile, numbers) }
    add_sources(edit tree, dome, ids, numbers)
    for overlay in overlays {
      rows = overlay.rewritten(dome, numbers)
      add_csv(edit tree, overlay.kind.file_name, overlay.header, rows.size, row => rows[row])
    }

    tree.add_file("report.txt", add => add(report))
  })
}

fn add_index(edit tree: TreeWriter, dome: Dome, numbers: Numbers) {
  header: List<Text> = [
    "tile", "ra_from", "ra_to", "dec_from", "dec_to", "first_star", "stars", "glow",
  ]
  add_csv(edit tree, "tiles.csv", header, dome.tiles.size, index => {
    (tile, bounds) = (dome.tiles[index], dome.grid.tiles[index])
    [
      "{index}",
      degrees_text(bounds.ra_from),
      degrees_text(bounds.ra_to),
      degrees_text(bounds.dec_from),
      degrees_text(bounds.dec_to),
      if tile.points.first() is some(first) { "{numbers.of_drawn(first)}" } else { "" },
      "{tile.points.size}",
      "{tile.glow()}",
    ]
  })
}

fn add_tile(edit tree: TreeWriter, name: Str, tile: Tile, numbers: Numbers) {
  add_csv(edit tree, name, ["star", "ra", "dec", "brightness"], tile.points.size, row => {
    point = tile.points[row]
    (ra, dec) = (degrees_text(point.position.ra), degrees_text(point.position.dec))
    ["{numbers.of_drawn(point)}", ra, dec, "{point.brightness}"]
  })
}

// Says where each source star's light went. A star with no number is in its tile's glow.
fn add_sources(edit tree: TreeWriter, dome: Dome, ids: Set<Text>, numbers: Numbers) {
  add_csv(edit tree, "sources.csv", ["id", "tile", "star"], ids.size, row => {
    point = dome.merged.point_for(row)
    [
      ids.key_at(row),
      "{dome.grid.tile_of(point.position)}",
      if numbers.find(point) is some(number) { "{number}" } else { "" },
    ]
  })
}

fn add_csv(
  edit tree: TreeWriter,
  name: Str,
  header: [Text],
  row_count: Size,
  cells_of: fn(Size) -> List<Text>,
) {
  tree.add_file(name, add => {
    var writer = csv.Writer.for_programs(',', line_ending: :lf)
    writer.write_row(header)
    for row in 0..row_count {
      writer.write_row(cells_of(row))
      if writer.pending_bytes() >= chunk_bytes { add(writer.take_text()) }
    }

    add(writer.take_text())
  })
}
