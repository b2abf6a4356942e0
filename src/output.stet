// Writes the files that the dome loads.
import csv
import file_trees { TreeWriter }
import ./chains { Chain }
import ./dome { Dome }
import ./numbering { Numbers, leads_to, number_at }
import ./out_folder { OutFolder }
import ./overlays { Overlay }
import ./sky { degrees_text }

const chunk_bytes = 1 << 16

pub fn save(
  folder: OutFolder,
  dome: Dome,
  numbers: Numbers,
  ids: Set<Text>,
  overlays: [Overlay],
  report: Str,
) {
  proved require numbers.are_for(dome)
  proved require every overlay in overlays { overlay.is_drawn_in(dome) }

  // No failure is hidden, and none is made up once the folder is there.
  claim succeeds == (file_trees.save_tree_with returned _)

  folder.save((edit tree) => {
    add_index(edit tree, dome, numbers)
    tree.add_folder("tiles")
    for index in 0..dome.tiles.size { add_tile(edit tree, dome, index, numbers) }
    add_sources(edit tree, dome, ids, numbers)
    if dome.split_chains is some(chains) { add_chains(edit tree, chains, ids) }
    for overlay in overlays {
      rows = overlay.rewritten(dome, numbers)
      add_csv(edit tree, overlay.kind.file_name, overlay.header, rows.size, row => rows[row])
    }

    tree.add_file("report.txt", add => add(report))
  })
}

fn add_index(edit tree: TreeWriter, dome: Dome, numbers: Numbers) {
  proved require numbers.are_for(dome)

  header: List<Text> = [
    "tile", "ra_from", "ra_to", "dec_from", "dec_to", "first_star", "stars", "glow",
  ]
  add_csv(edit tree, "tiles.csv", header, dome.tiles.size, index => index_row(dome, index, numbers))
}

fn index_row(dome: Dome, index: Size, numbers: Numbers) -> List<Text> {
  proved require numbers.are_for(dome)

  spec listed = dome.tiles[index]
  claim result is [name, _, _, _, _, first_star, stars, glow]
    and name == signed_decimal(index)
    and (listed.points.is_empty() or first_star == signed_decimal(number_at(dome.tiles, index, 0)))
    and stars == signed_decimal(listed.points.size)
    and glow == signed_decimal(listed.faded.sum(point => point.brightness))

  (tile, bounds) = (dome.tiles[index], dome.grid.tiles[index])
  [
    "{index}",
    degrees_text(bounds.ra_from),
    degrees_text(bounds.ra_to),
    degrees_text(bounds.dec_from),
    degrees_text(bounds.dec_to),
    if tile.points.first() is some(first) { "{numbers.of_drawn(first)}" } else { "" },
    "{tile.points.size}",
    "{tile.glow()}",
  ]
}

fn add_tile(edit tree: TreeWriter, dome: Dome, index: Size, numbers: Numbers) {
  proved require numbers.are_for(dome)

  header: List<Text> = ["star", "ra", "dec", "brightness"]
  add_csv(
    edit tree,
    "tiles/{index}.csv",
    header,
    dome.tiles[index].points.size,
    row => point_row(dome, index, row, numbers),
  )
}

fn point_row(dome: Dome, index: Size, row: Size, numbers: Numbers) -> List<Text> {
  proved require numbers.are_for(dome)
  claim result is [star, _, _, brightness]
    and star == signed_decimal(number_at(dome.tiles, index, row))
    and brightness == signed_decimal(dome.tiles[index].points[row].brightness)

  point = dome.tiles[index].points[row]
  (ra, dec) = (degrees_text(point.position.ra), degrees_text(point.position.dec))
  ["{numbers.of_drawn(point)}", ra, dec, "{point.brightness}"]
}

// Says where each source star's light went. A star with no number is in its tile's glow.
fn add_sources(edit tree: TreeWriter, dome: Dome, ids: Set<Text>, numbers: Numbers) {
  proved require numbers.are_for(dome)

  add_csv(
    edit tree,
    "sources.csv",
    ["id", "tile", "star"],
    ids.size,
    star => source_row(dome, ids, star, numbers),
  )
}

fn source_row(dome: Dome, ids: Set<Text>, star: Size, numbers: Numbers) -> List<Text> {
  proved require numbers.are_for(dome)
  claim result is [_, _, number]
    and if dome.draws(dome.merged.points[dome.merged.point_of[star]]) {
      leads_to(number, star, dome)
    } else {
      number.is_empty()
    }

  point = dome.merged.point_for(star)
  [
    ids.key_at(star),
    "{dome.grid.tile_of(point.position)}",
    if numbers.find(point) is some(number) { "{number}" } else { "" },
  ]
}

fn add_chains(edit tree: TreeWriter, chains: [Chain], ids: Set<Text>) {
  header: List<Text> = ["id", "stars", "points", "arcseconds"]
  add_csv(edit tree, "chains.csv", header, chains.size, row => chain_row(chains[row], ids))
}

fn chain_row(chain: Chain, ids: Set<Text>) -> List<Text> {
  id = ids.key_at(chain.brightest_star)
  [id, "{chain.stars}", "{chain.points}", chain.arcseconds.to_fixed(1)]
}

fn add_csv(
  edit tree: TreeWriter,
  name: Str,
  header: [Text],
  row_count: Size,
  cells_of: fn(Size) -> List<Text>,
) {
  tree.add_file(name, add => {
    var writer = csv.Writer.for_programs(',', line_ending: :lf)
    writer.write_row(header)
    for row in 0..row_count {
      writer.write_row(cells_of(row))
      if writer.pending_bytes() >= chunk_bytes { add(writer.take_text()) }
    }

    add(writer.take_text())
  })
}
