import ./sky { units_per_degree }

fn at(ra: Int, dec: Int) -> Position {
  Position { ra: ra * units_per_degree, dec: dec * units_per_degree }
}

fn covering_tiles(grid: Grid, position: Position) -> List<Int> {
  var found = List<Int>()
  for tile, bounds in grid.tiles {
    has_ra = bounds.ra_from <= position.ra < bounds.ra_to
    has_dec = bounds.dec_from <= min(position.dec, quarter_turn - 1) < bounds.dec_to
    if has_ra and has_dec { found.push(tile) }
  }

  found
}

test "one band is one tile, and two bands have three each" {
  expect Grid(1).tiles.size == 1
  places = [at(0, -90), at(119, -1), at(120, -1), at(359, -1), at(0, 0), at(240, 90)]
  expect places.map(place => Grid(2).tile_of(place)) == [0, 0, 1, 2, 3, 5]
}

test "a position is in one tile, which is the one that's found" (bands: u8, position: Position) {
  grid = Grid(Int(bands) % 40 + 1)
  expect covering_tiles(grid, position) == [grid.tile_of(position)]
}

test "each tile has its own corners" {
  grid = Grid(each(1, 2, 7, 18, 179, 360))
  for tile, bounds in grid.tiles {
    expect grid.tile_of(Position { ra: bounds.ra_from, dec: bounds.dec_from }) == tile
    expect grid.tile_of(Position { ra: bounds.ra_to - 1, dec: bounds.dec_to - 1 }) == tile
  }
}

test "every grid's tiles are within 10% of the same area" {
  for bands in 1..=360 {
    areas = Grid(bands).tiles.filter(bounds => bounds.ra_from == 0).map(bounds => {
      height =
        sky.units_to_radians(bounds.dec_to).sin() - sky.units_to_radians(bounds.dec_from).sin()
      height * F64(bounds.ra_to)
    })

    expect areas.all(area => areas.all(other => area < 1.1 * other))
  }
}
