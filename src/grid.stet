// How the sky is cut into tiles: into bands of declination, and each band into equal pieces. Bands
// near the poles have fewer pieces, so that all tiles have about the same area, and one limit gives
// the whole sky about the same density of points.
import ./sky { Position, full_turn, half_turn, quarter_turn }

// The finest grid has tiles as small as the full moon, and about 165,000 of them.
pub type BandCount = Int where 1 <= it <= 360
type TilesInBand = Int where 1 <= it <= 720

// A tile includes its `from` edges. It doesn't include its `to` edges, except for the north pole.
pub data Bounds { ra_from: Int, ra_to: Int, dec_from: Int, dec_to: Int }

pub spec fn Bounds.covers(self, position: Position) -> Bool {
  @ra_from <= position.ra < @ra_to
    and @dec_from <= position.dec
    and (position.dec < @dec_to or position.dec == @dec_to == quarter_turn)
}

data Band { first_tile: Size, tile_count: TilesInBand }

// Tiles are numbered from 0, eastward in each band, and the bands go from south to north.
pub type Grid { bands: List<Band>, pub readonly tiles: List<Bounds> }
  claim 1 <= @bands.size <= 360 and are_listed(@bands, @bands.size, @tiles)
  claim are_in_order(@tiles)

// Whether each tile is wholly north or east of all the earlier ones, so that none overlap.
spec fn are_in_order(tiles: [Bounds]) -> Bool {
  every j in 0..tiles.size {
    every i in 0..j {
      tiles[i].dec_to <= tiles[j].dec_from < quarter_turn or tiles[i].ra_to <= tiles[j].ra_from
    }
  }
}

// Whether each of these bands leads to its own tiles.
spec fn are_listed(bands: [Band], band_count: Int, tiles: [Bounds]) -> Bool {
  every row, band in bands {
    band.first_tile + band.tile_count <= tiles.size and every column in 0..band.tile_count {
      is_piece(tiles[band.first_tile + column], band_count, row, band.tile_count, column)
    }
  }
}

spec fn is_piece(bounds: Bounds, rows: Int, row: Int, columns: Int, column: Int) -> Bool {
  rows >= 1
    and columns >= 1
    and bounds.ra_from == (full_turn * column).ceil_div(columns)
    and bounds.ra_to == (full_turn * (column + 1)).ceil_div(columns)
    and bounds.dec_from == (half_turn * row).ceil_div(rows) - quarter_turn
    and bounds.dec_to == (half_turn * (row + 1)).ceil_div(rows) - quarter_turn
}

pub fn Grid.new(band_count: BandCount) -> Grid {
  claim result.bands.size == band_count

  var bands = List<Band>(), tiles = List<Bounds>()
  for row in 0..band_count {
    invariant bands.size == row and are_listed(bands, band_count, tiles)
    invariant are_in_order(tiles)
    invariant every bounds in tiles {
      bounds.dec_to <= (half_turn * row).ceil_div(band_count) - quarter_turn
    }

    dec_from = edge(half_turn, band_count, row) - quarter_turn
    dec_to = edge(half_turn, band_count, row + 1) - quarter_turn
    tile_count = tiles_in_band(dec_from, dec_to)
    bands.push(Band { first_tile: tiles.size, tile_count })
    tiles.append(List.filled_by(tile_count, column => Bounds {
      ra_from: edge(full_turn, tile_count, column),
      ra_to: edge(full_turn, tile_count, column + 1),
      dec_from,
      dec_to,
    }))
  }

  Grid { bands, tiles }
}

pub fn Grid.tile_of(self, position: Position) -> Size {
  claim never panics
  claim result < @tiles.size and @tiles[result].covers(position)
  claim every other, bounds in @tiles { other == result or not bounds.covers(position) }

  band = if position.dec == quarter_turn {
    @bands[@bands.size - 1]
  } else {
    @bands[piece_of(half_turn, @bands.size, position.dec + quarter_turn)]
  }

  band.first_tile + piece_of(full_turn, band.tile_count, position.ra)
}

// Each tile is to have the area of a square that's as tall as the band.
fn tiles_in_band(dec_from: Int, dec_to: Int) -> TilesInBand {
  (south, north) = (sky.units_to_radians(dec_from), sky.units_to_radians(dec_to))
  area = sky.units_to_radians(full_turn) * (north.sin() - south.sin())
  (area / (north - south).powi(2)).round().to_int(1, 720)
    else panic("a band holds from 1 to 720 squares")
}

// Returns where a piece starts, when an angle is cut into equal pieces.
fn edge(whole: Int, pieces: Int, piece: Int) -> Int { (whole * piece).ceil_div(pieces) }

fn piece_of(whole: Int, pieces: Int, angle: Int) -> Int {
  require 0 <= angle < whole, pieces >= 1
  claim 0 <= result < pieces

  angle * pieces / whole
}
