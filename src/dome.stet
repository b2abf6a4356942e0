// The whole sky as the dome will show it: merged, shared out among the tiles, and fitted to them.
import ./chains { Chain }
import ./grid { BandCount, Grid }
import ./merging { Outcome }
import ./points { Merged, Point, holds_each_star }
import ./space { Separation }
import ./starlight { Brightness, Star }
import ./tiles { Limit, Tile }

// The team's choices that shape the sky. README.md describes the option behind each.
pub data Settings {
  bands: BandCount,
  separation: Separation,
  max_shift: Separation?,
  limit: Limit,
  min_brightness: Brightness,
}

pub type Dome {
  pub readonly settings: Settings,
  pub readonly grid: Grid,
  pub readonly merged: Merged,
  pub readonly split_chains: List<Chain>?,
  pub readonly tiles: List<Tile>,
}
  claim @tiles.size == @grid.tiles.size
  claim every id, point in @merged.points { point.id == id }
  claim every id in @merged.point_of { id < @merged.points.size }

  // The tiles' depths can only be compared since they share one cutoff.
  claim every tile in @tiles { tile.min_brightness == @settings.min_brightness }

  // A tile only draws points from its own part of the sky, and draws none of them twice.
  claim every index, tile in @tiles { draws_its_own(index, tile, @merged.points, @grid) }

// The tiles in which labels and lines need more points than the limit.
pub data Overfull { tiles: List<Need> }
pub data Need { tile: Size, points: Size }

// The brightness of all the stars together has to fit in an Int.
pub fn build(stars: [Star], settings: Settings) -> Dome {
  spec limit = settings.limit
  spec min_brightness = settings.min_brightness
  spec reach = space.reach_of(settings.separation)
  spec max_shift = settings.max_shift.map(shift => space.reach_of(shift))
  claim if succeeds { identical(result.settings, settings) }

  // A sky is only refused if it can't be shown, and then the tiles at fault are named.
  claim if Grid(settings.bands) returns grid
      and merging.merge(stars, reach, max_shift) returns Outcome { merged: sky, .. } {
    if has_room(sky.points, grid, limit) {
      succeeds and result.merged == sky and result.grid == grid
    } else {
      fails Overfull(overfull) and overfull.lists_tiles_over(limit, sky.points, grid)
    }
  }

  // All the light is shown, once.
  claim if succeeds {
    result.tiles.sum(tile => light_in(tile)) == stars.sum(star => star.brightness)
  }

  claim if succeeds { holds_each_star(result.merged, stars) }
  claim if succeeds {
    (max_shift is not none or chains.close_pairs_merge(stars, result.merged.point_of, reach))
      and chains.unlinked_stars_stay_apart(stars, result.merged.point_of, reach)
  }

  claim if succeeds { chains.points_are_apart(result.merged, reach) }
  claim if succeeds and max_shift is some(shift) {
    chains.nothing_strays(result.merged, stars, reach, shift)
  }

  // Each tile has just the points in its part of the sky, and keeps to the limit and the cutoff.
  claim if succeeds {
    result.tiles.size == result.grid.tiles.size and every index, tile in result.tiles {
      tile.is_fitted(limit, min_brightness)
        and tiles.are_brightest_first(tile.points)
        and is_permutation(
          tile.points + tile.faded,
          points_in(index, result.merged.points, result.grid),
        )
        and every point in tile.points { result.grid.tiles[index].covers(point.position) }
    }
  }

  // If the report says that a tile had too many points, that tile is full, and otherwise it has
  // lost nothing that made the cut.
  claim if succeeds {
    every tile in result.tiles {
      if tile.had_too_many() {
        tile.points.size == limit and any lost in tile.faded { lost.brightness >= min_brightness }
      } else {
        every lost in tile.faded { lost.brightness < min_brightness }
      }
    }
  }

  // No label or line loses its star, whatever the limit and the cutoff.
  claim if succeeds {
    every index, star in stars {
      if star.is_pinned {
        result.draws(result.merged.points[result.merged.point_of[index]])
      }
    }
  }

  grid = Grid(settings.bands)
  Outcome { merged, split_chains } = merging.merge(
    stars,
    space.reach_of(settings.separation),
    settings.max_shift.map(shift => space.reach_of(shift)),
  )
  fitted = fit_all(merged.points, grid, settings.limit, settings.min_brightness)
  prove every index, tile in fitted { draws_its_own(index, tile, merged.points, grid) } by {
    share_is_its_own(index, tile, merged.points, grid)
  }

  Dome { settings, grid, merged, split_chains, tiles: fitted }
}

fn fit_all(points: [Point], grid: Grid, limit: Limit, min_brightness: Brightness) -> List<Tile> {
  claim if has_room(points, grid, limit) {
    succeeds
  } else {
    fails Overfull(overfull) and overfull.lists_tiles_over(limit, points, grid)
  }

  claim if succeeds {
    result.size == grid.tiles.size and every index, tile in result {
      tile.is_fitted(limit, min_brightness)
        and tiles.are_brightest_first(tile.points)
        and is_permutation(tile.points + tile.faded, points_in(index, points, grid))
    }
  }

  claim if succeeds {
    result.sum(tile => light_in(tile)) == points.sum(point => point.brightness)
  }

  claim if succeeds {
    every point in points {
      if point.is_pinned { is_drawn(point, result, grid) }
    }
  }

  shares = share_out(points, grid)
  var needs = List<Need>()
  for tile, share in shares {
    invariant every need in needs { need.points == pinned_in(need.tile, points, grid) > limit }
    invariant every done in 0..tile {
      pinned_in(done, points, grid) <= limit or any need in needs { need.tile == done }
    }

    needed = tiles.pinned_count(share)
    if needed > limit { needs.push(Need { tile, points: needed }) }
  }

  if not needs.is_empty() { fail Overfull { tiles: needs } }

  var fitted = List<Tile>()
  for at, share in shares {
    invariant fitted.size == at
    invariant every index, tile in fitted {
      tile.is_fitted(limit, min_brightness)
        and tiles.are_brightest_first(tile.points)
        and is_permutation(tile.points + tile.faded, shares[index])
        and every point in shares[index] {
          if point.is_pinned { tile.points.has(point) }
        }
    }

    invariant fitted.sum(tile => light_in(tile))
      == shares[..at].sum(done => done.sum(point => point.brightness))

    fitted.push(tiles.fit(share, limit, min_brightness))
  }

  fitted
}

// Returns the points in each tile.
fn share_out(points: [Point], grid: Grid) -> List<List<Point>> {
  claim result.size == grid.tiles.size
  claim every index, share in result { share == points_in(index, points, grid) }
  claim result.sum(share => share.sum(point => point.brightness))
    == points.sum(point => point.brightness)

  var shares = List.filled(grid.tiles.size, List<Point>())
  for at, point in points {
    invariant shares.size == grid.tiles.size
    invariant every index, share in shares { share == points_in(index, points[..at], grid) }
    invariant shares.sum(share => share.sum(each => each.brightness))
      == points[..at].sum(each => each.brightness)

    shares[grid.tile_of(point.position)].push(point)
  }

  shares
}

spec fn points_in(tile: Int, points: [Point], grid: Grid) -> [Point] {
  points.filter(point => grid.tile_of(point.position) == tile)
}

spec fn pinned_in(tile: Int, points: [Point], grid: Grid) -> Int {
  points_in(tile, points, grid).count(point => point.is_pinned)
}

spec fn has_room(points: [Point], grid: Grid, limit: Int) -> Bool {
  every tile in 0..grid.tiles.size { pinned_in(tile, points, grid) <= limit }
}

// Whether it lists just the tiles that need more than the limit, each with what it needs.
spec fn Overfull.lists_tiles_over(self, limit: Int, points: [Point], grid: Grid) -> Bool {
  every need in @tiles { need.points == pinned_in(need.tile, points, grid) > limit }
    and every tile in 0..grid.tiles.size {
      pinned_in(tile, points, grid) <= limit or any need in @tiles { need.tile == tile }
    }
}

spec fn light_in(tile: Tile) -> Int {
  tile.points.sum(point => point.brightness) + tile.faded.sum(point => point.brightness)
}

spec fn is_drawn(point: Point, fitted: [Tile], grid: Grid) -> Bool {
  tile = grid.tile_of(point.position)
  tile < fitted.size and fitted[tile].points.has(point)
}

spec fn draws_its_own(index: Int, tile: Tile, points: [Point], grid: Grid) -> Bool {
  tile.points.all_distinct(point => point.id) and every point in tile.points {
    point.id < points.size and points[point.id] == point and grid.tile_of(point.position) == index
  }
}

proof fn share_is_its_own(index: Int, tile: Tile, points: [Point], grid: Grid) {
  require every id, point in points { point.id == id }
  require is_permutation(tile.points + tile.faded, points_in(index, points, grid))
  claim draws_its_own(index, tile, points, grid)
}

pub spec fn Dome.draws(self, point: Point) -> Bool { is_drawn(point, @tiles, @grid) }
