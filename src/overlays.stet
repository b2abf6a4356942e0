// Labels and constellation lines. Both are sheets in which some columns name stars. The other
// columns, such as a label's text or a line's color, belong to the dome, and are passed on.
import ./dome { Dome }
import ./numbering { Numbers, leads_to }
import ./points { Merged, Point }
import ./sheets { Sheet }
import ./starlight { Star }

pub table Kind | file_name: Str {
  labels       | "labels.csv"
  lines        | "lines.csv"
}

fn Kind.star_columns(self) -> List<Text> {
  match self {
    :labels => ["star"]
    :lines => ["from", "to"]
  }
}

// A cell that names a star. `star` is its index in the catalog.
pub data Reference { column: Size, star: Size }

pub type Row { pub readonly cells: List<Text>, pub readonly references: List<Reference> }
  claim every reference in @references { reference.column < @cells.size }
  claim @references.all_distinct(reference => reference.column)

pub data Overlay { kind: Kind, header: List<Text>, rows: List<Row> }

// A line's two stars, as indexes in the catalog.
pub data Ends { from: Size, to: Size }

// A point that labels of two or more different stars lead to. `stars` has each of those once, in
// the labels' order. A star may have several labels, and `label_count` counts them all.
pub data SharedPoint { point: Point, stars: List<Size>, label_count: Size }

pub fn read(kind: Kind, path: Path, ids: Set<Text>) -> Overlay {
  claim if succeeds {
    result.kind == kind and every row in result.rows { row.matches(kind, result.header, ids) }
  }

  claim if succeeds { result.is_within(ids.size) }

  var sheet = sheets.open(path), rows = List<Row>()
  header = copy sheet.header()
  columns = kind.star_columns().map(name => sheet.column(name))
  while sheet.next() {
    references = columns.map(column => Reference { column, star: star_in(sheet, column, ids) })
    rows.push(Row { cells: sheet.row(), references })
  }

  Overlay { kind, header, rows }
}

// Whether the row has just the references that its kind should have.
spec fn Row.matches(self, kind: Kind, header: [Text], ids: Set<Text>) -> Bool {
  match kind {
    :labels => @references is [star] and @refers(star, "star", header, ids)
    :lines => @references is [from, to]
      and @refers(from, "from", header, ids)
      and @refers(to, "to", header, ids)
  }
}

// Whether the reference is to the star whose id is in the column with this heading.
spec fn Row.refers(
  self,
  reference: Reference,
  heading: Str,
  header: [Text],
  ids: Set<Text>,
) -> Bool {
  reference.column < header.size
    and header[reference.column].trim() == heading
    and reference.column < @cells.size
    and reference.star < ids.size
    and ids.key_at(reference.star) == @cells[reference.column].trim()
}

fn star_in(sheet: Sheet, column: Size, ids: Set<Text>) -> Size {
  id = sheet.cell(column)
  ids.position(id) else fail sheet.mistake("the catalog has no star with the id \"{id}\"")
}

// Pins the stars that the overlays use, so that they can't become glow.
pub fn pin(edit stars: [Star], overlays: [Overlay]) {
  claim are_pinned_for(overlays, old stars, stars)

  used = Set.of(overlays.flat_map(overlay => overlay.stars()))
  prove every star: Size {
    used.has(star) == overlays.any(overlay => overlay.names(star))
  }

  for index in 0..stars.size { stars[index].is_pinned = used.has(index) }
}

// Whether these are the listed stars, with pins on just those that the overlays name.
pub spec fn are_pinned_for(overlays: [Overlay], listed: [Star], stars: [Star]) -> Bool {
  stars.size == listed.size and every index, star in stars {
    star == Star { ..listed[index], is_pinned: overlays.any(overlay => overlay.names(index)) }
  }
}

pub spec fn Overlay.is_within(self, star_count: Int) -> Bool {
  every row in @rows {
    every reference in row.references { reference.star < star_count }
  }
}

spec fn Overlay.names(self, star: Int) -> Bool {
  any row in @rows {
    any reference in row.references { reference.star == star }
  }
}

fn Overlay.stars(self) -> List<Size> {
  claim every star: Size { result.has(star) == @names(star) }

  @rows.flat_map(row => row.references.map(reference => reference.star))
}

// Whether this is a line with both ends at one point, which leaves nothing to draw.
fn Row.is_collapsed(self, merged: Merged) -> Bool {
  @references is [from, to] and merged.point_of[from.star] == merged.point_of[to.star]
}

// Finds the lines that are left out of the rewritten rows.
pub fn Overlay.collapsed_lines(self, merged: Merged) -> List<Ends> {
  @rows
    .filter(row => row.is_collapsed(merged))
    .map(row => Ends { from: row.references[0].star, to: row.references[1].star })
}

pub fn Overlay.shared_points(self, merged: Merged) -> List<SharedPoint> {
  if @kind is not :labels { return [] }

  // Of two stars in a point, one isn't its brightest. That saves grouping most of the labels.
  labeled = @stars()
  companions = labeled.filter(star => merged.point_for(star).brightest_star != star)
  candidates = Set.of(companions.map(star => merged.point_of[star]))

  var by_point = labeled
    .filter(star => candidates.has(merged.point_of[star]))
    .group_by(star => merged.point_of[star])
  by_point.retain((_, stars) => stars.any(star => star != stars[0]))
  by_point.map((id, stars) => SharedPoint {
    point: merged.points[id],
    stars: Set.of(stars).keys(),
    label_count: stars.size,
  })
}

// Returns the rows that the dome gets, with a new star number in place of each id.
pub fn Overlay.rewritten(self, dome: Dome, numbers: Numbers) -> List<List<Text>> {
  proved require numbers.are_for(dome) and @is_drawn_in(dome)

  spec kept = @rows.filter(row => not row.has_ends_at_one_point(dome.merged.point_of))
  claim result.size == kept.size
    and every index, row in kept { row.is_written_as(result[index], dome) }

  @rows.filter(row => not row.is_collapsed(dome.merged)).map(row => row.rewritten(dome, numbers))
}

fn Row.rewritten(self, dome: Dome, numbers: Numbers) -> List<Text> {
  proved require numbers.are_for(dome) and @is_drawn_in(dome)
  claim never panics
  claim @is_written_as(result, dome)

  var cells = copy @cells
  for reference in @references {
    cells[reference.column] = "{numbers.of_drawn(dome.merged.point_for(reference.star))}"
  }

  cells
}

// Whether each star that it names is part of a point that's drawn.
pub spec fn Overlay.is_drawn_in(self, dome: Dome) -> Bool {
  every row in @rows { row.is_drawn_in(dome) }
}

spec fn Row.is_drawn_in(self, dome: Dome) -> Bool {
  every reference in @references {
    reference.star < dome.merged.point_of.size
      and dome.draws(dome.merged.points[dome.merged.point_of[reference.star]])
  }
}

spec fn Row.has_ends_at_one_point(self, point_of: [Size]) -> Bool {
  @references.size == 2 and point_of.get(@references[0].star) == point_of.get(@references[1].star)
}

// Whether each cell that named a star now leads to it, and the others are as they were.
spec fn Row.is_written_as(self, cells: [Text], dome: Dome) -> Bool {
  cells.size == @cells.size
    and every reference in @references { leads_to(cells[reference.column], reference.star, dome) }
    and every column, cell in @cells {
      cells[column] == cell or any reference in @references { reference.column == column }
    }
}
