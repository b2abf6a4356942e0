// Labels and constellation lines. Both are sheets in which some columns name stars. The other
// columns, such as a label's text or a line's color, belong to the dome, and are passed on.
import ./merging { Merged, Star }
import ./numbering { Numbers }
import ./sheets { Sheet }

pub table Kind | file_name: Str {
  labels       | "labels.csv"
  lines        | "lines.csv"
}

fn Kind.star_columns(self) -> List<Text> {
  match self {
    :labels => ["star"]
    :lines => ["from", "to"]
  }
}

// A cell that names a star. `star` is its index in the catalog.
pub data Reference { column: Size, star: Size }

pub type Row { pub readonly cells: List<Text>, pub readonly references: List<Reference> }
  claim every reference in @references { reference.column < @cells.size }
  claim @references.all_distinct(reference => reference.column)

pub data Overlay { kind: Kind, header: List<Text>, rows: List<Row> }

pub fn read(kind: Kind, path: Path, ids: Set<Text>) -> Overlay {
  claim if succeeds {
    result.kind == kind and every row in result.rows { row.matches(kind, result.header, ids) }
  }

  var sheet = sheets.open(path), rows = List<Row>()
  header = copy sheet.header()
  columns = kind.star_columns().map(name => sheet.column(name))
  while sheet.next() {
    invariant every row in rows { row.matches(kind, header, ids) }

    references = columns.map(column => Reference { column, star: star_in(sheet, column, ids) })
    rows.push(Row { cells: sheet.row(), references })
  }

  Overlay { kind, header, rows }
}

// Whether the row has just the references that its kind should have.
spec fn Row.matches(self, kind: Kind, header: [Text], ids: Set<Text>) -> Bool {
  match kind {
    :labels => @references is [star] and @refers(star, "star", header, ids)
    :lines => @references is [from, to]
      and @refers(from, "from", header, ids)
      and @refers(to, "to", header, ids)
  }
}

// Whether the reference is to the star whose id is in the column with this heading.
spec fn Row.refers(
  self,
  reference: Reference,
  heading: Str,
  header: [Text],
  ids: Set<Text>,
) -> Bool {
  reference.column < header.size
    and header[reference.column].trim() == heading
    and reference.column < @cells.size
    and reference.star < ids.size
    and ids.key_at(reference.star) == @cells[reference.column].trim()
}

fn star_in(sheet: Sheet, column: Size, ids: Set<Text>) -> Size {
  id = sheet.cell(column)
  ids.position(id) else fail sheet.mistake("the catalog has no star with the id \"{id}\"")
}

// Pins the stars that the overlays use, so that they can't become glow.
pub fn pin(edit stars: [Star], overlays: [Overlay]) {
  claim every index, star in stars {
    star == Star { ..(old stars)[index], is_pinned: overlays.any(overlay => overlay.names(index)) }
  }

  used = Set.of(overlays.flat_map(overlay => overlay.stars()))
  prove every star: Size {
    used.has(star) == overlays.any(overlay => overlay.names(star))
  }

  for index in 0..stars.size { stars[index].is_pinned = used.has(index) }
}

spec fn Overlay.names(self, star: Int) -> Bool {
  any row in @rows {
    any reference in row.references { reference.star == star }
  }
}

fn Overlay.stars(self) -> List<Size> {
  claim every star: Size { result.has(star) == @names(star) }

  @rows.flat_map(row => row.references.map(reference => reference.star))
}

// Whether this is a line with both ends at one point, which leaves nothing to draw.
pub fn Row.is_collapsed(self, merged: Merged) -> Bool {
  @references is [from, to] and merged.point_of[from.star] == merged.point_of[to.star]
}

// Returns the rows that the dome gets, with a new star number in place of each id.
pub fn Overlay.rewritten(self, merged: Merged, numbers: Numbers) -> List<List<Text>> {
  @rows.filter(row => not row.is_collapsed(merged)).map(row => {
    var cells = copy row.cells
    for reference in row.references {
      cells[reference.column] = "{numbers.of_drawn(merged.point_for(reference.star))}"
    }

    cells
  })
}
