import system { FakeDisk }

with Fs, Disk, FileInfo, FileControl = FakeDisk.new()

// What a reader of lines or cells might trip on.
const pieces: List<Text> = ["\r", "\n", "\r\n", "\"", ",", " ", "\u{feff}", "β"]

fn cell_from(choices: [u8]) -> Text { choices.map(n => pieces[Int(n) % pieces.size]).join("") }
fn quoted(cell: Str) -> Text { "\"" + cell.replace("\"", "\"\"") + "\"" }

test "every row is read, with its cells just as they were written" (
  drawn: List<(List<u8>, List<u8>)>,
) {
  ending = each("\n", "\r\n")
  rows: List<List<Text>> = drawn.map(((a, b)) => [cell_from(a), cell_from(b)])
  lines = rows.map(row => ending + row.map(cell => quoted(cell)).join(","))
  Fs.files["in.csv"] = concat(["a,b", lines.join(""), each("", ending)])

  var sheet = open("in.csv"), found = List<List<Text>>()
  while sheet.next() { found.push(sheet.row()) }
  expect found == rows
}
