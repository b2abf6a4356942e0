import system { FakeDisk }
import ./sheets { BadInput }

with Fs, Disk, FileInfo, FileControl = FakeDisk.new()

const header = "id,ra,dec,pm_ra,pm_dec,brightness\n"

// This day begins exactly ten Julian years after the epoch 2000.
const date = time.Date { year: 2010, month: 1, day: 1 }

// Returns each star on that day, or else the mistake.
fn outcome(contents: [u8]) -> Text {
  Fs.files["in.csv"] = copy contents
  catalog = read("in.csv", date, none) catch BadInput(mistake) { return mistake.message }
  List
    .filled_by(catalog.stars.size, row => {
      star = catalog.stars[row]
      (ra, dec) = (sky.degrees_text(star.position.ra), sky.degrees_text(star.position.dec))
      "{catalog.ids.key_at(row)} {ra} {dec} {star.brightness}"
    })
    .join("; ")
}

test "stars are moved as they're read, and a blank motion is none" {
  expect outcome(header + "a,10,20,0,3600,5\nHIP 7,360,-90,,,0\n") == "a 10 20.01 5; HIP 7 0 -90 0"
}

test "a header alone is refused" { expect outcome(header) == "in.csv: there are no stars" }

test "columns are found by name, in files as other programs write them" {
  text = "\u{feff}brightness,note, id ,dec,ra,pm_dec,pm_ra\r\n\r\n7,\"x,\r\ny\", a ,-1.5e1, 3 ,,"
  expect outcome(text) == "a 3 -15 7"
}

test "columns that are ignored may share a name" {
  expect outcome("flag,flag," + header + "x,y,a,1,2,,,3\n") == "a 1 2 3"
}

test "ids that differ only in a line break are different" {
  expect outcome(header + "\"a\r\nb\",1,2,,,3\n\"a\nb\",4,5,,,6\n") == "a\r\nb 1 2 3; a\nb 4 5 6"
}

test "a bad header is refused, even with no rows" {
  expect outcome("") == "in.csv: there's no header row"
  expect outcome("id,ra,dec,brightness\n") == "in.csv: there's no column called pm_ra"
  expect outcome(" ra," + header) == "in.csv: more than one column is called ra"
  expect outcome("ra," + header) == "in.csv: more than one column is called ra"
}

table BadRow  | row: Str                        | message: Str {
  blank_id    | " ,1,1,0,0,1"                   | "the id is blank"
  repeated_id | "a,1,1,0,0,1"                   | "an earlier star has the id \"a\""
  ra_too_high | "b,360.1,1,0,0,1"               | "ra has to be a number from 0 to 360"
  ra_negative | "b,-0.1,1,0,0,1"                | "ra has to be a number from 0 to 360"
  ra_blank    | "b,,1,0,0,1"                    | "ra has to be a number from 0 to 360"
  dec_too_low | "b,1,-90.1,0,0,1"               | "dec has to be a number from -90 to 90"
  dec_nan     | "b,1,NaN,0,0,1"                 | "dec has to be a number from -90 to 90"
  huge_motion | "b,1,1,0,1e308,1"               | "pm_dec has to be a number from -1296000000 to 1296000000"
  fraction    | "b,1,1,0,0,1.5"                 | "brightness has to be a whole number from 0 to 9223372036854775807"
  negative    | "b,1,1,0,0,-1"                  | "brightness has to be a whole number from 0 to 9223372036854775807"
  too_bright  | "b,1,1,0,0,9223372036854775807" | "the total brightness is over 9223372036854775807"
  short_row   | "b,1,1,0,0"                     | "a row has a different number of cells than the header"
  open_quote  | "\"b,1,1,0,0,1"                 | "a quote isn't closed"
}

test "a bad row is refused, with its line" {
  bad = each(BadRow.all)
  expect outcome(header + "a,0,0,0,0,1\n{bad.row}\n") == "in.csv, line 3: {bad.message}"
}

test "ref_epoch is found by name, and spaces in it don't count" {
  expect outcome(" ref_epoch ," + header + " 1990 ,a,10,20,0,3600,5\n ,b,10,20,0,3600,5\n")
    == "a 10 20.02 5; b 10 20.01 5"
}

test "a bad ref_epoch is refused, even for a star that doesn't move" {
  year = each("-0.1", "10000", "NaN", "inf", "J2016", "2016-01-01", "2457389.0")
  expect outcome("ref_epoch," + header + "{year},a,10,20,,,5\n")
    == "in.csv, line 2: ref_epoch has to be a year from 0 to 9999, or blank"
}

test "a row of over 1 MiB is refused, and not skipped" {
  expect outcome(header + "x".repeat(1 << 20) + ",0,0,0,0,1\n")
    == "in.csv, line 2: a row is too long"
}

test "a damaged catalog is read or refused, and never panics" (position: u8, new_byte: u8?) {
  var contents = copy (header + "\"a\",10.5,-20,1e3,3600,5\nb,360,90,,,0\n").bytes
  at = Int(position) % contents.size
  if new_byte is some(byte) { contents[at] = byte } else { contents.truncate(at) }
  _ = outcome(contents)
}
