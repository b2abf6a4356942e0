// These tests run the real main on a simulated machine.
import server/scenarios {
  CommandResult, check_all_or_nothing, check_concurrent, main_host, read_file, run_command,
  write_file,
}
import ./commands { lines_of, refusal, rows_of, text_of, with_stars }
import ./samples { row_of_stars }

const header = "id,ra,dec,pm_ra,pm_dec,brightness\n"

// After ten years, `fast` has crossed into the next tile, and is 18 arcseconds from `bright`.
const stars = header + """
  faint,20,30,,,1
  bright,10,0.005,,,100
  fast,10,-0.1,0,36000,20
  "a, b",50,45.5,0,0,7
  south,300,-60,0,0,3
  """

const fit = "stars.csv --date 2026-01-01 --epoch 2016 --separation 20 --bands 2"

test "a catalog is moved, merged, fitted and numbered" with scenarios {
  with_stars(stars, () => {
    expect run_command("{fit} --limit 2 -o sky").exit_code == 0
    expect lines_of("sky/tiles.csv") == [
      "tile,ra_from,ra_to,dec_from,dec_to,first_star,stars,glow",
      "0,0,120,-90,0,,0,0",
      "1,120,240,-90,0,,0,0",
      "2,240,360,-90,0,1,1,0",
      "3,0,120,0,90,2,2,1",
      "4,120,240,0,90,,0,0",
      "5,240,360,0,90,,0,0",
    ]
    expect read_file("sky/tiles/0.csv") == "star,ra,dec,brightness\n"
    expect rows_of("sky/tiles/2.csv") == ["1,300,-60,3"]
    expect rows_of("sky/tiles/3.csv") == ["2,10,0.005,120", "3,50,45.5,7"]
    expect lines_of("sky/sources.csv")
      == ["id,tile,star", "faint,3,", "bright,3,2", "fast,3,2", "\"a, b\",3,3", "south,2,1"]
  })
}

test "by default, the epoch is 2000 and there are 412 tiles" with scenarios {
  with_stars(stars, () => {
    // It's ten Julian years to this day, so `fast` is at the equator, less a trace for the curve.
    expect run_command("stars.csv --date 2010-01-01 --separation 1 --limit 2 -o sky").exit_code == 0
    expect rows_of("sky/tiles.csv").size == 412
    expect rows_of("sky/tiles/171.csv") == ["2,10,-0.0000001,20"]
  })
}

test "bad input is refused, and nothing is written" with scenarios {
  with_stars(stars + "\nlast,0,91,0,0,1", () => {
    expect run_command("{fit} --limit 2 -o sky")
      == refusal(2, "stars.csv, line 7: dec has to be a number from -90 to 90")
    expect run_command("no-{fit} --limit 2 -o sky")
      == refusal(2, "no-stars.csv: no such file or folder")
    expect read_file("sky/tiles.csv") is none
  })
}

test "an option that's out of range is refused" with scenarios {
  wrong = each(
    "--limit 0",
    "--bands 0",
    "--bands 361",
    "--separation -1",
    "--separation NaN",
    "--max-shift 19.9",
    "--max-shift -1",
    "--max-shift 648000.1",
    "--max-shift NaN",
    "--max-shift inf",
    "--max-shift far",
    "--max-shift 30 --max-shift 30",
    "--max-shift",
    "--min-brightness -1",
    "--min-brightness 9223372036854775808",
    "--min-brightness 5.0",
    "--min-brightness 1e3",
    "--min-brightness 0x10",
    "--min-brightness 1,000",
    "--min-brightness dim",
    "--min-brightness 5 --min-brightness 5",
    "--min-brightness",
    "--epoch 1e9",
    "--date 2027-02-30",
  )
  name = wrong.cut(' ').0
  required: List<Text> = ["--date 2026-01-01", "--limit 2", "--separation 20"]
  others = required.filter(option => not option.starts_with(name)).join(" ")
  with_stars(stars, () => {
    result = run_command("stars.csv -o sky {others} {wrong}")
    expect result.exit_code == 2 and result.stderr.contains(name)
  })
}

test "a second file of labels or lines is refused, and doesn't replace the first" with scenarios {
  option = each("--labels", "--lines")
  with_stars(stars, () => {
    write_file("first.csv", "star,from,to\nfaint,faint,south\n")
    write_file("second.csv", "star,from,to\nbright,bright,south\n")
    result = run_command("{fit} --limit 2 -o sky {option} first.csv {option} second.csv")
    expect result == refusal(2, "{option} was given twice (see --help)")
    expect read_file("sky/tiles.csv") is none
  })
}

test "nothing that exists is overwritten" with scenarios {
  with_stars(stars, () => {
    write_file("sky/keep.txt", "mine")
    for name in ["sky", "stars.csv", "."] {
      expect run_command("{fit} --limit 2 -o {name}")
        == refusal(2, "{name} already exists. Choose a new folder")
    }

    expect read_file("sky/keep.txt") == "mine" and read_file("stars.csv") == stars
  })
}

test "a labeled star stays a point, and its label gets the new number" with scenarios {
  with_stars(stars, () => {
    write_file(
      "labels.csv",
      "text,star,size\n\"Dim, but famous\",faint,9\nRunaway,fast,\nβ,bright, 2\n",
    )
    expect run_command("{fit} --limit 2 -o sky --labels labels.csv").exit_code == 0
    expect rows_of("sky/tiles/3.csv") == ["2,10,0.005,120", "3,20,30,1"]
    expect lines_of("sky/labels.csv")
      == ["text,star,size", "\"Dim, but famous\",3,9", "Runaway,2,", "β,2, 2"]
    expect read_file("sky/lines.csv") is none
  })
}

test "lines stay attached, and one whose ends merged is left out" with scenarios {
  with_stars(stars, () => {
    write_file(
      "lines.csv",
      "figure,from,to\nKite,south,fast\nKite,fast,bright\nKite,bright,faint\n",
    )
    expect run_command("{fit} --limit 2 -o sky --lines lines.csv").exit_code == 0
    expect lines_of("sky/lines.csv") == ["figure,from,to", "Kite,1,2", "Kite,2,3"]
    expect lines_of("sky/sources.csv").has("faint,3,3")
  })
}

test "a line's ends are found by their headings, and spaces around an id don't count"
    with scenarios {
  with_stars(stars, () => {
    write_file("lines.csv", " to,star,from \n south ,fast,faint\n")
    expect run_command("{fit} --limit 2 -o sky --lines lines.csv").exit_code == 0
    expect lines_of("sky/lines.csv") == [" to,star,from ", "1,fast,3"]
  })
}

test "columns that are passed on may share a name" with scenarios {
  with_stars(stars, () => {
    write_file("labels.csv", "text,star,text\nSouth,south,Sud\n")
    expect run_command("{fit} --limit 2 -o sky --labels labels.csv").exit_code == 0
    expect lines_of("sky/labels.csv") == ["text,star,text", "South,1,Sud"]
  })
}

test "a line break in a label is passed on as it was written" with scenarios {
  with_stars(stars, () => {
    write_file("labels.csv", "star,text\r\nsouth,\"two\r\nlines\"\r\n")
    expect run_command("{fit} --limit 2 -o sky --labels labels.csv").exit_code == 0
    expect read_file("sky/labels.csv") == "star,text\n1,\"two\r\nlines\"\n"
  })
}

test "an id can't control the terminal, in the summary, a warning or a mistake" with scenarios {
  with_stars(row_of_stars(13, id: i => "\u{1b}[2J{i}", brightness: i => i), () => {
    write_file("labels.csv", "star\n\u{1b}[2J\n")
    warned = run_command("{fit} --limit 2 -o sky")
    refused = run_command("{fit} --limit 2 -o other --labels labels.csv")
    for text in [warned.stdout, warned.stderr, refused.stderr] {
      expect text.contains("[2J") and not text.contains("\u{1b}")
    }
  })
}

// Runs the command on a chain of stars whose ids begin with this text. Ids then appear in the
// summary, the warning and the list of lines that were left out. Returns those three texts.
fn texts_for_ids(prefix: Str, folder: Str) -> List<Text> {
  ids = List.filled_by(13, i => "\"" + prefix.replace("\"", "\"\"") + "{i}\"")
  write_file("stars.csv", row_of_stars(13, id: i => ids[i], brightness: i => i))
  write_file("lines.csv", "from,to\n{ids[0]},{ids[1]}\n")
  result = run_command("{fit} --limit 2 -o {folder} --lines lines.csv")
  [result.stdout, result.stderr, text_of("{folder}/report.txt")]
}

test "an id can't hide text, or add a line to the summary, the warning or the report"
    with scenarios {
  with_stars(stars, () => {
    for text in texts_for_ids("a\u{1b}[8m\nLabels: ", "sky") {
      expect text.contains("[8m") and not text.contains("\u{1b}") and not text.contains("\nLabels")
    }
  })
}

test "whatever an id holds, the only controls in the texts are their own line ends" (prefix: Text)
    with scenarios {
  with_stars(stars, () => {
    controls = [texts_for_ids("a", "plain"), texts_for_ids("a{prefix}", "odd")].map(
      texts => texts.map(text => text.char_list().filter(char => char.is_unsafe_to_print()))
    )
    expect controls[1] == controls[0]
  })
}

test "a label or a line has to name a star in the catalog" with scenarios {
  with_stars(stars, () => {
    write_file("in.csv", "from,to\nfast,south\nfast,Vega\n")
    expect run_command("{fit} --limit 2 -o sky --lines in.csv")
      == refusal(2, "in.csv, line 3: the catalog has no star with the id \"Vega\"")
    expect run_command("{fit} --limit 2 -o sky --labels in.csv")
      == refusal(2, "in.csv: there's no column called star")
  })
}

test "nothing is written if labels and lines need more than a tile holds" with scenarios {
  with_stars(stars, () => {
    write_file("labels.csv", "star\n\"a, b\"\n")
    write_file("lines.csv", "from,to\nfaint,fast\n")
    result = run_command("{fit} --limit 2 -o sky --labels labels.csv --lines lines.csv")
    expect result.exit_code == 1
      and result.stderr.lines() == [
        "starfit: labels and lines need 3 points in tile 3",
        "starfit: the limit is 2, so nothing was written. Raise it, or label and join fewer stars",
      ]
    expect read_file("sky/tiles.csv") is none
  })
}

test "the report says how faint each tile goes" with scenarios {
  with_stars(stars, () => {
    write_file("labels.csv", "star\nfaint\n")
    write_file("lines.csv", "from,to\nsouth,fast\nfast,bright\n")
    result = run_command("{fit} --limit 2 -o sky --labels labels.csv --lines lines.csv")
    summary = """
      Stars:      5 read, 4 after merging
      Points:     3 drawn, 1 turned into glow
      Brightness: 131 = 124 in points + 7 in glow
      Tiles:      6, of which 1 had too many points
      Depth:      3 at best, 120 at worst
      Labels:     1 written
      Lines:      1 written, 1 left out since their ends merged
      Merges:     the widest is 18.0 arcseconds, from fast to bright

      """
    expect result == CommandResult { stdout: summary }

    lines = lines_of("sky/report.txt")
    expect lines.join("\n").starts_with(summary)
    expect lines.last_items(10) == [
      "tile                ra             dec  points  pinned  depth  brightest in glow  glow",
      "   0    0.00 to 120.00  -90.00 to 0.00       0       0      -                  -     0",
      "   1  120.00 to 240.00  -90.00 to 0.00       0       0      -                  -     0",
      "   2  240.00 to 360.00  -90.00 to 0.00       1       1      3                  -     0",
      "   3    0.00 to 120.00   0.00 to 90.00       2       2    120                  7     7",
      "   4  120.00 to 240.00   0.00 to 90.00       0       0      -                  -     0",
      "   5  240.00 to 360.00   0.00 to 90.00       0       0      -                  -     0",
      "",
      "Lines left out since their ends merged",
      "fast to bright",
    ]
  })
}

test "the summary's worst depth doesn't hide a tile that lost its brightest point" with scenarios {
  with_stars(stars, () => {
    write_file("labels.csv", "star\nfaint\n")
    expect run_command("{fit} --limit 1 -o sky --labels labels.csv").stdout
      .lines()
      .has(
        "Depth:      3 at best, none at worst, as pinned points crowd out the brightest in 1 tile"
      )
  })
}

test "a catalog with no stars is refused, and nothing is written" with scenarios {
  ending = each("", "\n", "\r\n\r\n")
  with_stars(header.trim_end() + ending, () => {
    expect run_command("{fit} --limit 2 -o sky") == refusal(2, "stars.csv: there are no stars")
    expect not main_host().edit_disk(disk => disk.is_folder("sky"))
  })
}

test "one star with no light is enough, and labels and lines may have no rows" with scenarios {
  with_stars(header + "dark,10,20,,,0", () => {
    write_file("empty.csv", "star,from,to\n")
    expect run_command("{fit} --limit 2 -o sky --labels empty.csv --lines empty.csv").exit_code == 0
    expect rows_of("sky/tiles/3.csv") == ["1,10,20,0"]
  })
}

test "after a kill, a power cut or a failing disk, the folder is whole or absent" with scenarios {
  with_stars(stars, () => check_all_or_nothing("{fit} --limit 2 -o sky"))
}

test "the labels and lines are saved with the tiles, or not at all" with scenarios {
  with_stars(stars, () => {
    write_file("labels.csv", "star\nfaint\n")
    write_file("lines.csv", "from,to\nsouth,fast\n")
    one_tile = fit.replace("--bands 2", "--bands 1")
    check_all_or_nothing("{one_tile} --limit 3 -o sky --labels labels.csv --lines lines.csv")
  })
}

test "two runs for one folder never mix their files" with scenarios {
  // A run gives way, on purpose, to one that's already saving.
  with_stars(
    stars,
    () => check_concurrent("{fit} --limit 1 -o sky", "{fit} --limit 3 -o sky", busy: ["it's busy"]),
  )
}

test "a sky that was saved is a success, even if the summary can't be printed" with scenarios {
  with_stars(stars, () => {
    process = scenarios.start_command("{fit} --limit 2 -o sky")
    process.close_output()
    expect process.wait_for_exit(60s) == 0
    expect process.stderr().starts_with("starfit: warning: the summary is only in report.txt")
    expect lines_of("sky/report.txt")[0] == "Stars:      5 read, 4 after merging"
  })
}

test "a folder that can't be saved is reported" with scenarios {
  with_stars(stars, () => {
    expect run_command("{fit} --limit 2 -o missing/sky")
      == refusal(3, "couldn't save missing/sky: no such file or folder")
  })
}

// These are worked examples of whole runs, with the options that a team would start from.
const show = "stars.csv --date 2027-03-01 --separation 60 --limit 5 --bands 2"
const two_stars = header + "A,10,20,0,0,100\nC,130,20,0,0,70\n"

test "a catalog as a spreadsheet exports it is fitted" with scenarios {
  rows: List<Text> = [
    "\u{feff}brightness,note, id ,dec,ra,pm_dec,pm_ra",
    "3837000,,Sirius,-16.7161,101.2872,,",
    "420,\"white, dwarf\",\"Sirius, B\",-16.7131,101.2872,,",
    "973000,, Vega ,38.7837,279.2347,,",
    "18000,,Zeta,37.6051,281.1931,,",
  ]
  summary = """
    Stars:      4 read, 3 after merging
    Points:     2 drawn, 1 turned into glow
    Brightness: 4,828,420 = 4,810,420 in points + 18,000 in glow
    Tiles:      412, of which 1 had too many points
    Depth:      973,000 at best, 3,837,420 at worst
    Merges:     the widest is 10.8 arcseconds, from Sirius, B to Sirius

    """
  with_stars(rows.join("\r\n") + "\r\n", () => {
    expect run_command("stars.csv --date 2027-03-01 --separation 60 --limit 1 --out sky")
      == CommandResult { stdout: summary }
  })
}

test "what merging did to labels and lines is reported, and a second run changes nothing"
    with scenarios {
  summary = """
    Stars:      3 read, 2 after merging
    Points:     2 drawn, 0 turned into glow
    Brightness: 200 = 200 in points + 0 in glow
    Tiles:      6, of which 0 had too many points
    Depth:      70 at best, 130 at worst
    Labels:     2 written, 2 sharing a point
    Lines:      1 written, 2 left out since their ends merged
    Merges:     the widest is 36.0 arcseconds, from B to A

    """
  with_stars(header + "A,10,20,0,0,100\nB,10,20.01,0,0,30\nC,130,20,0,0,70\n", () => {
    write_file("labels.csv", "star,text\nB,Companion\nA,Alpha\n")
    write_file("lines.csv", "from,to,figure\nA,B,Kite\nB,C,Kite\nC,C,Kite\n")
    expect run_command("{show} --labels labels.csv --lines lines.csv --out sky")
      == CommandResult { stdout: summary }
    expect lines_of("sky/lines.csv") == ["from,to,figure", "1,2,Kite"]
    expect lines_of("sky/report.txt").last_items(6) == [
      "Lines left out since their ends merged",
      "A to B",
      "C to C",
      "",
      "Labels that share a point",
      "star 1: B, A",
    ]

    saved = main_host().edit_disk(disk => copy disk.files)
    expect run_command("{show} --out sky") == refusal(2, "sky already exists. Choose a new folder")
    expect main_host().edit_disk(disk => copy disk.files) == saved
  })
}

test "a star with a blank motion stays put while its companion moves on" with scenarios {
  catalog = header + """
    runner,10,20.1,0,3600,100
    companion,10,20.101,,,30
    still,10,20.01,0,0,7
    """
  summary = """
    Stars:      3 read, 2 after merging
    Points:     2 drawn, 0 turned into glow
    Brightness: 137 = 137 in points + 0 in glow
    Tiles:      6, of which 0 had too many points
    Depth:      30 at best, 30 at worst
    Merges:     the widest is 36.0 arcseconds, from still to runner

    """
  with_stars(catalog, () => {
    expect run_command(show.replace("2027-03-01", "1900-01-01") + " --out sky")
      == CommandResult { stdout: summary }
  })
}

test "a run that fails says why, and writes nothing" with scenarios {
  (last_row, options, exit_code, message) = each(
    (
      "",
      "--labels labels.csv --out sky",
      2,
      "labels.csv, line 3: the catalog has no star with the id \"Vega\"",
    ),
    (" A ,250,20,0,0,5\n", "--out sky", 2, "stars.csv, line 4: an earlier star has the id \"A\""),
    (
      "",
      "--out sky/.",
      2,
      "sky/. doesn't end in a folder's name. Choose a new folder, such as sky",
    ),
    ("", "--out missing/sky", 3, "couldn't save missing/sky: no such file or folder"),
  )
  with_stars(two_stars + last_row, () => {
    write_file("labels.csv", "star,text\nA,Alpha\nVega,Missing\n")
    inputs = main_host().edit_disk(disk => copy disk.files)
    expect run_command("{show} {options}") == refusal(u8(exit_code), message)
    expect main_host().edit_disk(disk => copy disk.files) == inputs
    expect not main_host().edit_disk(disk => disk.is_folder("sky") or disk.is_folder("missing"))
  })
}
