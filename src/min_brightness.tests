// Worked examples of --min-brightness, which run the real main on a simulated machine.
import server/scenarios { CommandResult, read_file, run_command, write_file }
import ./commands { lines_of, rows_of, with_stars }

const fit = "stars.csv --date 2027-03-01 --separation 60 --bands 2 --out sky"
const overlays = "--labels labels.csv --lines lines.csv"

const scattered = """
  id,ra,dec,pm_ra,pm_dec,brightness
  A,10,20,0,0,100
  B,20,20,0,0,50
  C,30,20,0,0,49
  D,130,20,0,0,70
  E,140,20,0,0,0
  F,250,-20,0,0,30
  """

const figure = """
  id,ra,dec,pm_ra,pm_dec,brightness
  dim,10,-20,0,0,3
  A,10,20,0,0,100
  B,130,20,0,0,50
  C,140,20,0,0,20
  """

// A tile's points, pinned points, depth, brightest in glow and glow, from the report's table.
fn reported(tile: Int) -> Text {
  rows = lines_of("sky/report.txt").map(line => line.words().map(word => "{word}"))
  row = rows.first_where(words => words.first() == "{tile}") else panic("the tile has no row")
  row.last_items(5).join(" ")
}

test "points below the cutoff are glow like any other, and one that's on it is drawn"
    with scenarios {
  summary = """
    Stars:      6 read, 6 after merging
    Points:     3 drawn, 3 turned into glow
    Brightness: 299 = 220 in points + 79 in glow
    Tiles:      6, of which 0 had too many points
    Depth:      50 at best, 70 at worst

    """
  with_stars(scattered, () => {
    expect run_command("{fit} --limit 5 --min-brightness 50") == CommandResult { stdout: summary }
    expect rows_of("sky/tiles.csv")[2..4] == ["2,240,360,-90,0,,0,30", "3,0,120,0,90,1,2,49"]
    expect rows_of("sky/sources.csv") == ["A,3,1", "B,3,2", "C,3,", "D,4,3", "E,4,", "F,2,"]
    expect reported(2) == "0 0 - 30 30" and reported(3) == "2 0 50 49 49"
  })
}

test "a tile only had too many points if the limit took one that made the cut" with scenarios {
  stars = """
    id,ra,dec,pm_ra,pm_dec,brightness
    A,10,20,0,0,100
    B,20,20,0,0,80
    C,30,20,0,0,50
    D,40,20,0,0,9
    E,130,20,0,0,70
    F,140,20,0,0,60
    G,150,20,0,0,49
    """
  summary = """
    Stars:      7 read, 7 after merging
    Points:     4 drawn, 3 turned into glow
    Brightness: 418 = 310 in points + 108 in glow
    Tiles:      6, of which 1 had too many points
    Depth:      60 at best, 80 at worst

    """
  with_stars(stars, () => {
    expect run_command("{fit} --limit 2 --min-brightness 50") == CommandResult { stdout: summary }
  })
}

test "two faint stars that merge can make the cut together" with scenarios {
  stars = """
    id,ra,dec,pm_ra,pm_dec,brightness
    west,359.995,10,0,0,30
    east,0.005,10,0,0,20
    lone,100,10,0,0,45
    P,200,-30,0,0,25
    Q,200,-30.005,0,0,24
    """
  summary = """
    Stars:      5 read, 3 after merging
    Points:     1 drawn, 2 turned into glow
    Brightness: 144 = 50 in points + 94 in glow
    Tiles:      6, of which 0 had too many points
    Depth:      50 at best, 50 at worst
    Merges:     the widest is 35.5 arcseconds, from east to west

    """
  with_stars(stars, () => {
    expect run_command("{fit} --limit 5 --min-brightness 50") == CommandResult { stdout: summary }
  })
}

test "each point of a split chain has to make the cut by itself" with scenarios {
  stars = """
    id,ra,dec,pm_ra,pm_dec,brightness
    A,10,20,0,0,40
    B,10,20.0125,0,0,10
    C,10,20.025,0,0,5
    D,50,40,0,0,60
    """
  summary = """
    Stars:      4 read, 3 after merging
    Chains:     1 split into 2 points
    Points:     2 drawn, 1 turned into glow
    Brightness: 115 = 110 in points + 5 in glow
    Tiles:      6, of which 0 had too many points
    Depth:      50 at best, 50 at worst
    Merges:     the widest is 45.0 arcseconds, from B to A

    """
  with_stars(stars, () => {
    expect run_command("{fit} --limit 5 --max-shift 60 --min-brightness 50")
      == CommandResult { stdout: summary }
  })
}

test "labels and lines are written as usual" with scenarios {
  summary = """
    Stars:      4 read, 4 after merging
    Points:     2 drawn, 2 turned into glow
    Brightness: 173 = 150 in points + 23 in glow
    Tiles:      6, of which 0 had too many points
    Depth:      50 at best, 100 at worst
    Labels:     1 written
    Lines:      1 written, 0 left out since their ends merged

    """
  with_stars(figure, () => {
    write_file("labels.csv", "star,text\nA,Alpha\n")
    write_file("lines.csv", "from,to,figure\nA,B,Arrow\n")
    expect run_command("{fit} {overlays} --limit 5 --min-brightness 50")
      == CommandResult { stdout: summary }
  })
}

test "a star that a label or a line uses stays a point below the cutoff" with scenarios {
  summary = """
    Stars:      4 read, 4 after merging
    Points:     3 drawn, 1 turned into glow
    Brightness: 173 = 123 in points + 50 in glow
    Tiles:      6, of which 0 had too many points
    Depth:      100 at best, 100 at worst
    Labels:     1 written
    Lines:      1 written, 0 left out since their ends merged

    """
  with_stars(figure, () => {
    write_file("labels.csv", "star,text\ndim,Dim\n")
    write_file("lines.csv", "from,to\nA,C\n")
    expect run_command("{fit} {overlays} --limit 5 --min-brightness 51")
      == CommandResult { stdout: summary }
    expect rows_of("sky/sources.csv") == ["dim,0,1", "A,3,2", "B,4,", "C,4,3"]
    expect rows_of("sky/labels.csv") == ["1,Dim"] and rows_of("sky/lines.csv") == ["2,3"]
    expect reported(0) == "1 1 - - 0" and reported(4) == "1 1 - 50 50"
  })
}

test "pinned points are only blamed for crowding out a point that made the cut" with scenarios {
  (cutoff, overflowed, depth) = each(
    (50, 1, "100 at best, none at worst, as pinned points crowd out the brightest in 1 tile"),
    (51, 0, "100 at best, 100 at worst"),
  )
  with_stars(figure, () => {
    write_file("labels.csv", "star\nC\n")
    result = run_command("{fit} --labels labels.csv --limit 1 --min-brightness {cutoff}")
    expect result.stdout.lines()[3..5]
      == ["Tiles:      6, of which {overflowed} had too many points", "Depth:      {depth}"]
  })
}

test "there's no Depth line if the only point that's drawn is below the cutoff" with scenarios {
  stars = """
    id,ra,dec,pm_ra,pm_dec,brightness
    A,10,-10,0,0,2
    B,20,-10,0,0,1
    C,130,10,0,0,20
    """
  summary = """
    Stars:      3 read, 3 after merging
    Points:     1 drawn, 2 turned into glow
    Brightness: 23 = 2 in points + 21 in glow
    Tiles:      6, of which 0 had too many points
    Labels:     1 written

    """
  with_stars(stars, () => {
    write_file("labels.csv", "star,text\nA,Alpha\n")
    expect run_command("{fit} --labels labels.csv --limit 5 --min-brightness 100")
      == CommandResult { stdout: summary }
    expect reported(0) == "1 1 - 1 1"
  })
}

test "a pinned point below the cutoff sets no depth, alone or beside a brighter one"
    with scenarios {
  stars = """
    id,ra,dec,pm_ra,pm_dec,brightness
    A,10,20,0,0,100
    B,20,20,0,0,3
    C,130,20,0,0,50
    D,10,-20,0,0,2
    E,250,20,0,0,49
    """
  summary = """
    Stars:      5 read, 5 after merging
    Points:     4 drawn, 1 turned into glow
    Brightness: 204 = 155 in points + 49 in glow
    Tiles:      6, of which 0 had too many points
    Depth:      50 at best, 100 at worst
    Labels:     1 written
    Lines:      1 written, 0 left out since their ends merged

    """
  with_stars(stars, () => {
    write_file("labels.csv", "star,text\nB,Faint one\n")
    write_file("lines.csv", "from,to,figure\nC,D,Arrow\n")
    expect run_command("{fit} {overlays} --limit 5 --min-brightness 50")
      == CommandResult { stdout: summary }
    expect reported(0) == "1 1 - - 0" and reported(3) == "2 1 100 - 0"
  })
}

test "a pinned point below the cutoff can crowd out the only one that makes it" with scenarios {
  stars = """
    id,ra,dec,pm_ra,pm_dec,brightness
    A,10,20,0,0,100
    B,20,20,0,0,3
    C,130,20,0,0,4
    """
  summary = """
    Stars:      3 read, 3 after merging
    Points:     2 drawn, 1 turned into glow
    Brightness: 107 = 7 in points + 100 in glow
    Tiles:      6, of which 1 had too many points
    Depth:      none at best, none at worst, as pinned points crowd out the brightest in 1 tile
    Labels:     2 written

    """
  with_stars(stars, () => {
    write_file("labels.csv", "star,text\nB,Beta\nC,Gamma\n")
    expect run_command("{fit} --labels labels.csv --limit 1 --min-brightness 50")
      == CommandResult { stdout: summary }
  })
}

test "there's no Depth line if no point is drawn" with scenarios {
  summary = """
    Stars:      6 read, 6 after merging
    Points:     0 drawn, 6 turned into glow
    Brightness: 299 = 0 in points + 299 in glow
    Tiles:      6, of which 0 had too many points

    """
  with_stars(scattered, () => {
    expect run_command("{fit} --limit 5 --min-brightness 9223372036854775807")
      == CommandResult { stdout: summary }
  })
}

test "a cutoff of 0 is the same as none, and keeps a point with no light" with scenarios {
  option = each("", " --min-brightness 0")
  summary = """
    Stars:      6 read, 6 after merging
    Points:     6 drawn, 0 turned into glow
    Brightness: 299 = 299 in points + 0 in glow
    Tiles:      6, of which 0 had too many points
    Depth:      0 at best, 49 at worst

    """
  with_stars(scattered, () => {
    expect run_command("{fit} --limit 5{option}") == CommandResult { stdout: summary }
  })
}

test "a cutoff that isn't a whole number is refused" with scenarios {
  with_stars(scattered, () => {
    result = run_command("{fit} --limit 5 --min-brightness 2.5")
    expect result.exit_code == 2 and result.stdout.is_empty()
    expect result.stderr.contains("--min-brightness") and read_file("sky/tiles.csv") is none
  })
}
