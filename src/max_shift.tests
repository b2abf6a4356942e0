// Worked examples of long chains and --max-shift, which run the real main on a simulated machine.
import server/scenarios { CommandResult, read_file, run_command, write_file }
import ./commands { with_stars }
import ./samples { row_of_stars }

const fit = "stars.csv --date 2027-03-01 --separation 60 --bands 2 --out sky"

const long_chain = """
  id,ra,dec,pm_ra,pm_dec,brightness
  s0,10,20.0,0,0,100
  s1,10,20.016,0,0,19
  s2,10,20.03,0,0,18
  s3,10,20.045,0,0,17
  s4,10,20.06,0,0,16
  s5,10,20.075,0,0,15
  s6,10,20.09,0,0,14
  s7,10,20.105,0,0,13
  s8,10,20.12,0,0,12
  s9,10,20.135,0,0,11
  s10,10,20.15,0,0,10
  s11,10,20.165,0,0,9
  s12,10,20.18,0,0,8
  """

const short_chain = """
  id,ra,dec,pm_ra,pm_dec,brightness
  A,10,20,0,0,100
  B,10,20.0125,0,0,10
  C,10,20.025,0,0,5
  D,50,40,0,0,40
  E,60,40,0,0,30
  """

fn expect_chains(rows: Str) {
  expect read_file("sky/chains.csv") == "id,stars,points,arcseconds\n{rows}"
}

test "a long chain is split into points that hold their own neighbors" with scenarios {
  summary = """
    Stars:      13 read, 7 after merging
    Chains:     1 split into 7 points
    Points:     5 drawn, 2 turned into glow
    Brightness: 262 = 235 in points + 27 in glow
    Tiles:      6, of which 1 had too many points
    Depth:      23 at best, 23 at worst
    Merges:     the widest is 57.6 arcseconds, from s1 to s0

    """
  with_stars(long_chain, () => {
    expect run_command("{fit} --limit 5 --max-shift 60") == CommandResult { stdout: summary }
    expect_chains("s0,13,7,648.0\n")
  })
}

test "without the option, a long chain is one point, and the warning suggests it" with scenarios {
  summary = """
    Stars:      13 read, 1 after merging
    Points:     1 drawn, 0 turned into glow
    Brightness: 262 = 262 in points + 0 in glow
    Tiles:      6, of which 0 had too many points
    Depth:      262 at best, 262 at worst
    Merges:     the widest is 648.0 arcseconds, from s12 to s0

    """
  with_stars(long_chain, () => {
    result = run_command("{fit} --limit 5")
    expect result.exit_code == 0 and result.stdout == summary
    expect result.stderr.contains("--max-shift") and read_file("sky/chains.csv") is none
  })
}

test "a chain that reaches exactly the max shift stays one point" with scenarios {
  summary = """
    Stars:      5 read, 3 after merging
    Chains:     0 split into 0 points
    Points:     3 drawn, 0 turned into glow
    Brightness: 185 = 185 in points + 0 in glow
    Tiles:      6, of which 0 had too many points
    Depth:      30 at best, 30 at worst
    Merges:     the widest is 90.0 arcseconds, from C to A

    """
  with_stars(short_chain, () => {
    expect run_command("{fit} --limit 3 --max-shift 90") == CommandResult { stdout: summary }
    expect_chains("")
  })
}

test "a label or a line splits a chain that would carry it too far" with scenarios {
  summary = """
    Stars:      5 read, 4 after merging
    Chains:     1 split into 2 points
    Points:     3 drawn, 1 turned into glow
    Brightness: 185 = 155 in points + 30 in glow
    Tiles:      6, of which 1 had too many points
    Depth:      40 at best, 40 at worst
    Labels:     1 written
    Lines:      1 written, 0 left out since their ends merged
    Merges:     the widest is 45.0 arcseconds, from B to A

    """
  with_stars(short_chain, () => {
    write_file("labels.csv", "star,text\nC,Faint one\n")
    write_file("lines.csv", "from,to,figure\nA,C,Arrow\n")
    expect run_command("{fit} --labels labels.csv --lines lines.csv --limit 3 --max-shift 90")
      == CommandResult { stdout: summary }
    expect_chains("A,3,2,90.0\n")
  })
}

test "chains are split across a right ascension of 0, and ties go south" with scenarios {
  stars = """
    id,ra,dec,pm_ra,pm_dec,brightness
    west,359.99,0,0,0,50
    mid,0.005,0,0,0,8
    east,0.01,0,0,0,40
    north,200,30.01,0,0,20
    between,200,30,0,0,7
    south,200,29.988,0,0,20
    """
  summary = """
    Stars:      6 read, 4 after merging
    Chains:     2 split into 4 points
    Points:     3 drawn, 1 turned into glow
    Brightness: 145 = 125 in points + 20 in glow
    Tiles:      6, of which 1 had too many points
    Depth:      27 at best, 58 at worst
    Merges:     the widest is 54.0 arcseconds, from mid to west

    """
  with_stars(stars, () => {
    expect run_command("{fit} --limit 1 --max-shift 60") == CommandResult { stdout: summary }
    expect_chains("west,3,2,72.0\nsouth,3,2,79.2\n")
  })
}

test "a chain is split across a pole, on the show's date" with scenarios {
  stars = """
    id,ra,dec,pm_ra,pm_dec,brightness
    A,0,89.99,0,0,90
    B,180,89.995,0,0,9
    C,180,89.98,0,0,30
    runner,180,89.9,0,8700,4
    far,200,60,0,0,32
    """
  summary = """
    Stars:      5 read, 3 after merging
    Chains:     1 split into 2 points
    Points:     2 drawn, 1 turned into glow
    Brightness: 165 = 133 in points + 32 in glow
    Tiles:      6, of which 1 had too many points
    Depth:      34 at best, 99 at worst
    Merges:     the widest is 54.0 arcseconds, from B to A

    """
  with_stars(stars, () => {
    expect run_command("{fit} --limit 1 --max-shift 100") == CommandResult { stdout: summary }
    expect_chains("A,4,2,159.7\n")
  })
}

test "a split that leaves a tile too many pinned points is refused" with scenarios {
  with_stars(short_chain, () => {
    write_file("lines.csv", "from,to,figure\nA,C,Arrow\n")
    result = run_command("{fit} --lines lines.csv --limit 1 --max-shift 648000")
    expect result.exit_code == 1 and result.stdout.is_empty()
    expect result.stderr.contains("limit") and read_file("sky/chains.csv") is none
  })
}

test "a max shift below the separation is refused" with scenarios {
  with_stars(short_chain, () => {
    result = run_command("{fit} --limit 3 --max-shift 59.9")
    expect result.exit_code == 2 and result.stdout.is_empty()
    expect result.stderr.contains("--max-shift") and read_file("sky/chains.csv") is none
  })
}

// With this separation, each star in a `row_of_stars` is only close to its neighbors.
const fit_row = "stars.csv --date 2026-01-01 --epoch 2016 --separation 20 --bands 2 --limit 2"

test "a chain that carries light more than ten separations gets a warning" with scenarios {
  links = each(11, 12)
  with_stars(row_of_stars(links + 1, id: i => "s{i}", brightness: i => i), () => {
    result = run_command("{fit_row} -o sky")
    expect result.exit_code == 0
    expect result.stdout.contains("widest is {18 * links}.0 arcseconds, from s0 to s{links}")
    expect result.stderr.starts_with("starfit: warning: a chain of close stars") == (links == 12)
    expect result.stderr.contains("--max-shift") == (links == 12)

    allowed = run_command("{fit_row} -o allowed --max-shift 216")
    expect allowed.stdout.contains("widest is {18 * links}.0 arcseconds")
    expect allowed.exit_code == 0 and allowed.stderr.is_empty()
  })
}

test "chains.csv has ids as they were given, and only the summary has commas" with scenarios {
  with_stars(row_of_stars(2001, id: i => "\"s, {i}\"", brightness: _ => 1), () => {
    result = run_command("{fit_row} -o sky --max-shift 20")
    expect result.stdout.lines()[1] == "Chains:     1 split into 1,001 points"
    expect_chains("\"s, 0\",2001,1001,36000.0\n")
  })
}
