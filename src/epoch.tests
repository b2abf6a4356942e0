// Worked examples of a catalog's ref_epoch column, which run the real main on a simulated machine.
import server/scenarios { CommandResult, read_file, run_command }
import ./commands { refusal, with_stars }

const fit = "stars.csv --date 2027-03-01 --separation 60 --limit 5 --bands 2 --out sky"
const header = "id,ra,dec,pm_ra,pm_dec,brightness,ref_epoch\n"

// Each moving star reaches the one below it, if it sets out in its own year.
const mixed = header + """
  gaia,10,20,0,10000,100,2016.0
  G,10,20.03,0,0,10,2016.0
  plain,130,20,0,10000,80,
  P,130,20.075,0,0,8,
  hip,250,20,0,10000,60,1991.25
  H,250,20.1,0,0,6,
  """

test "Barnard's Star moves from Gaia's year" with scenarios {
  with_stars(header + "Barnard,269.4485025,4.7394201,-801.551,10362.394,9,2016.0\n", () => {
    expect run_command(fit).exit_code == 0
    expect read_file("sky/tiles/5.csv") == "star,ra,dec,brightness\n1,269.4460089,4.771546,9\n"
  })
}

test "each row has its own year, and a blank is 2000" with scenarios {
  summary = """
    Stars:      6 read, 3 after merging
    Points:     3 drawn, 0 turned into glow
    Brightness: 264 = 264 in points + 0 in glow
    Tiles:      6, of which 0 had too many points
    Depth:      66 at best, 110 at worst
    Merges:     the widest is 3.6 arcseconds, from G to gaia

    """
  with_stars(mixed + "1991.25\n", () => {
    expect run_command(fit) == CommandResult { stdout: summary }
  })
}

test "with --epoch, even 2000, the column is ignored" with scenarios {
  summary = """
    Stars:      6 read, 5 after merging
    Points:     5 drawn, 0 turned into glow
    Brightness: 264 = 264 in points + 0 in glow
    Tiles:      6, of which 0 had too many points
    Depth:      6 at best, 88 at worst
    Merges:     the widest is 1.6 arcseconds, from P to plain

    """
  with_stars(mixed + "unknown\n", () => {
    expect run_command("{fit} --epoch 2000") == CommandResult { stdout: summary }
  })
}

test "a cell that isn't a year is refused, with its line and its column" with scenarios {
  message = "stars.csv, line 7: ref_epoch has to be a year from 0 to 9999, or blank"
  with_stars(mixed + "unknown\n", () => {
    expect run_command(fit) == refusal(2, message)
    expect read_file("sky/tiles.csv") is none
  })
}

test "a second ref_epoch column is refused, unless --epoch is given" with scenarios {
  message = "stars.csv: more than one column is called ref_epoch"
  with_stars("ref_epoch," + header + "2016,a,10,20,0,0,1,2000\n", () => {
    expect run_command(fit) == refusal(2, message)
    expect run_command("{fit} --epoch 2016").exit_code == 0
  })
}

// What a year might be written with, well or badly.
const pieces: List<Text> = [
  "0", "1", "2016", "9999", "10000", ".", ".5", "-", "+", "e", "e3", "_", "J", "0x", "NaN", "inf",
]

test "a cell means what the same text means to --epoch" (first: u8, second: u8?, third: u8?)
    with scenarios {
  year =
    [some(first), second, third].filter_map(n => n.map(i => pieces[Int(i) % pieces.size])).join("")
  with_stars(header + "a,10,20,0,10000,1,{year}\n", () => {
    by_option = run_command(fit.replace("sky", "option") + " --epoch={year}")
    expect run_command(fit).exit_code == by_option.exit_code
    expect read_file("sky/tiles/3.csv") == read_file("option/tiles/3.csv")
  })
}
