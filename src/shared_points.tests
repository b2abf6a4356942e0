// Worked examples of labels that share a point, which run the real main on a simulated machine.
import server/scenarios { CommandResult, read_file, run_command, write_file }
import ./commands { text_of, with_stars }

const fit = "stars.csv --date 2027-03-01 --separation 60 --limit 5 --bands 2 --out sky"
const overlays = "--labels labels.csv --lines lines.csv"

// B merges into A, and E into D.
const stars = """
  id,ra,dec,pm_ra,pm_dec,brightness
  A,10,20,0,0,100
  B,10,20.01,0,0,30
  C,130,20,0,0,70
  D,250,20,0,0,40
  E,250,20.005,0,0,5
  """

test "labels that share a point are counted and listed, and are all still written" with scenarios {
  labels = """
    star,text
    B,Companion
    C,Gamma
    A,Alpha
    C,Gamma again
    E,Epsilon
    A,Alpha again
    """
  summary = """
    Stars:      5 read, 3 after merging
    Points:     3 drawn, 0 turned into glow
    Brightness: 245 = 245 in points + 0 in glow
    Tiles:      6, of which 0 had too many points
    Depth:      45 at best, 130 at worst
    Labels:     6 written, 3 sharing a point
    Lines:      1 written, 0 left out since their ends merged
    Merges:     the widest is 36.0 arcseconds, from B to A

    """
  with_stars(stars, () => {
    write_file("labels.csv", labels)
    write_file("lines.csv", "from,to,figure\nC,D,Arrow\n")
    expect run_command("{fit} {overlays}") == CommandResult { stdout: summary }
    expect text_of("sky/report.txt").ends_with("0\n\nLabels that share a point\nstar 1: B, A\n")
    expect read_file("sky/labels.csv")
      == "star,text\n1,Companion\n2,Gamma\n1,Alpha\n2,Gamma again\n3,Epsilon\n1,Alpha again\n"
  })
}

test "shared points come last in the report, by rising star number" with scenarios {
  with_stars(stars, () => {
    write_file("labels.csv", "star\nD\nA\nE\nB\n")
    write_file("lines.csv", "from,to\nA,B\n")
    expect run_command("{fit} {overlays}").stdout.contains("4 written, 4 sharing a point\n")
    expect text_of("sky/report.txt")
      .ends_with("A to B\n\nLabels that share a point\nstar 1: A, B\nstar 3: D, E\n")
  })
}

test "several labels of one star don't make a point shared, and nor do lines" with scenarios {
  with_stars(stars, () => {
    write_file("labels.csv", "star\nB\nB\nD\n")
    write_file("lines.csv", "from,to\nA,E\nB,D\n")
    expect run_command("{fit} {overlays}").stdout.contains("Labels:     3 written\n")
    expect not text_of("sky/report.txt").contains("shar")
  })
}

test "an id can't add a line to the list, and a large count has commas" with scenarios {
  with_stars(stars.replace("B,", "\"B\nstar 2: C\","), () => {
    write_file("labels.csv", "star\nA\n" + "\"B\nstar 2: C\"\n".repeat(1000))
    write_file("lines.csv", "from,to\n")
    expect run_command("{fit} {overlays}").stdout.contains("1,001 written, 1,001 sharing a point\n")
    expect text_of("sky/report.txt").ends_with("\nstar 1: A, B\u{fffd}star 2: C\n")
  })
}
