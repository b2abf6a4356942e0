// What becomes of an empty --out folder, when the real main runs on a simulated machine.
import file_details
import unix { Metadata }
import server/scenarios { CommandResult, main_host, read_file, run_command }
import ./main

const options = "--date 2027-03-01 --separation 60 --limit 5 --bands 1 --out shows/sky"
const stars = "id,ra,dec,pm_ra,pm_dec,brightness\na,10,20,,,5\n"

// The command's own user and group are both 0.
const dome_group = 50

fn with_tool(scene: fn()) {
  scenarios.run(main.main, autostart: false, files: [("stars.csv", stars)], scene)
}

fn make_folder(path: Path, mode: Int, group: Int = 0, user: Int = 0) {
  main_host().run_function(() => {
    file_details.make_folder(path, mode)
    file_details.chown(path, user, group)
    file_details.chmod(path, mode)
  })
}

fn look_at(path: Path) -> Metadata {
  main_host().run_function(() => file_details.metadata(path, follow: false))
    else panic("{path} is missing")
}

fn group_and_mode(path: Path) -> Text {
  found = look_at(path)
  "{found.group} {found.mode.to_radix(8)}"
}

test "the dome isn't shut out of its folder" with scenarios {
  with_tool(() => {
    make_folder("shows", 0o755)
    make_folder("shows/sky", 0o2770, dome_group)
    result = run_command("stars.csv {options}")
    expect group_and_mode("shows/sky") == "50 2770"
    expect result.exit_code == 2 and read_file("shows/sky/tiles.csv") is none
  })
}
