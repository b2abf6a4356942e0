// What becomes of an empty --out folder, when the real main runs on a simulated machine. Its
// disk has no parents that pass on their group, so test/out_folder.py tries those.
import file_details
import random
import unix { Metadata }
import server/scenarios { CommandResult, main_host, read_file, run_command }
import ./commands { refusal, with_stars }
import ./samples { pick }

const options = "--date 2027-03-01 --separation 60 --limit 5 --bands 1 --out shows/sky"
const stars = "id,ra,dec,pm_ra,pm_dec,brightness\na,10,20,,,5\n"

// The command's own user and group are both 0.
const dome_group = 50

fn make_folder(path: Path, mode: Int, group: Int = 0, user: Int = 0) {
  main_host().run_function(() => {
    file_details.make_folder(path, mode)
    file_details.chown(path, user, group)
    file_details.chmod(path, mode)
  })
}

fn look_at(path: Path) -> Metadata {
  main_host().run_function(() => file_details.metadata(path, follow: false))
    else panic("{path} is missing")
}

fn group_and_mode(path: Path) -> Text {
  found = look_at(path)
  "{found.group} {found.mode.to_radix(8)}"
}

fn cant_replace(reason: Str) -> CommandResult {
  advice = "Choose a new folder, which may be inside this one"
  refusal(2, "shows/sky {reason}, so the sky can't replace it. {advice}")
}

fn set_umask(mask: Int) {
  main_host().edit_disk(disk => { disk.default_umask = mask })
}

test "the dome isn't shut out of its folder" with scenarios {
  with_stars(stars, () => {
    make_folder("shows", 0o755)
    make_folder("shows/sky", 0o2770, dome_group)
    result = run_command("stars.csv {options}")
    expect group_and_mode("shows/sky") == "50 2770"
    expect result == cant_replace("would have its group changed from 50 to 0")
    expect read_file("shows/sky/tiles.csv") is none
  })
}

test "a refusal says what's wrong with the folder" with scenarios {
  (mode, user, is_mounted, reason) = each(
    (0o1777, 0, false, "would have its mode changed from 1777 to 777"),
    (0o755, 1000, false, "belongs to another user"),
    (0o755, 0, true, "is a mount point"),
  )
  with_stars(stars, () => {
    make_folder("shows", 0o755)
    make_folder("shows/sky", mode, user: user)
    if is_mounted { main_host().edit_disk(disk => disk.mount("shows/sky")) }
    expect run_command("stars.csv {options}") == cant_replace(reason)
  })
}

test "any empty folder keeps its owner, group and mode, or is refused before any work" (seed: u64)
    with scenarios {
  var rng = random.new(seed)
  groups = [0, dome_group]
  (parent_mode, parent_group) = (pick(edit rng, [0o755, 0o1777]), pick(edit rng, groups))
  mode = pick(edit rng, [0, 0, 0, 0, 0o2000, 0o1000, 0o4000])
    | pick(edit rng, [0o700, 0o700, 0o700, 0o500])
    | rng.below(0o100)
  (group, user) = (pick(edit rng, groups), pick(edit rng, [0, 0, 0, 1000]))
  umask = pick(edit rng, [0, 0o002, 0o022, 0o077, rng.below(0o100)])
  with_stars(stars, () => {
    make_folder("shows", parent_mode, parent_group)
    make_folder("shows/sky", mode, group, user)
    set_umask(umask)
    before = look_at("shows/sky")
    result = run_command("stars.csv {options}")
    after = look_at("shows/sky")
    if result.exit_code == 0 {
      expect (after.user, after.group, after.mode) == (user, group, mode)
      expect look_at("shows/sky/tiles.csv").mode == 0o666 & ~umask
    } else {
      expect result.exit_code == 2 and result.stderr.starts_with("starfit: shows/sky ")
      expect after == Metadata { ..before, accessed: after.accessed }
      expect run_command("absent.csv {options}") == result
    }
  })
}

test "a folder as mkdir makes it is accepted, and keeps its group and mode" with scenarios {
  parent_group = each(0, dome_group)
  (made_under, run_under) = (each(0o002, 0o022, 0o077), each(0o002, 0o022, 0o077))
  with_stars(stars, () => {
    make_folder("shows", 0o755, parent_group)
    set_umask(made_under)
    main_host().run_function(() => file_details.make_folder("shows/sky", 0o777))
    before = group_and_mode("shows/sky")
    set_umask(run_under)
    expect run_command("stars.csv {options}").exit_code == 0
    expect group_and_mode("shows/sky") == before
  })
}

test "after a kill, a power cut or a failing disk, the folder is whole or empty" with scenarios {
  with_stars(stars, () => {
    make_folder("shows", 0o755)
    make_folder("shows/sky", 0o770)
    scenarios.check_all_or_nothing("stars.csv {options}")
  })
}

test "the folder has its mode at every moment of a run" with scenarios {
  with_stars(stars, () => {
    make_folder("shows", 0o755)
    make_folder("shows/sky", 0o770)
    scenarios.set_disk_fault(:slow(10ms))
    process = scenarios.start_command("stars.csv {options}")
    while process.wait_for_exit(1ms) is none { expect group_and_mode("shows/sky") == "0 770" }
    expect process.exit_code() == 0
  })
}
