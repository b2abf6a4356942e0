// The command: it reads the inputs, builds the dome's sky, and saves it.
import cli
import error
import file_trees
import io
import system
import time
import ./catalog { Epoch }
import ./dome { Overfull, Settings }
import ./grid { BandCount }
import ./numbering { Numbers }
import ./out_folder { Refusal }
import ./output
import ./overlays { Overlay }
import ./report { Report }
import ./sheets { BadInput }
import ./space { Separation }
import ./starlight { Brightness }
import ./tiles { Limit }

// Files are only written as one new folder, which never replaces one that holds anything.
claim never uses files except [
  files.read,
  file_trees.save_tree_with,
  file_trees.TreeWriter.add_file,
  file_trees.TreeWriter.add_folder,
]

claim before file_trees.save_tree_with(_, options, _) {
  options.durable and not options.replace_target
}

// A print that's lost would change the exit code, whatever main returns.
claim never uses Console except [cli.read, cli.report, io.write_stdout]

// Fits a star catalog into a planetarium's sky tiles.
data Options {
  catalog: cli.File,  // CSV with id, ra, dec, pm_ra, pm_dec and brightness
  out: cli.File,  // the folder to create
  date: time.Date,  // the day of the show, such as 2027-03-01
  limit: Limit,  // the most stars that a tile can hold
  separation: Separation,  // merge stars that are this close or closer
  max_shift: Separation?,  // split chains that reach beyond this, no less than --separation
  min_brightness: Brightness = 0,  // fainter points become glow, unless a label or line uses them
  labels: cli.File?,  // CSV with a column called star
  lines: cli.File?,  // CSV with columns called from and to
  epoch: Epoch?,  // the year of all positions, in place of each row's ref_epoch or 2000
  bands: BandCount = 18,  // rows of tiles from pole to pole
}
  where max_shift is none or (max_shift is some(shift) and shift >= separation),
    "--max-shift can't be less than --separation"

Options is cli.Cli {
  catalog as "CATALOG"
  out as "-o --out FOLDER"
  date as "--date DATE"
  separation as "--separation ARCSECONDS"
  max_shift as "--max-shift ARCSECONDS"
  min_brightness as "--min-brightness N"
  epoch as "--epoch YEAR"
}

fn Options.settings(self) -> Settings {
  Settings {
    bands: @bands,
    separation: @separation,
    max_shift: @max_shift,
    limit: @limit,
    min_brightness: @min_brightness,
  }
}

fn run(options: Options) {
  // The sky is built from all the catalog's stars, as the options say, and only what's used is
  // pinned.
  claim before dome.build(stars, settings) {
    settings.bands == options.bands
      and identical(settings.separation, options.separation)
      and identical(settings.max_shift, options.max_shift)
      and settings.limit == options.limit
      and settings.min_brightness == options.min_brightness
      and any catalog.read(date: date, epoch: epoch) returned listed {
        date == options.date
          and identical(epoch, options.epoch)
          and any read_overlays(ids: ids) returned used {
            identical(ids, listed.ids) and overlays.are_pinned_for(used, listed.stars, stars)
          }
      }
  }

  claim before output.save(dome: saved, ids: ids, overlays: written) {
    any dome.build returned whole { identical(saved, whole) }
      and any read_overlays returned used { written == used }
      and any catalog.read returned listed { identical(ids, listed.ids) }
  }

  // However the catalog came to be empty, the dome doesn't get a sky that's made of nothing.
  claim before dome.build(stars: stars) { not stars.is_empty() }

  claim succeeds == (output.save returned _)

  // Saving would refuse too, but only after all the work.
  _ = out_folder.approve(options.out)

  var source = catalog.read(options.catalog.path(), options.date, options.epoch)
  drawn_over = read_overlays(options, source.ids)
  overlays.pin(edit source.stars, drawn_over)

  built = dome.build(source.stars, options.settings())

  // The stars that the overlays name were pinned, so each has a number to be rewritten to.
  prove every overlay in drawn_over { overlay.is_drawn_in(built) }

  numbers = Numbers(built)
  findings = Report(source, built, numbers, drawn_over)

  // The folder may have been made or changed during the work.
  folder = out_folder.approve(options.out)
  output.save(folder, built, numbers, source.ids, drawn_over, findings.full_text())

  io.write_stdout(findings.summary) catch unprinted {
    warn("the summary is only in report.txt, since it couldn't be printed: {unprinted.unquoted()}")
  }

  if findings.warning is some(warning) { warn(warning) }
  if folder.warning_if_changed() is some(warning) { warn(warning) }
}

fn warn(message: Str) { io.print_error("starfit: warning: {message}") }

fn read_overlays(options: Options, ids: Set<Text>) -> List<Overlay> {
  claim if succeeds {
    every overlay in result { overlay.is_within(ids.size) }
  }

  claim if succeeds {
    result.any(overlay => overlay.kind is :labels) == (options.labels is not none)
      and result.any(overlay => overlay.kind is :lines) == (options.lines is not none)
  }

  // Each file is read against these ids, and is passed on whole.
  claim before overlays.read(_, _, known) { identical(known, ids) }
  claim if succeeds {
    every overlay in result {
      any overlays.read(_, _, _) returned whole { overlay == whole }
    }
  }

  var found = List<Overlay>()
  if options.labels is some(file) { found.push(overlays.read(:labels, file.path(), ids)) }
  if options.lines is some(file) { found.push(overlays.read(:lines, file.path(), ids)) }
  found
}

fn report_overfull(overfull: Overfull, limit: Limit) -> u8 {
  claim result == 1

  for need in overfull.tiles {
    _ = report_error(1, "labels and lines need {need.points} points in tile {need.tile}")
  }

  report_error(
    1,
    "the limit is {limit}, so nothing was written. Raise it, or label and join fewer stars",
  )
}

// Prints the message on standard error, with any control characters escaped, and returns the code.
fn report_error(exit_code: u8, message: Str) -> u8 {
  claim result == exit_code

  io.report(exit_code, "starfit: {system.unquoted_line(message)}")
}

fn main() -> u8 {
  // Once the options are accepted, the exit code says whether the sky was saved.
  claim if cli.read returned _ { (result == 0) == (output.save returned _) }

  // A second --labels or --lines would otherwise replace the first, and its stars could fade.
  options = cli.read<Options>("starfit", reject_repeats: true) catch e { return cli.report(e) }
  run(options) catch failure {
    return match failure {
      Overfull(overfull) => report_overfull(overfull, options.limit)
      BadInput(mistake) => report_error(2, mistake.message)
      io.Error(unreadable) => report_error(2, unreadable.unquoted())
      Refusal(refusal) => report_error(2, "{options.out.text()} {refusal.message()}")
      error.Error(unsaved) => report_error(3, "couldn't save {options.out.text()}: {unsaved}")
    }
  }

  0
}
