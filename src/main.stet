// The command: reads a cavity, sweeps its tolerances and prints the report.
import cli
import cores
import io
import system
import ./cavity_file
import ./fraction { Numeral }
import ./grid { Count, Grid }
import ./report
import ./stopping
import ./study { Study }
import ./sweep
import ./tally { Tally }
import ./threads { Interrupted, TaskCount }

type Interval = Duration where it > 0s, "must be longer than 0s"

// An odd number, so that the middle of each range is a step.
const drawn_grid_size = 101

// Sweeps a laser cavity's tolerances, and reports how many samples are stable and the worst beam
// drift. FILE lists the elements from one end mirror to the other, in mm and mrad, with a line for
// each, such as "mirror flat", "gap 90..110", "lens 150 offset 0..1" or "mirror 200 tilt -1..1".
// With an aperture, as in "lens 150 aperture 5" or "iris 3", it also reports where the beam clips.
data Options {
  file: cli.FileOrDash,
  grid: Count?,  // divide each range into N steps, and try every combination
  samples: Count?,  // try only N combinations, drawn at random (of 101 steps, without --grid)
  wavelength: Text?,  // allow for the beam's radius at each aperture, at this wavelength in nm
  stop_after: Text?,  // end the sweep with the Nth sample that's unstable or clipped
  tasks: TaskCount?,  // share the work among N tasks (default: one for each core)
  interval: Interval = 500ms,  // how often to print the running totals, to standard error
} where grid is not none or samples is not none, "give --grid or --samples"

Options is cli.Cli {
  file as "FILE", wavelength as "--wavelength NM", stop_after as "--stop-after N"
}

table Trouble | exit_code: u8 {
  unfinished  | 1
  bad_input   | 2
  lost_output | 3
}

// Why the command ends without a report, and what to tell the user.
data Complaint { trouble: Trouble, message: Text }

fn bad_input(take message: Text) -> Complaint { Complaint { trouble: :bad_input, message } }

fn choose_grid(options: Options, ranges: Size) -> Grid {
  size = options.grid else drawn_grid_size
  if options.samples is some(samples) { return Grid.drawn(size, ranges, samples) }

  Grid.whole(size, ranges) else fail bad_input(
    "{size} steps in each of {ranges} ranges are too many combinations; add --samples"
  )
}

fn read_wavelength(options: Options, apertures: Size) -> Numeral? {
  word = try options.wavelength
  nanometers =
    Numeral.parse_positive(word) else fail bad_input("--wavelength must be a number above 0")

  if apertures == 0 {
    fail bad_input("--wavelength needs an aperture or an iris in the file")
  }

  nanometers
}

// A whole number that's too large for an Int is more than any sweep's samples, so it's no limit.
fn read_limit(options: Options) -> Count? {
  word = try options.stop_after
  match word.to_int() {
    some(number) if number >= 1 => number
    none if is_digits(word.trim_prefix("+")) => none
    else => fail bad_input("--stop-after must be a whole number, 1 or more")
  }
}

fn is_digits(word: Str) -> Bool {
  not word.is_empty() and word.bytes.all(byte => byte.is_digit())
}

fn read_study(options: Options) -> Study {
  bytes = io.reader_or_stdin(options.file.path()).read_all() catch e { fail bad_input("{e}") }

  // Only a comment can hold text that isn't ASCII, so its encoding doesn't matter.
  cavity = cavity_file.parse(bytes.utf8_lossy()) catch e { fail bad_input("{e}") }

  grid = choose_grid(options, cavity.ranges.size)
  Study { cavity, grid, wavelength: read_wavelength(options, cavity.apertures.size) }
}

fn show_progress(study: Study, totals: Tally) { io.print_error(report.progress(study, totals)) }

fn run(options: Options) {
  limit = read_limit(options)
  study = read_study(options)
  (task_count, interval) = (options.tasks else cores.count(), options.interval)
  totals = match limit {
    none => sweep.run(study, task_count, interval, so_far => show_progress(study, so_far))
    some(count) =>
      stopping.run(study, count, task_count, interval, so_far => show_progress(study, so_far))
  } catch Interrupted {} {
    fail Complaint { trouble: :unfinished, message: "the sweep was interrupted" }
  }

  io.write_stdout(report.stop(study, totals, limit) + report.summary(study, totals)) catch e {
    fail Complaint { trouble: :lost_output, message: "the report was lost: {e}" }
  }
}

fn main() -> u8 {
  options = cli.read<Options>("resonator") catch e { return cli.report(e) }
  run(options) catch Complaint { trouble, message } {
    return io.report(trouble.exit_code, "resonator: {system.unquoted_line(message)}")
  }

  0
}
