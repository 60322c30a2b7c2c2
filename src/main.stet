// The `wand` command. This is the only module that touches files.
import cli
import io
import json
import system
import ./eye { Eye }
import ./layout { Layout }
import ./motor { Profile }
import ./packing { Reel }
import ./picture
import ./png
import ./polar
import ./report
import ./rig
import ./timer { Ticks }
import ./view { Pixels }

// Simulates a spinning bar of lights that paints pictures in the air.
type Command =
  // write the pictures as packed polar columns
  | pack(layout: cli.File, pictures: Pictures, Pack)
  // spin the wand, and report what's seen and how much it wobbles
  | spin(layout: cli.File, motor: cli.File, pictures: Pictures, Spin)

type Pictures = List<cli.File> where it.size > 0

data Pack {
  out: cli.File,  // where to write the columns
}

data Spin {
  out: cli.File?,                    // where to write the eye's view, as a PNG
  at: List<Duration>,                // when to look, such as 2.5s, in place of the run's end
  hold: Hold = 1s,                   // how long before the next picture is asked for
  press: List<Duration>,             // when to press the button for the next picture
  persistence: Persistence = 100ms,  // how long light lingers in the eye
  size: Pixels = 512,                // how many pixels each view is across
}

type Hold = Duration where 1us <= it <= 24h, "must be 1us to 24h"
type Persistence = Duration where 1us <= it <= 1s, "must be 1us to 1s"

Command is cli.Cli
Pack is cli.Cli { out as "-o --out FILE" }
Spin is cli.Cli { out as "-o --out FILE" }

// Each case holds the message for the user.
type Failure = bad_input(Text) | write_failed(Text)

fn main() -> u8 {
  command = cli.read<Command>("wand") catch e { return cli.report(e) }
  run(command) catch failure {
    return match failure {
      :bad_input(message) => io.report(2, "wand: {system.unquoted_line(message)}")
      :write_failed(message) => io.report(3, "wand: {system.unquoted_line(message)}")
    }
  }

  0
}

fn run(command: Command) {
  match command {
    :pack(layout, pictures, options) => pack(layout, pictures, options)
    :spin(layout, motor, pictures, options) => spin(layout, motor, pictures, options)
  }
}

fn pack(layout_file: cli.File, pictures: [cli.File], options: Pack) {
  out = options.out.path()
  refuse_to_replace(out, [layout_file] + pictures)
  layout = read_json<Layout>(layout_file)
  reel = read_reel(layout, pictures)
  write_and_report(out, reel.bytes, report.describe_reel(reel, layout))
}

fn spin(layout_file: cli.File, motor_file: cli.File, pictures: [cli.File], options: Spin) {
  out = options.out?.path()
  if out is some(path) {
    refuse_to_replace(path, [layout_file, motor_file] + pictures)
  } else if not options.at.is_empty() {
    fail Failure.bad_input("--at needs --out")
  }

  layout = read_json<Layout>(layout_file)
  profile = read_json<Profile>(motor_file)
  looks = if out is none { List<Ticks>() } else { look_times(options.at, profile) }
  presses = times_in_run("--press", options.press, profile)
  reel = read_reel(layout, pictures)
  heading = report.describe_reel(reel, layout)

  var eye = Eye(looks, timer.from_duration(options.persistence), reel.format.column_size())
  hold = timer.from_duration(options.hold)
  outcome = rig.run(reel, layout, profile, hold, presses, span => eye.watch(span))
  summary = heading + report.describe_run(outcome, layout, profile)
  path = out else return write(none, summary)

  var sheet = view.new_sheet(looks.size, options.size)
  for number, look in looks {
    view.draw(edit sheet, number, options.size, layout, eye.arcs_at(look))
  }

  write_and_report(path, png.encode(sheet), summary)
}

fn look_times(asked: [Duration], profile: Profile) -> List<Ticks> {
  if asked.is_empty() { return [profile.end()] }
  times_in_run("--at", asked, profile)
}

fn times_in_run(option: Str, asked: [Duration], profile: Profile) -> List<Ticks> {
  if asked.any(time => not (0s <= time <= 24h) or timer.from_duration(time) > profile.end()) {
    fail Failure.bad_input(
      "{option} must be within the run, which ends at {report.seconds(profile.end())}"
    )
  }

  asked.map(time => timer.from_duration(time))
}

fn refuse_to_replace(out: Path, inputs: [cli.File]) {
  existing = io.stat(out) catch e { fail Failure.write_failed(e.unquoted()) }
  replaced = existing else return
  for input in inputs {
    stat = io.stat(input.path()) catch e { fail Failure.bad_input(e.unquoted()) }
    if stat is some(file) and file.is_same_file(replaced) {
      fail Failure.bad_input("--out would replace the input {input}")
    }
  }
}

fn read(file: cli.File) -> List<u8> {
  io.read(file.path()) catch e { fail Failure.bad_input(e.unquoted()) }
}

fn read_json<T: json.Json + Owned>(file: cli.File) -> T {
  text = read(file)
  json.decode_strict<T>(text) catch e { fail Failure.bad_input("{file}: {e}") }
}

fn read_reel(layout: Layout, pictures: [cli.File]) -> Reel {
  var reel = Reel(layout.format(), layout.columns)
  for file in pictures {
    contents = read(file)
    decoded = picture.decode(contents) catch e { fail Failure.bad_input("{file}: {e.message}") }
    if not polar.is_practical(layout, decoded) {
      fail Failure.bad_input(
        "{file}: it would take too long to average, so scale it down, or use fewer or narrower lights"
      )
    }

    polar.add_picture(edit reel, layout, decoded)
  }

  reel
}

// The summary goes to standard output, unless that's where the contents go.
fn write_and_report(out: Path, contents: [u8], summary: Str) {
  is_stdout = io.is_same_file(out, "/dev/stdout") catch e {
    fail Failure.write_failed(e.unquoted())
  }

  write(out, contents)
  if is_stdout { io.print_error(summary.trim_suffix("\n")) } else { write(none, summary) }
}

// With no path, this writes to standard output.
fn write(path: Path?, contents: [u8]) {
  io.save_or_print(path, add => add(contents)) catch e { fail Failure.write_failed(e.unquoted()) }
}
