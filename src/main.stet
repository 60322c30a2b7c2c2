// The `wand` command. This is the only module that touches files.
import cli
import io
import json
import system
import ./layout { Layout }
import ./packing { Reel }
import ./picture
import ./polar
import ./report

// Simulates a spinning bar of lights that paints pictures in the air.
type Command =
  | pack(layout: cli.File, pictures: Pictures, Pack)  // write the pictures as packed polar columns

type Pictures = List<cli.File> where it.size > 0

data Pack {
  out: cli.File,  // where to write the columns
}

Command is cli.Cli
Pack is cli.Cli { out as "-o --out FILE" }

// Each case holds the message for the user.
type Failure = bad_input(Text) | write_failed(Text)

fn main() -> u8 {
  command = cli.read<Command>("wand") catch e { return cli.report(e) }
  run(command) catch failure {
    return match failure {
      :bad_input(message) => io.report(2, "wand: {system.unquoted_line(message)}")
      :write_failed(message) => io.report(3, "wand: {system.unquoted_line(message)}")
    }
  }

  0
}

fn run(command: Command) {
  match command {
    :pack(layout, pictures, options) => pack(layout, pictures, options)
  }
}

fn pack(layout_file: cli.File, pictures: [cli.File], options: Pack) {
  out = options.out.path()
  refuse_to_replace(out, [layout_file] + pictures)
  layout = read_json<Layout>(layout_file)
  reel = read_reel(layout, pictures)
  write(out, reel.bytes)
  write(none, report.describe_reel(reel, layout))
}

fn refuse_to_replace(out: Path, inputs: [cli.File]) {
  for input in inputs {
    is_same = io.is_same_file(out, input.path()) catch e { fail Failure.bad_input("{e}") }
    if is_same {
      fail Failure.bad_input("--out would replace the input {input}")
    }
  }
}

fn read(file: cli.File) -> List<u8> {
  io.read(file.path()) catch e { fail Failure.bad_input(e.unquoted()) }
}

fn read_json<T: json.Json + Owned>(file: cli.File) -> T {
  text = read(file)
  json.decode_strict<T>(text) catch e { fail Failure.bad_input("{file}: {e}") }
}

fn read_reel(layout: Layout, pictures: [cli.File]) -> Reel {
  var reel = Reel(layout.format(), layout.columns)
  for file in pictures {
    contents = read(file)
    decoded = picture.decode(contents) catch e { fail Failure.bad_input("{file}: {e.message}") }
    polar.add_picture(edit reel, layout, decoded)
  }

  reel
}

// With no path, this writes to standard output.
fn write(path: Path?, contents: [u8]) {
  io.save_or_print(path, add => add(contents)) catch e { fail Failure.write_failed(e.unquoted()) }
}
