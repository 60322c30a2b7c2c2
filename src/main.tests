// These tests run the real main on a simulated machine.
import server/scenarios {
  CommandResult, check_all_or_nothing, read_file, read_file_bytes, run_command, write_file,
}

const layout_json: Str = """
  \{"columns": 4, "bits": 4, "serial_hz": 100000, "light_mm": 2,
   "arms": [\{"lights": 1, "first_mm": 9, "last_mm": 9}]}
  """

// The top row is red and green, and the bottom row is blue and white.
const quarters: Str = "P3 2 2 1  1 0 0  0 1 0  0 0 1  1 1 1"

fn with_wand(scene: fn()) {
  files = [("layout", layout_json), ("quarters", quarters), ("red", "P3 1 1 1  1 0 0")]
  scenarios.run(main, autostart: false, files: files.map(x => (x.0, x.1.bytes)), scene)
}

fn refusal(message: Str) -> CommandResult {
  CommandResult { exit_code: 2, stderr: "wand: {message}\n" }
}

test "pack writes each picture's columns in order" with scenarios {
  with_wand(() => {
    expect run_command("pack layout quarters red -o out") == CommandResult {
      stdout: "packed   2 pictures of 4 columns, 2 bytes to a column, 16 bytes in all\n"
        + "link     160.0 us to shift a column, which keeps up to 93750 rpm\n",
    }

    expect read_file_bytes("out") is some(columns)
      and columns == [0, 0xf0, 0xf, 0xff, 0xf, 0, 0, 0xf, 0, 0xf, 0, 0xf, 0, 0xf, 0, 0xf]
  })
}

test "bad input is named, and nothing is written" with scenarios {
  with_wand(() => {
    write_file("deep", layout_json.replace(`"bits": 4`, `"bits": 9`))
    expect run_command("pack deep red -o out") == refusal(`deep: "bits": must be 1 to 8`)
    expect run_command("pack layout red x -o out") == refusal("x: no such file or folder")
    expect run_command("pack layout layout -o out")
      == refusal("layout: it isn't a PPM or PGM picture")
    expect run_command("pack layout -o out").exit_code == 2
    expect read_file("out") is none
  })
}

test "an input is never overwritten" with scenarios {
  with_wand(() => {
    expect run_command("pack layout quarters -o ./quarters")
      == refusal("--out would replace the input quarters")
    expect read_file("quarters") == quarters
  })
}

test "output that can't be written has its own exit code" with scenarios {
  with_wand(() => expect run_command("pack layout red -o nowhere/out").exit_code == 3)
}

test "whatever fails, the columns are written whole or not at all" with scenarios {
  with_wand(() => check_all_or_nothing("pack layout quarters -o out"))
}
