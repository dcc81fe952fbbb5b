// The command line and its files. The tests of whole timelines and reports are in timelines/.
import server/scenarios {
  CommandResult, check_all_or_nothing, check_concurrent, read_file, read_file_bytes, run_command,
  write_file,
}
import ./old_files
import ./tool { run_on_chip, timeline, with_tool }

fn refusal(exit_code: u8, message: Str) -> CommandResult {
  CommandResult { exit_code, stderr: "reviver: {message}\n" }
}

// ---- Commands.

test "a run prints a timeline" with scenarios {
  with_tool(() => {
    expect run_command("run -", input: "1m trip\n1m reboot\n10m end").stdout == """
       0d 00:00:00  board   Started with a blank memory.
       0d 00:01:00  event   trip
       0d 00:01:00  event   reboot (no effect)
       0d 00:01:00  server  off
       0d 00:01:30  board   The server was off, and nobody had shut it down. Switched it on.
       0d 00:01:31  server  booting the main image
       0d 00:02:31  server  running the main image
       0d 00:07:30  board   The server is healthy again. The boot took 1m.
       0d 00:10:00  event   end

      The server is running the main image.
      Shutdown requests: 0. Resets: 0. Power cuts: 0. Power-ons: 1.

      """
  })
}

test "the history and the limit last from one run to the next" with scenarios {
  with_tool(() => {
    for _ in 0..3 {
      expect run_command("run trip -e chip").stdout.contains("Power-ons: 1.")
    }

    expect run_command("run trip -e chip").stdout.contains("Power-ons: 0.")

    report = run_command("history chip").stdout
    expect report.count("Switched it on.") == 3 and report.count("The board restarted.") == 3
    expect report.contains("3 power cuts and 0 power-ons were left")
  })
}

const readme: [u8] = embed "../README.md"

// Whether README.md shows this command, followed by all of this output.
fn readme_shows(command: Str, output: Str) -> Bool {
  lines = output.lines().map(line => if line.is_empty() { "\n" } else { "    {line}\n" })
  readme.contains("    $ {command}\n{lines.join("")}\n")
}

test "the example in README.md runs as shown" with scenarios {
  with_tool(() => {
    played = run_command("run - --eeprom board", input: "1h hang kernel\n2h end\n").stdout
    expect readme_shows(
      `printf '1h hang kernel\n2h end\n' | tmp/main run - --eeprom tmp/board`,
      played,
    )
    expect readme_shows("tmp/main incidents tmp/board", run_command("incidents board").stdout)
  })
}

const samples = embed "../scenarios/"

test "the sample scenarios can be read" {
  for (_, text) in samples { expect scenario.parse(text.utf8_lossy()).steps.size > 0 }
}

// ---- Input that can't be used.

test "bad input is refused, and leaves the files alone" with scenarios {
  with_tool(() => {
    expect run_command("run - -e chip", input: "\n1h hang")
      == refusal(1, "line 2: this isn't a known event, or has the wrong number of words")
    expect run_command("run -", input: "2h reboot\n1h trip\n")
      == refusal(1, "line 2: this is earlier than the line before it")
    expect run_command("history chip") == refusal(2, "\"chip\": no such file or folder")
    expect run_command("run nothing") == refusal(2, "\"nothing\": no such file or folder")

    for size in [0, 511, 513] {
      write_file("notes", "x".repeat(size))
      expect run_command("run trip -e notes")
        == refusal(1, "an EEPROM file has to be exactly 512 bytes")
      expect read_file("notes") == "x".repeat(size)
    }
  })
}

test "history says when the memory is blank or damaged" with scenarios {
  with_tool(() => {
    write_file("chip", List.filled(512, u8(0xFF)))
    expect run_command("history chip").stdout == "The board hasn't saved anything yet.\n"
    write_file("chip", List.filled(512, u8(0)))
    expect run_command("history chip")
      == refusal(1, "both copies of the board's memory are damaged")
  })
}

test "incidents treats a file that it can't use as history does, and leaves it" with scenarios {
  with_tool(() => {
    command = each("incidents chip", "incidents chip --clear")
    expect run_command(command) == run_command("history chip") and read_file("chip") is none
    for bytes in [List.filled(512, u8(0xFF)), List.filled(512, u8(0)), List.filled(513, u8(0))] {
      write_file("chip", bytes)
      expect run_command(command) == run_command("history chip")
      expect read_file_bytes("chip") == bytes
    }

    write_file("chip", "not a board\n")
    expect run_command(command) == refusal(1, "an EEPROM file has to be exactly 512 bytes")
  })
}

// ---- Files that earlier programs wrote.

test "a version 1 file opens with its latest 16 entries, and the rest as it was" with scenarios {
  with_tool(() => {
    write_file("chip", old_files.version_1_in_trouble())
    lines = run_command("history chip").stdout.lines().map(line => "{line}")
    expect lines[1] == "  (Only the latest 16 entries are kept.)"
    expect lines[2].starts_with(" 0d 05:21:49  No progress in the start of services (code 0xd7)")
    expect lines[17..].join("\n") == """
       1d 05:44:39  Switched the server back on.

      A usual boot:
        firmware  19s
        loader    4s
        kernel    12s
        services  25s

      At 1d 05:50:00, the spare image was selected. Of 3 a day, 0 power cuts and 0 power-ons were left.
      """
    expect run_command("run trip -e chip").stdout.contains("Power-ons: 0.")

    write_file("chip", old_files.version_1_shut_down())
    expect run_command("incidents chip").stdout == "No incidents.\n"
    expect read_file_bytes("chip") == old_files.version_1_shut_down()
    expect run_command("run - -e chip", input: "0s trip").stdout.contains("The server is off.")
  })
}

test "clearing a version 1 file keeps its history, its limit and its shutdown" with scenarios {
  with_tool(() => {
    write_file("chip", each(old_files.version_1_in_trouble(), old_files.version_1_shut_down()))
    earlier = run_command("history chip")
    expect run_command("incidents chip --clear") == CommandResult { stdout: "No incidents.\n" }
    expect run_command("history chip") == earlier
    expect run_on_chip("0s trip; 1h end").stdout.contains("The server is off.")
  })
}

test "a plain shutdown in a version 1 file counts as seen off" with scenarios {
  with_tool(() => {
    write_file("chip", old_files.version_1_shut_down())
    lines = timeline("0s hang kernel")
    expect lines.contains("0d 00:00:01  board   The server was on again.")
    expect lines.contains("The server is running the main image.")
  })
}

test "an unfinished shutdown in an early version 2 file gets a whole hour" with scenarios {
  with_tool(() => {
    write_file("chip", old_files.early_version_2_came_back())
    earlier = run_command("incidents chip")
    expect earlier.stdout.starts_with("Incidents: 1, lasting 6m in all.")
    expect timeline("0s hang kernel").contains("0d 01:00:01  board   The server was still on 1h")
    expect run_command("incidents chip") == earlier
  })
}

// ---- Two commands at once, and a machine that fails.

table Concurrent | arguments: Str {
  freeze         | "run freeze -e chip"
  trip           | "run trip -e chip"
  history        | "history chip"
}

test "two commands at once act as if one ran after the other" (
  first: Concurrent,
  second: Concurrent,
) with scenarios {
  with_tool(() => check_concurrent(first.arguments, second.arguments, busy: ["another run"]))
}

test "a clear loses nothing that a run saves at the same time" with scenarios {
  with_tool(() => {
    clear = "incidents chip --clear"
    other = each("run trip -e chip", clear, "incidents chip")
    expect run_command("run freeze -e chip").exit_code == 0
    (first, second) = each((clear, other), (other, clear))
    check_concurrent(first, second, busy: ["another run"])
  })
}

test "whatever fails, the EEPROM file is the old one or the new one" with scenarios {
  with_tool(() => {
    expect run_command("run freeze -e chip").exit_code == 0
    command = each("run trip -e chip", "incidents chip --clear")
    check_all_or_nothing(command, reads: ["history chip", "incidents chip"])
  })
}
