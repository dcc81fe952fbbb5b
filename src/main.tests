// These tests run the real main on a simulated machine.
import server/scenarios {
  CommandResult, check_all_or_nothing, check_concurrent, read_file, read_file_bytes, run_command,
  write_file,
}
import ./old_files

fn with_tool(scene: fn()) {
  files = [("freeze", "1m hang kernel\n20m end\n"), ("trip", "1m trip\n10m end\n")]
  scenarios.run(main, autostart: false, files: files.map(x => (x.0, x.1.bytes)), scene)
}

fn refusal(exit_code: u8, message: Str) -> CommandResult {
  CommandResult { exit_code, stderr: "reviver: {message}\n" }
}

test "a run prints a timeline" with scenarios {
  with_tool(() => {
    expect run_command("run -", input: "1m trip\n1m reboot\n10m end").stdout == """
       0d 00:00:00  board   Started with a blank memory.
       0d 00:01:00  event   trip
       0d 00:01:00  event   reboot (no effect)
       0d 00:01:00  server  off
       0d 00:01:30  board   The server was off, and nobody had shut it down. Switched it on.
       0d 00:01:31  server  booting the main image
       0d 00:02:31  server  running the main image
       0d 00:07:30  board   The server is healthy again. The boot took 1m.
       0d 00:10:00  event   end

      The server is running the main image.
      Shutdown requests: 0. Resets: 0. Power cuts: 0. Power-ons: 1.

      """
  })
}

test "the history and the limit last from one run to the next" with scenarios {
  with_tool(() => {
    for _ in 0..3 {
      expect run_command("run trip -e chip").stdout.contains("Power-ons: 1.")
    }

    expect run_command("run trip -e chip").stdout.contains("Power-ons: 0.")

    report = run_command("history chip").stdout
    expect report.count("Switched it on.") == 3 and report.count("The board restarted.") == 3
    expect report.contains("3 power cuts and 0 power-ons were left")
  })
}

test "bad input is refused, and leaves the files alone" with scenarios {
  with_tool(() => {
    expect run_command("run - -e chip", input: "\n1h hang")
      == refusal(1, "line 2: this isn't a known event, or has the wrong number of words")
    expect run_command("run -", input: "2h reboot\n1h trip\n")
      == refusal(1, "line 2: this is earlier than the line before it")
    expect run_command("history chip") == refusal(2, "\"chip\": no such file or folder")
    expect run_command("run nothing") == refusal(2, "\"nothing\": no such file or folder")

    for size in [0, 511, 513] {
      write_file("notes", "x".repeat(size))
      expect run_command("run trip -e notes")
        == refusal(1, "an EEPROM file has to be exactly 512 bytes")
      expect read_file("notes") == "x".repeat(size)
    }
  })
}

test "history says when the memory is blank or damaged" with scenarios {
  with_tool(() => {
    write_file("chip", List.filled(512, u8(0xFF)))
    expect run_command("history chip").stdout == "The board hasn't saved anything yet.\n"
    write_file("chip", List.filled(512, u8(0)))
    expect run_command("history chip")
      == refusal(1, "both copies of the board's memory are damaged")
  })
}

test "a version 1 file opens with its latest 16 entries, and the rest as it was" with scenarios {
  with_tool(() => {
    write_file("chip", old_files.version_1_in_trouble())
    lines = run_command("history chip").stdout.lines().map(line => "{line}")
    expect lines[1] == "  (Only the latest 16 entries are kept.)"
    expect lines[2].starts_with(" 0d 05:21:49  No progress in the start of services (code 0xd7)")
    expect lines[17..].join("\n") == """
       1d 05:44:39  Switched the server back on.

      A usual boot:
        firmware  19s
        loader    4s
        kernel    12s
        services  25s

      At 1d 05:50:00, the spare image was selected. Of 3 a day, 0 power cuts and 0 power-ons were left.
      """
    expect run_command("run trip -e chip").stdout.contains("Power-ons: 0.")

    write_file("chip", old_files.version_1_shut_down())
    expect run_command("incidents chip").stdout == "No incidents.\n"
    expect read_file_bytes("chip") == old_files.version_1_shut_down()
    expect run_command("run - -e chip", input: "0s trip").stdout.contains("The server is off.")
  })
}

// Lines are separated by semicolons.
fn run_on_chip(lines: Str) -> CommandResult {
  run_command("run - --eeprom chip", input: lines.replace(";", "\n"))
}

fn play_three_incidents() {
  lines = "1m reboot; 1h overload 10m; 2h hang kernel; 3h break main kernel; 3h reboot"
  expect run_on_chip("{lines}; 5h break spare services; 5h reboot; 1d12h end").stdout
    .ends_with("hung.\nShutdown requests: 1. Resets: 9. Power cuts: 6. Power-ons: 6.\n")
}

const three_incidents = """
  Incidents: 3, lasting 1d7h24m32s in all.

   0d 02:01:55  No heartbeat for 2m, and the power draw was flat. Asked the server to shut down.
                Shutdown requests: 1. Resets: 1. Power cuts: 0. Power-ons: 0. Image changes: 0.
                Healthy again after 8m, with the main image selected.

   0d 03:01:51  No progress in the kernel (code 0x50) for 1m6s, and the power draw was flat. Pressed reset.
                Shutdown requests: 0. Resets: 2. Power cuts: 1. Power-ons: 1. Image changes: 1.
                Healthy again after 27m34s, with the spare image selected.

   0d 05:11:02  No progress in the start of services (code 0xd7) for 10m, and the power draw was flat. Pressed reset.
                Shutdown requests: 0. Resets: 6. Power cuts: 5. Power-ons: 5. Image changes: 5.
                Still open after 1d6h48m58s.

  """

test "incidents are told in full after they've left the history, and the last runs on"
    with scenarios {
  with_tool(() => {
    play_three_incidents()
    saved = read_file_bytes("chip")
    expect run_command("incidents chip") == CommandResult { stdout: three_incidents }
    expect read_file_bytes("chip") == saved

    expect run_on_chip("10m end").exit_code == 0
    expect run_command("incidents chip").stdout
      .ends_with("Healthy again after 1d6h54m3s, with the main image selected.\n")
  })
}

test "clearing prints the report, and leaves only the open incident" with scenarios {
  with_tool(() => {
    play_three_incidents()
    expect run_command("incidents chip --clear") == CommandResult { stdout: three_incidents }
    expect run_command("incidents chip").stdout == """
      Incidents: 1, lasting 1d6h48m58s in all.

       0d 05:11:02  No progress in the start of services (code 0xd7) for 10m, and the power draw was flat. Pressed reset.
                    Shutdown requests: 0. Resets: 6. Power cuts: 5. Power-ons: 5. Image changes: 5.
                    Still open after 1d6h48m58s.

      """
    expect run_command("history chip").stdout == """
      What the board did, by the time that it had been awake:
        (Only the latest 16 entries are kept.)
       0d 05:33:07  No progress in the start of services (code 0xd7) for 10m, and the power draw was flat. Went back to the main image and pressed reset.
       0d 05:43:37  No progress in the kernel (code 0x50) for 10m, and the power draw was flat. Cut the power.
       0d 05:44:08  Switched the server back on.
       0d 05:54:38  No progress in the kernel (code 0x50) for 10m, and the power draw was flat. Selected the spare image and pressed reset.
       0d 06:05:25  No progress in the start of services (code 0xd7) for 10m, and the power draw was flat. Waited, since the limit on power cycles was reached.
       1d 03:12:52  No progress in the start of services (code 0xd7) for at least 18h12m15s, and the power draw was flat. Cut the power.
       1d 03:13:23  Switched the server back on.
       1d 03:24:10  No progress in the start of services (code 0xd7) for 10m, and the power draw was flat. Went back to the main image and pressed reset.
       1d 03:34:40  No progress in the kernel (code 0x50) for 10m, and the power draw was flat. Waited, since the limit on power cycles was reached.
       1d 05:22:20  No progress in the kernel (code 0x50) for 1h57m40s, and the power draw was flat. Cut the power.
       1d 05:22:51  Switched the server back on.
       1d 05:33:21  No progress in the kernel (code 0x50) for 10m, and the power draw was flat. Selected the spare image and pressed reset.
       1d 05:44:08  No progress in the start of services (code 0xd7) for 10m, and the power draw was flat. Cut the power.
       1d 05:44:39  Switched the server back on.
       1d 05:55:26  No progress in the start of services (code 0xd7) for 10m, and the power draw was flat. Went back to the main image and pressed reset.
       1d 06:05:56  No progress in the kernel (code 0x50) for 10m, and the power draw was flat. Waited, since the limit on power cycles was reached.

      A usual boot:
        firmware  19s
        loader    4s
        kernel    12s
        services  25s

      At 1d 12:00:00, the main image was selected. Of 3 a day, 0 power cuts and 0 power-ons were left.

      """

    expect run_on_chip("10m end").exit_code == 0
    expect run_command("incidents chip --clear").stdout
      .starts_with("Incidents: 1, lasting 1d6h54m3s")
    expect run_command("incidents chip").stdout == "No incidents.\n"
  })
}

test "clearing a version 1 file keeps its history, its limit and its shutdown" with scenarios {
  with_tool(() => {
    write_file("chip", each(old_files.version_1_in_trouble(), old_files.version_1_shut_down()))
    earlier = run_command("history chip")
    expect run_command("incidents chip --clear") == CommandResult { stdout: "No incidents.\n" }
    expect run_command("history chip") == earlier
    expect run_on_chip("0s trip; 1h end").stdout.contains("The server is off.")
  })
}

test "four incidents are kept, and all are counted" with scenarios {
  with_tool(() => {
    lines = "1h trip; 2h hang kernel; 3h hang kernel; 4h trip; 4h10s outage 1m; 7h tap-button"
    expect run_on_chip("{lines}; 8h hang hardware; 8h5m hold-button; 9h end").stdout == """
       0d 00:00:00  board   Started with a blank memory.
       0d 01:00:00  event   trip
       0d 01:00:00  server  off
       0d 01:00:30  board   The server was off, and nobody had shut it down. Switched it on.
       0d 01:00:31  server  booting the main image
       0d 01:01:31  server  running the main image
       0d 01:06:30  board   The server is healthy again. The boot took 1m.
       0d 02:00:00  event   hang kernel
       0d 02:00:00  server  hung
       0d 02:01:55  board   No heartbeat for 2m, and the power draw was flat. Asked the server to shut down.
       0d 02:03:55  board   No heartbeat for 2m, and the power draw was flat. Pressed reset.
       0d 02:03:56  server  booting the main image
       0d 02:04:56  server  running the main image
       0d 02:09:55  board   The server is healthy again. The boot took 1m.
       0d 03:00:00  event   hang kernel
       0d 03:00:00  server  hung
       0d 03:01:55  board   No heartbeat for 2m, and the power draw was flat. Asked the server to shut down.
       0d 03:03:55  board   No heartbeat for 2m, and the power draw was flat. Pressed reset.
       0d 03:03:56  server  booting the main image
       0d 03:04:56  server  running the main image
       0d 03:09:55  board   The server is healthy again. The boot took 1m.
       0d 04:00:00  event   trip
       0d 04:00:00  server  off
       0d 04:00:10  event   outage 1m
       0d 04:01:10  board   The board restarted.
       0d 04:01:11  board   The server was off after an outage, perhaps on purpose. Left it alone.
       0d 07:00:00  event   tap-button
       0d 07:00:00  server  booting the main image
       0d 07:00:00  board   The server was on again. Went back to watching it.
       0d 07:01:01  server  running the main image
       0d 07:06:00  board   The server is healthy again. The boot took 1m1s.
       0d 08:00:00  event   hang hardware
       0d 08:00:00  server  hung
       0d 08:01:55  board   No heartbeat for 2m, and the power draw was flat. Asked the server to shut down.
       0d 08:03:55  board   No heartbeat for 2m, and the power draw was flat. Pressed reset.
       0d 08:03:56  server  booting the main image
       0d 08:04:06  server  hung
       0d 08:05:00  event   hold-button
       0d 08:05:00  server  off
       0d 08:05:00  board   Someone shut the server down on purpose. Left it alone.
       0d 09:00:00  event   end

      The server is off.
      Shutdown requests: 3. Resets: 3. Power cuts: 0. Power-ons: 1.

      """
    expect run_command("incidents chip").stdout == """
      Incidents: 5, lasting 3h29m54s in all. Only 4 are kept.

       0d 01:00:30  The server was off, and nobody had shut it down. Switched it on.
                    Shutdown requests: 0. Resets: 0. Power cuts: 0. Power-ons: 1. Image changes: 0.
                    Healthy again after 6m, with the main image selected.

       0d 03:01:55  No heartbeat for 2m, and the power draw was flat. Asked the server to shut down.
                    Shutdown requests: 1. Resets: 1. Power cuts: 0. Power-ons: 0. Image changes: 0.
                    Healthy again after 8m, with the main image selected.

       0d 04:00:01  The server was off after an outage, perhaps on purpose. Left it alone.
                    Shutdown requests: 0. Resets: 0. Power cuts: 0. Power-ons: 0. Image changes: 0.
                    Healthy again after 3h4m49s, with the main image selected.

       0d 08:00:45  No heartbeat for 2m, and the power draw was flat. Asked the server to shut down.
                    Shutdown requests: 1. Resets: 1. Power cuts: 0. Power-ons: 0. Image changes: 0.
                    Shut down on purpose after 3m5s.

      """
  })
}

test "incidents treats a file that it can't use as history does, and leaves it" with scenarios {
  with_tool(() => {
    command = each("incidents chip", "incidents chip --clear")
    expect run_command(command) == run_command("history chip") and read_file("chip") is none
    for bytes in [List.filled(512, u8(0xFF)), List.filled(512, u8(0)), List.filled(513, u8(0))] {
      write_file("chip", bytes)
      expect run_command(command) == run_command("history chip")
      expect read_file_bytes("chip") == bytes
    }

    write_file("chip", "not a board\n")
    expect run_command(command) == refusal(1, "an EEPROM file has to be exactly 512 bytes")
  })
}

fn timeline(lines: Str) -> Text {
  outcome = run_on_chip(lines)
  expect outcome.exit_code == 0
  outcome.stdout
}

test "a shutdown that hangs is finished after an hour, which is no incident" with scenarios {
  with_tool(() => {
    lines = "1h stall halting; 1h shutdown; 14d end"
    expect timeline(lines) == """
       0d 00:00:00  board   Started with a blank memory.
       0d 01:00:00  event   stall halting
       0d 01:00:00  event   shutdown
       0d 01:00:00  server  shutting down
       0d 01:00:00  board   Someone shut the server down on purpose. Left it alone.
       0d 01:00:08  server  hung
       0d 02:00:00  board   The server was still on 1h after it was shut down. Cut the power, and left it off.
       0d 02:00:01  server  off
      14d 00:00:00  event   end

      The server is off.
      Shutdown requests: 0. Resets: 0. Power cuts: 1. Power-ons: 0.

      """
    expect run_command("history chip").stdout == """
      What the board did, by the time that it had been awake:
       0d 00:00:00  Started with a blank memory.
       0d 01:00:00  Someone shut the server down on purpose. Left it alone.
       0d 02:00:00  The server was still on 1h after it was shut down. Cut the power, and left it off.

      A usual boot:
        firmware  not learned yet
        loader    not learned yet
        kernel    not learned yet
        services  not learned yet

      At 14d 00:00:00, the main image was selected. Of 3 a day, 3 power cuts and 3 power-ons were left.

      """
    expect run_command("incidents chip").stdout == "No incidents.\n"
  })
}

test "a second tap doesn't put off the cut, and the next start is watched" with scenarios {
  with_tool(() => {
    lines = "1h hang kernel; 1h3m tap-button; 1h30m tap-button; 5h tap-button; 6h end"
    expect timeline(lines) == """
       0d 00:00:00  board   Started with a blank memory.
       0d 01:00:00  event   hang kernel
       0d 01:00:00  server  hung
       0d 01:01:55  board   No heartbeat for 2m, and the power draw was flat. Asked the server to shut down.
       0d 01:03:00  event   tap-button
       0d 01:03:00  board   Someone shut the server down on purpose. Left it alone.
       0d 01:30:00  event   tap-button
       0d 02:03:00  board   The server was still on 1h after it was shut down. Cut the power, and left it off.
       0d 02:03:01  server  off
       0d 05:00:00  event   tap-button
       0d 05:00:00  server  booting the main image
       0d 05:00:00  board   The server was on again. Went back to watching it.
       0d 05:01:01  server  running the main image
       0d 05:06:00  board   The server booted and stayed up. The boot took 1m1s.
       0d 06:00:00  event   end

      The server is running the main image.
      Shutdown requests: 1. Resets: 0. Power cuts: 1. Power-ons: 0.

      """
  })
}

test "a server that came back is cut too" with scenarios {
  with_tool(() => {
    lines = "1h loop main halting; 1h break main kernel; 1h shutdown; 5h end"
    expect timeline(lines) == """
       0d 00:00:00  board   Started with a blank memory.
       0d 01:00:00  event   loop main halting
       0d 01:00:00  event   break main kernel
       0d 01:00:00  event   shutdown
       0d 01:00:00  server  shutting down
       0d 01:00:00  board   Someone shut the server down on purpose. Left it alone.
       0d 01:00:08  server  booting the main image
       0d 01:00:08  board   The server restarted instead of switching off. Left it alone unless it stays up.
       0d 01:00:39  server  hung
       0d 02:00:00  board   The server was still on 1h after it was shut down. Cut the power, and left it off.
       0d 02:00:01  server  off
       0d 05:00:00  event   end

      The server is off.
      Shutdown requests: 0. Resets: 0. Power cuts: 1. Power-ons: 0.

      """
  })
}

test "a shutdown that takes its whole hour, or ends in health, isn't cut" with scenarios {
  with_tool(() => {
    lines =
      "1h slow halting 1h; 1h shutdown; 3h tap-button; 4h loop main halting; 4h shutdown; 7h end"
    expect timeline(lines) == """
       0d 00:00:00  board   Started with a blank memory.
       0d 01:00:00  event   slow halting 1h
       0d 01:00:00  event   shutdown
       0d 01:00:00  server  shutting down
       0d 01:00:00  board   Someone shut the server down on purpose. Left it alone.
       0d 02:00:00  server  off
       0d 03:00:00  event   tap-button
       0d 03:00:00  server  booting the main image
       0d 03:00:00  board   The server was on again. Went back to watching it.
       0d 03:01:01  server  running the main image
       0d 03:06:00  board   The server booted and stayed up. The boot took 1m1s.
       0d 04:00:00  event   loop main halting
       0d 04:00:00  event   shutdown
       0d 04:00:00  server  shutting down
       0d 04:00:00  board   Someone shut the server down on purpose. Left it alone.
       0d 04:00:08  server  booting the main image
       0d 04:00:08  board   The server restarted instead of switching off. Left it alone unless it stays up.
       0d 04:01:09  server  running the main image
       0d 04:06:10  board   The server was on again. Went back to watching it.
       0d 04:06:15  board   The server booted and stayed up. The boot took 1m1s.
       0d 07:00:00  event   end

      The server is running the main image.
      Shutdown requests: 0. Resets: 0. Power cuts: 0. Power-ons: 0.

      """
  })
}

test "a board that restarts begins a shutdown's hour again" with scenarios {
  with_tool(() => {
    lines = "1h stall halting; 1h shutdown; 1h40m board-restart; 4h board-restart; 6h end"
    expect timeline(lines) == """
       0d 00:00:00  board   Started with a blank memory.
       0d 01:00:00  event   stall halting
       0d 01:00:00  event   shutdown
       0d 01:00:00  server  shutting down
       0d 01:00:00  board   Someone shut the server down on purpose. Left it alone.
       0d 01:00:08  server  hung
       0d 01:40:00  event   board-restart
       0d 01:40:00  board   The board restarted.
       0d 02:40:01  board   The server was still on 1h after it was shut down. Cut the power, and left it off.
       0d 02:40:02  server  off
       0d 04:00:00  event   board-restart
       0d 04:00:00  board   The board restarted.
       0d 06:00:00  event   end

      The server is off.
      Shutdown requests: 0. Resets: 0. Power cuts: 1. Power-ons: 0.

      """
  })
}

test "an unfinished shutdown in an early version 2 file gets a whole hour" with scenarios {
  with_tool(() => {
    write_file("chip", old_files.early_version_2_came_back())
    earlier = run_command("incidents chip")
    expect earlier.stdout.starts_with("Incidents: 1, lasting 6m in all.")
    expect timeline("0s hang kernel").contains("0d 01:00:01  board   The server was still on 1h")
    expect run_command("incidents chip") == earlier
  })
}

test "a plain shutdown in a version 1 file counts as seen off" with scenarios {
  with_tool(() => {
    write_file("chip", old_files.version_1_shut_down())
    lines = timeline("0s hang kernel")
    expect lines.contains("0d 00:00:01  board   The server was on again.")
    expect lines.contains("The server is running the main image.")
  })
}

test "a brownout as the server comes back doesn't undo the shutdown" with scenarios {
  with_tool(() => {
    lines = "1h loop main halting; 1h break main kernel; 1h shutdown; 1h1s brownout 0; 5h end"
    expect timeline(lines) == """
       0d 00:00:00  board   Started with a blank memory.
       0d 01:00:00  event   loop main halting
       0d 01:00:00  event   break main kernel
       0d 01:00:00  event   shutdown
       0d 01:00:00  server  shutting down
       0d 01:00:00  board   Someone shut the server down on purpose. Left it alone.
       0d 01:00:01  event   brownout 0
       0d 01:00:08  server  booting the main image
       0d 01:00:08  board   Lost power while saving.
       0d 01:00:09  board   The board restarted.
       0d 01:00:10  board   The server restarted instead of switching off. Left it alone unless it stays up.
       0d 01:00:39  server  hung
       0d 02:00:10  board   The server was still on 1h after it was shut down. Cut the power, and left it off.
       0d 02:00:11  server  off
       0d 05:00:00  event   end

      The server is off.
      Shutdown requests: 0. Resets: 0. Power cuts: 1. Power-ons: 0.

      """
  })
}

test "a start is the owner's only if the board has seen the server off" with scenarios {
  with_tool(() => {
    first = "1h shutdown; 1h5s board-off 1h; 1h30m tap-button"
    lines = "{first}; 3h shutdown; 3h1m board-off 1h; 3h30m tap-button; 3h40m hang kernel; 5h end"
    expect timeline(lines) == """
       0d 00:00:00  board   Started with a blank memory.
       0d 01:00:00  event   shutdown
       0d 01:00:00  server  shutting down
       0d 01:00:00  board   Someone shut the server down on purpose. Left it alone.
       0d 01:00:05  event   board-off 1h
       0d 01:00:15  server  off
       0d 01:30:00  event   tap-button
       0d 01:30:00  server  booting the main image
       0d 01:31:01  server  running the main image
       0d 02:00:05  board   The board restarted.
       0d 02:00:06  board   The server restarted instead of switching off. Left it alone unless it stays up.
       0d 02:05:10  board   The server was on again. Went back to watching it.
       0d 03:00:00  event   shutdown
       0d 03:00:00  server  shutting down
       0d 03:00:00  board   Someone shut the server down on purpose. Left it alone.
       0d 03:00:15  server  off
       0d 03:01:00  event   board-off 1h
       0d 03:30:00  event   tap-button
       0d 03:30:00  server  booting the main image
       0d 03:31:01  server  running the main image
       0d 03:40:00  event   hang kernel
       0d 03:40:00  server  hung
       0d 04:01:00  board   The board restarted.
       0d 04:01:01  board   The server was on again. Went back to watching it.
       0d 04:03:01  board   No heartbeat for 2m, and the power draw was flat. Asked the server to shut down.
       0d 04:05:01  board   No heartbeat for 2m, and the power draw was flat. Pressed reset.
       0d 04:05:02  server  booting the main image
       0d 04:06:02  server  running the main image
       0d 04:11:05  board   The server is healthy again. The boot took 1m.
       0d 05:00:00  event   end

      The server is running the main image.
      Shutdown requests: 1. Resets: 1. Power cuts: 0. Power-ons: 0.

      """
  })
}

test "a server that was cut stays off after the memory is lost" with scenarios {
  with_tool(() => {
    back = "1h loop main halting; 1h break main kernel; 1h shutdown"
    lines = "{back}; 3h corrupt 5; 3h corrupt 300; 3h board-restart; 3d end"
    expect timeline(lines) == """
       0d 00:00:00  board   Started with a blank memory.
       0d 01:00:00  event   loop main halting
       0d 01:00:00  event   break main kernel
       0d 01:00:00  event   shutdown
       0d 01:00:00  server  shutting down
       0d 01:00:00  board   Someone shut the server down on purpose. Left it alone.
       0d 01:00:08  server  booting the main image
       0d 01:00:08  board   The server restarted instead of switching off. Left it alone unless it stays up.
       0d 01:00:39  server  hung
       0d 02:00:00  board   The server was still on 1h after it was shut down. Cut the power, and left it off.
       0d 02:00:01  server  off
       0d 03:00:00  event   corrupt 5
       0d 03:00:00  event   corrupt 300
       0d 03:00:00  event   board-restart
       0d 03:00:00  board   The board's memory was damaged. No power cycles for 24 hours, to be safe.
       0d 03:00:01  board   The server was off when the board lost its memory. Left it alone.
       3d 00:00:00  event   end

      The server is off.
      Shutdown requests: 0. Resets: 0. Power cuts: 1. Power-ons: 0.

      """
    expect run_command("incidents chip").stdout == """
      Incidents: 1, lasting 2d20h59m59s in all.

       0d 00:00:01  The server was off when the board lost its memory. Left it alone.
                    Shutdown requests: 0. Resets: 0. Power cuts: 0. Power-ons: 0. Image changes: 0.
                    Still open after 2d20h59m59s.

      """
  })
}

test "an image that hangs soon after each boot gives way to the spare" with scenarios {
  with_tool(() => {
    lines = "1h usual running 12m; 1h break main running; 1h reboot; 14d end"
    expect timeline(lines) == """
       0d 00:00:00  board   Started with a blank memory.
       0d 01:00:00  event   usual running 12m
       0d 01:00:00  event   break main running
       0d 01:00:00  event   reboot
       0d 01:00:00  server  shutting down
       0d 01:00:15  server  booting the main image
       0d 01:01:16  server  running the main image
       0d 01:06:15  board   The server booted and stayed up. The boot took 1m1s.
       0d 01:07:17  server  hung
       0d 01:09:15  board   No heartbeat for 2m, and the power draw was flat. Asked the server to shut down.
       0d 01:11:15  board   No heartbeat for 2m, and the power draw was flat. Pressed reset.
       0d 01:11:16  server  booting the main image
       0d 01:12:16  server  running the main image
       0d 01:17:15  board   The server is healthy again. The boot took 1m.
       0d 01:18:17  server  hung
       0d 01:20:15  board   No heartbeat for 2m, and the power draw was flat. Asked the server to shut down.
       0d 01:22:15  board   No heartbeat for 2m, and the power draw was flat. Pressed reset.
       0d 01:22:16  server  booting the main image
       0d 01:23:16  server  running the main image
       0d 01:28:15  board   The server is healthy again. The boot took 1m.
       0d 01:29:17  server  hung
       0d 01:31:15  board   No heartbeat for 2m, and the power draw was flat. Asked the server to shut down.
       0d 01:33:15  board   No heartbeat for 2m, and the power draw was flat. Selected the spare image and pressed reset.
       0d 01:33:16  server  booting the spare image
       0d 01:34:16  server  running the spare image
       0d 01:39:15  board   The server is healthy again. The boot took 1m.
      14d 00:00:00  event   end

      The server is running the spare image.
      Shutdown requests: 3. Resets: 3. Power cuts: 0. Power-ons: 0.

      """
    expect run_command("incidents chip").stdout == """
      Incidents: 3, lasting 24m in all.

       0d 01:09:15  No heartbeat for 2m, and the power draw was flat. Asked the server to shut down.
                    Shutdown requests: 1. Resets: 1. Power cuts: 0. Power-ons: 0. Image changes: 0.
                    Healthy again after 8m, with the main image selected.

       0d 01:20:15  No heartbeat for 2m, and the power draw was flat. Asked the server to shut down.
                    Shutdown requests: 1. Resets: 1. Power cuts: 0. Power-ons: 0. Image changes: 0.
                    Healthy again after 8m, with the main image selected.

       0d 01:31:15  No heartbeat for 2m, and the power draw was flat. Asked the server to shut down.
                    Shutdown requests: 1. Resets: 1. Power cuts: 0. Power-ons: 0. Image changes: 1.
                    Healthy again after 8m, with the spare image selected.

      """
  })
}

test "a shutdown that waited for a disk check gets to finish by itself" with scenarios {
  with_tool(() => {
    lines = "1h slow disk-check 5h; 1h reboot; 1h10m tap-button; 8h end"
    expect timeline(lines) == """
       0d 00:00:00  board   Started with a blank memory.
       0d 01:00:00  event   slow disk-check 5h
       0d 01:00:00  event   reboot
       0d 01:00:00  server  shutting down
       0d 01:00:15  server  booting the main image
       0d 01:00:51  server  checking its disks
       0d 01:05:51  board   After 5m, the disk check (code 0x61) was still making progress. Waited.
       0d 01:10:00  event   tap-button
       0d 01:10:00  board   Someone shut the server down on purpose. Left it alone.
       0d 06:00:51  server  booting the main image
       0d 06:01:16  server  running the main image
       0d 06:01:17  server  shutting down
       0d 06:01:32  server  off
       0d 08:00:00  event   end

      The server is off.
      Shutdown requests: 0. Resets: 0. Power cuts: 0. Power-ons: 0.

      """
  })
}

test "a server that hangs after that disk check is cut ten minutes from its end" with scenarios {
  with_tool(() => {
    lines = "1h slow disk-check 5h; 1h stall services; 1h reboot; 1h10m tap-button; 8h end"
    expect timeline(lines) == """
       0d 00:00:00  board   Started with a blank memory.
       0d 01:00:00  event   slow disk-check 5h
       0d 01:00:00  event   stall services
       0d 01:00:00  event   reboot
       0d 01:00:00  server  shutting down
       0d 01:00:15  server  booting the main image
       0d 01:00:51  server  checking its disks
       0d 01:05:51  board   After 5m, the disk check (code 0x61) was still making progress. Waited.
       0d 01:10:00  event   tap-button
       0d 01:10:00  board   Someone shut the server down on purpose. Left it alone.
       0d 06:00:51  server  booting the main image
       0d 06:01:04  server  hung
       0d 06:10:51  board   The server was still on 1h after it was shut down. Cut the power, and left it off.
       0d 06:10:52  server  off
       0d 08:00:00  event   end

      The server is off.
      Shutdown requests: 0. Resets: 0. Power cuts: 1. Power-ons: 0.

      """
  })
}

test "each hang gets no rougher a remedy than it needs, and an overload is waited for"
    with scenarios {
  with_tool(() => {
    lines = "1h hang services; 2h hang hardware; 3h overload 33m; 4h end"
    expect timeline(lines) == """
       0d 00:00:00  board   Started with a blank memory.
       0d 01:00:00  event   hang services
       0d 01:00:00  server  hung
       0d 01:01:55  board   No heartbeat for 2m, and the power draw was flat. Asked the server to shut down.
       0d 01:01:56  server  shutting down
       0d 01:02:11  server  off
       0d 01:02:41  board   Switched the server back on.
       0d 01:02:42  server  booting the main image
       0d 01:03:42  server  running the main image
       0d 01:08:45  board   The server is healthy again. The boot took 1m.
       0d 02:00:00  event   hang hardware
       0d 02:00:00  server  hung
       0d 02:01:55  board   No heartbeat for 2m, and the power draw was flat. Asked the server to shut down.
       0d 02:03:55  board   No heartbeat for 2m, and the power draw was flat. Pressed reset.
       0d 02:03:56  server  booting the main image
       0d 02:04:06  server  hung
       0d 02:14:05  board   No progress in the firmware (code 0x10) for 10m, and the power draw was flat. Cut the power.
       0d 02:14:06  server  off
       0d 02:14:36  board   Switched the server back on.
       0d 02:14:37  server  booting the main image
       0d 02:15:37  server  running the main image
       0d 02:20:40  board   The server is healthy again. The boot took 1m.
       0d 03:00:00  event   overload 33m
       0d 03:00:00  server  overloaded
       0d 03:01:55  board   No heartbeat for 2m, but the power draw showed work. Waited.
       0d 03:31:55  board   No heartbeat for 32m, but the power draw showed work. Asked the server to shut down.
       0d 03:31:56  server  shutting down
       0d 03:32:11  server  off
       0d 03:32:41  board   Switched the server back on.
       0d 03:32:42  server  booting the main image
       0d 03:33:42  server  running the main image
       0d 03:38:45  board   The server is healthy again. The boot took 1m.
       0d 04:00:00  event   end

      The server is running the main image.
      Shutdown requests: 3. Resets: 1. Power cuts: 1. Power-ons: 3.

      """
  })
}

test "a fourth trip in a day waits until the first power-on is a day old" with scenarios {
  with_tool(() => {
    lines = "1h trip; 2h trip; 3h trip; 4h trip; 1d2h end"
    expect timeline(lines) == """
       0d 00:00:00  board   Started with a blank memory.
       0d 01:00:00  event   trip
       0d 01:00:00  server  off
       0d 01:00:30  board   The server was off, and nobody had shut it down. Switched it on.
       0d 01:00:31  server  booting the main image
       0d 01:01:31  server  running the main image
       0d 01:06:30  board   The server is healthy again. The boot took 1m.
       0d 02:00:00  event   trip
       0d 02:00:00  server  off
       0d 02:00:30  board   The server was off, and nobody had shut it down. Switched it on.
       0d 02:00:31  server  booting the main image
       0d 02:01:31  server  running the main image
       0d 02:06:30  board   The server is healthy again. The boot took 1m.
       0d 03:00:00  event   trip
       0d 03:00:00  server  off
       0d 03:00:30  board   The server was off, and nobody had shut it down. Switched it on.
       0d 03:00:31  server  booting the main image
       0d 03:01:31  server  running the main image
       0d 03:06:30  board   The server is healthy again. The boot took 1m.
       0d 04:00:00  event   trip
       0d 04:00:00  server  off
       0d 04:00:30  board   The server was off. Waited, since the limit on power cycles was reached.
       1d 01:00:30  board   The server was off, and nobody had shut it down. Switched it on.
       1d 01:00:31  server  booting the main image
       1d 01:01:31  server  running the main image
       1d 01:06:30  board   The server is healthy again. The boot took 1m.
       1d 02:00:00  event   end

      The server is running the main image.
      Shutdown requests: 0. Resets: 0. Power cuts: 0. Power-ons: 4.

      """
  })
}

test "an image that keeps restarting gives way to the spare" with scenarios {
  with_tool(() => {
    lines = "1h loop main kernel; 1h reboot; 2h end"
    expect timeline(lines) == """
       0d 00:00:00  board   Started with a blank memory.
       0d 01:00:00  event   loop main kernel
       0d 01:00:00  event   reboot
       0d 01:00:00  server  shutting down
       0d 01:00:15  server  booting the main image
       0d 01:01:48  board   The server kept restarting before it was healthy. Pressed reset.
       0d 01:03:52  board   The server kept restarting before it was healthy. Cut the power.
       0d 01:03:53  server  off
       0d 01:04:23  board   Switched the server back on.
       0d 01:04:24  server  booting the main image
       0d 01:05:56  board   The server kept restarting before it was healthy. Selected the spare image and pressed reset.
       0d 01:06:57  server  running the spare image
       0d 01:12:00  board   The server is healthy again.
       0d 02:00:00  event   end

      The server is running the spare image.
      Shutdown requests: 0. Resets: 2. Power cuts: 1. Power-ons: 1.

      """
  })
}

test "a board that restarts during a shutdown doesn't begin the hour on a reboot's codes"
    with scenarios {
  with_tool(() => {
    lines = "1h loop main halting; 1h shutdown; 1h1s board-off 10m; 1h5m stall stopping; 1h5m reboot; 3d end"
    expect timeline(lines) == """
       0d 00:00:00  board   Started with a blank memory.
       0d 01:00:00  event   loop main halting
       0d 01:00:00  event   shutdown
       0d 01:00:00  server  shutting down
       0d 01:00:00  board   Someone shut the server down on purpose. Left it alone.
       0d 01:00:01  event   board-off 10m
       0d 01:00:08  server  booting the main image
       0d 01:01:09  server  running the main image
       0d 01:05:00  event   stall stopping
       0d 01:05:00  event   reboot
       0d 01:05:00  server  shutting down
       0d 01:05:08  server  hung
       0d 01:10:01  board   The board restarted.
       3d 00:00:00  event   end

      The server is hung.
      Shutdown requests: 0. Resets: 0. Power cuts: 0. Power-ons: 0.

      """
  })
}

test "an outage makes no entry while the board leaves the server off after a lost memory"
    with scenarios {
  with_tool(() => {
    lines =
      "1h trip; 1h corrupt 5; 1h corrupt 300; 1h board-restart; 2h outage 1m; 3h tap-button; 4h end"
    expect timeline(lines) == """
       0d 00:00:00  board   Started with a blank memory.
       0d 01:00:00  event   trip
       0d 01:00:00  event   corrupt 5
       0d 01:00:00  event   corrupt 300
       0d 01:00:00  event   board-restart
       0d 01:00:00  server  off
       0d 01:00:00  board   The board's memory was damaged. No power cycles for 24 hours, to be safe.
       0d 01:00:01  board   The server was off when the board lost its memory. Left it alone.
       0d 02:00:00  event   outage 1m
       0d 02:01:00  board   The board restarted.
       0d 03:00:00  event   tap-button
       0d 03:00:00  server  booting the main image
       0d 03:00:00  board   The server was on again. Went back to watching it.
       0d 03:01:01  server  running the main image
       0d 03:06:00  board   The server is healthy again. The boot took 1m1s.
       0d 04:00:00  event   end

      The server is running the main image.
      Shutdown requests: 0. Resets: 0. Power cuts: 0. Power-ons: 0.

      """
  })
}

test "a cut is in the timeline, though the board loses power as it saves that it worked"
    with scenarios {
  with_tool(() => {
    lines = "1h loop main halting; 1h break main kernel; 1h shutdown; 1h59m brownout 35; 3h end"
    expect timeline(lines) == """
       0d 00:00:00  board   Started with a blank memory.
       0d 01:00:00  event   loop main halting
       0d 01:00:00  event   break main kernel
       0d 01:00:00  event   shutdown
       0d 01:00:00  server  shutting down
       0d 01:00:00  board   Someone shut the server down on purpose. Left it alone.
       0d 01:00:08  server  booting the main image
       0d 01:00:08  board   The server restarted instead of switching off. Left it alone unless it stays up.
       0d 01:00:39  server  hung
       0d 01:59:00  event   brownout 35
       0d 02:00:00  board   The server was still on 1h after it was shut down. Cut the power, and left it off.
       0d 02:00:00  board   Lost power while saving.
       0d 02:00:01  server  off
       0d 02:00:01  board   The board restarted.
       0d 03:00:00  event   end

      The server is off.
      Shutdown requests: 0. Resets: 0. Power cuts: 1. Power-ons: 0.

      """
  })
}

test "a board whose EEPROM wears out says so, and presses nothing" with scenarios {
  with_tool(() => {
    lines = "1h wear-out; 2h hang kernel; 3h end"
    expect timeline(lines) == """
       0d 00:00:00  board   Started with a blank memory.
       0d 01:00:00  event   wear-out
       0d 01:00:00  board   Couldn't save, so it will press nothing.
       0d 02:00:00  event   hang kernel
       0d 02:00:00  server  hung
       0d 03:00:00  event   end

      The server is hung.
      Shutdown requests: 0. Resets: 0. Power cuts: 0. Power-ons: 0.

      """
  })
}

table Concurrent | arguments: Str {
  freeze         | "run freeze -e chip"
  trip           | "run trip -e chip"
  history        | "history chip"
}

test "two commands at once act as if one ran after the other" (
  first: Concurrent,
  second: Concurrent,
) with scenarios {
  with_tool(() => check_concurrent(first.arguments, second.arguments, busy: ["another run"]))
}

test "a clear loses nothing that a run saves at the same time" with scenarios {
  with_tool(() => {
    clear = "incidents chip --clear"
    other = each("run trip -e chip", clear, "incidents chip")
    expect run_command("run freeze -e chip").exit_code == 0
    (first, second) = each((clear, other), (other, clear))
    check_concurrent(first, second, busy: ["another run"])
  })
}

test "whatever fails, the EEPROM file is the old one or the new one" with scenarios {
  with_tool(() => {
    expect run_command("run freeze -e chip").exit_code == 0
    command = each("run trip -e chip", "incidents chip --clear")
    check_all_or_nothing(command, reads: ["history chip", "incidents chip"])
  })
}

const samples = embed "../scenarios/"

test "the sample scenarios can be read" {
  for (_, text) in samples { expect scenario.parse(text.utf8_lossy()).steps.size > 0 }
}
