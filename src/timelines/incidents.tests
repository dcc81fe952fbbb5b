// All that the command prints of incidents, before and after they're cleared.
import server/scenarios { CommandResult, read_file_bytes, run_command }
import /src/tool { run_on_chip, with_tool }

fn play_three_incidents() {
  lines = "1m reboot; 1h overload 10m; 2h hang kernel; 3h break main kernel; 3h reboot"
  expect run_on_chip("{lines}; 5h break spare services; 5h reboot; 1d12h end").stdout
    .ends_with("hung.\nShutdown requests: 1. Resets: 9. Power cuts: 6. Power-ons: 6.\n")
}

const three_incidents = """
  Incidents: 3, lasting 1d7h24m32s in all.

   0d 02:01:55  No heartbeat for 2m, and the power draw was flat. Asked the server to shut down.
                Shutdown requests: 1. Resets: 1. Power cuts: 0. Power-ons: 0. Image changes: 0.
                Healthy again after 8m, with the main image selected.

   0d 03:01:51  No progress in the kernel (code 0x50) for 1m6s, and the power draw was flat. Pressed reset.
                Shutdown requests: 0. Resets: 2. Power cuts: 1. Power-ons: 1. Image changes: 1.
                Healthy again after 27m34s, with the spare image selected.

   0d 05:11:02  No progress in the start of services (code 0xd7) for 10m, and the power draw was flat. Pressed reset.
                Shutdown requests: 0. Resets: 6. Power cuts: 5. Power-ons: 5. Image changes: 5.
                Still open after 1d6h48m58s.

  """

test "incidents are told in full after they've left the history, and the last runs on"
    with scenarios {
  with_tool(() => {
    play_three_incidents()
    saved = read_file_bytes("chip")
    expect run_command("incidents chip") == CommandResult { stdout: three_incidents }
    expect read_file_bytes("chip") == saved

    expect run_on_chip("10m end").exit_code == 0
    expect run_command("incidents chip").stdout
      .ends_with("Healthy again after 1d6h54m3s, with the main image selected.\n")
  })
}

test "clearing prints the report, and leaves only the open incident" with scenarios {
  with_tool(() => {
    play_three_incidents()
    expect run_command("incidents chip --clear") == CommandResult { stdout: three_incidents }
    expect run_command("incidents chip").stdout == """
      Incidents: 1, lasting 1d6h48m58s in all.

       0d 05:11:02  No progress in the start of services (code 0xd7) for 10m, and the power draw was flat. Pressed reset.
                    Shutdown requests: 0. Resets: 6. Power cuts: 5. Power-ons: 5. Image changes: 5.
                    Still open after 1d6h48m58s.

      """
    expect run_command("history chip").stdout == """
      What the board did, by the time that it had been awake:
        (Only the latest 16 entries are kept.)
       0d 05:33:07  No progress in the start of services (code 0xd7) for 10m, and the power draw was flat. Went back to the main image and pressed reset.
       0d 05:43:37  No progress in the kernel (code 0x50) for 10m, and the power draw was flat. Cut the power.
       0d 05:44:08  Switched the server back on.
       0d 05:54:38  No progress in the kernel (code 0x50) for 10m, and the power draw was flat. Selected the spare image and pressed reset.
       0d 06:05:25  No progress in the start of services (code 0xd7) for 10m, and the power draw was flat. Waited, since the limit on power cycles was reached.
       1d 03:12:52  No progress in the start of services (code 0xd7) for at least 18h12m15s, and the power draw was flat. Cut the power.
       1d 03:13:23  Switched the server back on.
       1d 03:24:10  No progress in the start of services (code 0xd7) for 10m, and the power draw was flat. Went back to the main image and pressed reset.
       1d 03:34:40  No progress in the kernel (code 0x50) for 10m, and the power draw was flat. Waited, since the limit on power cycles was reached.
       1d 05:22:20  No progress in the kernel (code 0x50) for 1h57m40s, and the power draw was flat. Cut the power.
       1d 05:22:51  Switched the server back on.
       1d 05:33:21  No progress in the kernel (code 0x50) for 10m, and the power draw was flat. Selected the spare image and pressed reset.
       1d 05:44:08  No progress in the start of services (code 0xd7) for 10m, and the power draw was flat. Cut the power.
       1d 05:44:39  Switched the server back on.
       1d 05:55:26  No progress in the start of services (code 0xd7) for 10m, and the power draw was flat. Went back to the main image and pressed reset.
       1d 06:05:56  No progress in the kernel (code 0x50) for 10m, and the power draw was flat. Waited, since the limit on power cycles was reached.

      A usual boot:
        firmware  19s
        loader    4s
        kernel    12s
        services  25s

      At 1d 12:00:00, the main image was selected. Of 3 a day, 0 power cuts and 0 power-ons were left.

      """

    expect run_on_chip("10m end").exit_code == 0
    expect run_command("incidents chip --clear").stdout
      .starts_with("Incidents: 1, lasting 1d6h54m3s")
    expect run_command("incidents chip").stdout == "No incidents.\n"
  })
}

test "four incidents are kept, and all are counted" with scenarios {
  with_tool(() => {
    lines = "1h trip; 2h hang kernel; 3h hang kernel; 4h trip; 4h10s outage 1m; 7h tap-button"
    expect run_on_chip("{lines}; 8h hang hardware; 8h5m hold-button; 9h end").stdout == """
       0d 00:00:00  board   Started with a blank memory.
       0d 01:00:00  event   trip
       0d 01:00:00  server  off
       0d 01:00:30  board   The server was off, and nobody had shut it down. Switched it on.
       0d 01:00:31  server  booting the main image
       0d 01:01:31  server  running the main image
       0d 01:06:30  board   The server is healthy again. The boot took 1m.
       0d 02:00:00  event   hang kernel
       0d 02:00:00  server  hung
       0d 02:01:55  board   No heartbeat for 2m, and the power draw was flat. Asked the server to shut down.
       0d 02:03:55  board   No heartbeat for 2m, and the power draw was flat. Pressed reset.
       0d 02:03:56  server  booting the main image
       0d 02:04:56  server  running the main image
       0d 02:09:55  board   The server is healthy again. The boot took 1m.
       0d 03:00:00  event   hang kernel
       0d 03:00:00  server  hung
       0d 03:01:55  board   No heartbeat for 2m, and the power draw was flat. Asked the server to shut down.
       0d 03:03:55  board   No heartbeat for 2m, and the power draw was flat. Pressed reset.
       0d 03:03:56  server  booting the main image
       0d 03:04:56  server  running the main image
       0d 03:09:55  board   The server is healthy again. The boot took 1m.
       0d 04:00:00  event   trip
       0d 04:00:00  server  off
       0d 04:00:10  event   outage 1m
       0d 04:01:10  board   The board restarted.
       0d 04:01:11  board   The server was off after an outage, perhaps on purpose. Left it alone.
       0d 07:00:00  event   tap-button
       0d 07:00:00  server  booting the main image
       0d 07:00:00  board   The server was on again. Went back to watching it.
       0d 07:01:01  server  running the main image
       0d 07:06:00  board   The server is healthy again. The boot took 1m1s.
       0d 08:00:00  event   hang hardware
       0d 08:00:00  server  hung
       0d 08:01:55  board   No heartbeat for 2m, and the power draw was flat. Asked the server to shut down.
       0d 08:03:55  board   No heartbeat for 2m, and the power draw was flat. Pressed reset.
       0d 08:03:56  server  booting the main image
       0d 08:04:06  server  hung
       0d 08:05:00  event   hold-button
       0d 08:05:00  server  off
       0d 08:05:00  board   Someone shut the server down on purpose. Left it alone.
       0d 09:00:00  event   end

      The server is off.
      Shutdown requests: 3. Resets: 3. Power cuts: 0. Power-ons: 1.

      """
    expect run_command("incidents chip").stdout == """
      Incidents: 5, lasting 3h29m54s in all. Only 4 are kept.

       0d 01:00:30  The server was off, and nobody had shut it down. Switched it on.
                    Shutdown requests: 0. Resets: 0. Power cuts: 0. Power-ons: 1. Image changes: 0.
                    Healthy again after 6m, with the main image selected.

       0d 03:01:55  No heartbeat for 2m, and the power draw was flat. Asked the server to shut down.
                    Shutdown requests: 1. Resets: 1. Power cuts: 0. Power-ons: 0. Image changes: 0.
                    Healthy again after 8m, with the main image selected.

       0d 04:00:01  The server was off after an outage, perhaps on purpose. Left it alone.
                    Shutdown requests: 0. Resets: 0. Power cuts: 0. Power-ons: 0. Image changes: 0.
                    Healthy again after 3h4m49s, with the main image selected.

       0d 08:00:45  No heartbeat for 2m, and the power draw was flat. Asked the server to shut down.
                    Shutdown requests: 1. Resets: 1. Power cuts: 0. Power-ons: 0. Image changes: 0.
                    Shut down on purpose after 3m5s.

      """
  })
}
