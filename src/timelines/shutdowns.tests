// All that the command prints for the owner's shutdown, from a plain one to one that's cut.
import server/scenarios { run_command }
import /src/tool { timeline, with_tool }

test "a shutdown that takes its whole hour, or ends in health, isn't cut" with scenarios {
  with_tool(() => {
    lines =
      "1h slow halting 1h; 1h shutdown; 3h tap-button; 4h loop main halting; 4h shutdown; 7h end"
    expect timeline(lines) == """
       0d 00:00:00  board   Started with a blank memory.
       0d 01:00:00  event   slow halting 1h
       0d 01:00:00  event   shutdown
       0d 01:00:00  server  shutting down
       0d 01:00:00  board   Someone shut the server down on purpose. Left it alone.
       0d 02:00:00  server  off
       0d 03:00:00  event   tap-button
       0d 03:00:00  server  booting the main image
       0d 03:00:00  board   The server was on again. Went back to watching it.
       0d 03:01:01  server  running the main image
       0d 03:06:00  board   The server booted and stayed up. The boot took 1m1s.
       0d 04:00:00  event   loop main halting
       0d 04:00:00  event   shutdown
       0d 04:00:00  server  shutting down
       0d 04:00:00  board   Someone shut the server down on purpose. Left it alone.
       0d 04:00:08  server  booting the main image
       0d 04:00:08  board   The server restarted instead of switching off. Left it alone unless it stays up.
       0d 04:01:09  server  running the main image
       0d 04:06:10  board   The server was on again. Went back to watching it.
       0d 04:06:15  board   The server booted and stayed up. The boot took 1m1s.
       0d 07:00:00  event   end

      The server is running the main image.
      Shutdown requests: 0. Resets: 0. Power cuts: 0. Power-ons: 0.

      """
  })
}

test "a start is the owner's only if the board has seen the server off" with scenarios {
  with_tool(() => {
    first = "1h shutdown; 1h5s board-off 1h; 1h30m tap-button"
    lines = "{first}; 3h shutdown; 3h1m board-off 1h; 3h30m tap-button; 3h40m hang kernel; 5h end"
    expect timeline(lines) == """
       0d 00:00:00  board   Started with a blank memory.
       0d 01:00:00  event   shutdown
       0d 01:00:00  server  shutting down
       0d 01:00:00  board   Someone shut the server down on purpose. Left it alone.
       0d 01:00:05  event   board-off 1h
       0d 01:00:15  server  off
       0d 01:30:00  event   tap-button
       0d 01:30:00  server  booting the main image
       0d 01:31:01  server  running the main image
       0d 02:00:05  board   The board restarted.
       0d 02:00:06  board   The server restarted instead of switching off. Left it alone unless it stays up.
       0d 02:05:10  board   The server was on again. Went back to watching it.
       0d 03:00:00  event   shutdown
       0d 03:00:00  server  shutting down
       0d 03:00:00  board   Someone shut the server down on purpose. Left it alone.
       0d 03:00:15  server  off
       0d 03:01:00  event   board-off 1h
       0d 03:30:00  event   tap-button
       0d 03:30:00  server  booting the main image
       0d 03:31:01  server  running the main image
       0d 03:40:00  event   hang kernel
       0d 03:40:00  server  hung
       0d 04:01:00  board   The board restarted.
       0d 04:01:01  board   The server was on again. Went back to watching it.
       0d 04:03:01  board   No heartbeat for 2m, and the power draw was flat. Asked the server to shut down.
       0d 04:05:01  board   No heartbeat for 2m, and the power draw was flat. Pressed reset.
       0d 04:05:02  server  booting the main image
       0d 04:06:02  server  running the main image
       0d 04:11:05  board   The server is healthy again. The boot took 1m.
       0d 05:00:00  event   end

      The server is running the main image.
      Shutdown requests: 1. Resets: 1. Power cuts: 0. Power-ons: 0.

      """
  })
}

test "a shutdown that hangs is finished after an hour, which is no incident" with scenarios {
  with_tool(() => {
    lines = "1h stall halting; 1h shutdown; 14d end"
    expect timeline(lines) == """
       0d 00:00:00  board   Started with a blank memory.
       0d 01:00:00  event   stall halting
       0d 01:00:00  event   shutdown
       0d 01:00:00  server  shutting down
       0d 01:00:00  board   Someone shut the server down on purpose. Left it alone.
       0d 01:00:08  server  hung
       0d 02:00:00  board   The server was still on 1h after it was shut down. Cut the power, and left it off.
       0d 02:00:01  server  off
      14d 00:00:00  event   end

      The server is off.
      Shutdown requests: 0. Resets: 0. Power cuts: 1. Power-ons: 0.

      """
    expect run_command("history chip").stdout == """
      What the board did, by the time that it had been awake:
       0d 00:00:00  Started with a blank memory.
       0d 01:00:00  Someone shut the server down on purpose. Left it alone.
       0d 02:00:00  The server was still on 1h after it was shut down. Cut the power, and left it off.

      A usual boot:
        firmware  not learned yet
        loader    not learned yet
        kernel    not learned yet
        services  not learned yet

      At 14d 00:00:00, the main image was selected. Of 3 a day, 3 power cuts and 3 power-ons were left.

      """
    expect run_command("incidents chip").stdout == "No incidents.\n"
  })
}

test "a second tap doesn't put off the cut, and the next start is watched" with scenarios {
  with_tool(() => {
    lines = "1h hang kernel; 1h3m tap-button; 1h30m tap-button; 5h tap-button; 6h end"
    expect timeline(lines) == """
       0d 00:00:00  board   Started with a blank memory.
       0d 01:00:00  event   hang kernel
       0d 01:00:00  server  hung
       0d 01:01:55  board   No heartbeat for 2m, and the power draw was flat. Asked the server to shut down.
       0d 01:03:00  event   tap-button
       0d 01:03:00  board   Someone shut the server down on purpose. Left it alone.
       0d 01:30:00  event   tap-button
       0d 02:03:00  board   The server was still on 1h after it was shut down. Cut the power, and left it off.
       0d 02:03:01  server  off
       0d 05:00:00  event   tap-button
       0d 05:00:00  server  booting the main image
       0d 05:00:00  board   The server was on again. Went back to watching it.
       0d 05:01:01  server  running the main image
       0d 05:06:00  board   The server booted and stayed up. The boot took 1m1s.
       0d 06:00:00  event   end

      The server is running the main image.
      Shutdown requests: 1. Resets: 0. Power cuts: 1. Power-ons: 0.

      """
  })
}

test "a server that came back is cut too" with scenarios {
  with_tool(() => {
    lines = "1h loop main halting; 1h break main kernel; 1h shutdown; 5h end"
    expect timeline(lines) == """
       0d 00:00:00  board   Started with a blank memory.
       0d 01:00:00  event   loop main halting
       0d 01:00:00  event   break main kernel
       0d 01:00:00  event   shutdown
       0d 01:00:00  server  shutting down
       0d 01:00:00  board   Someone shut the server down on purpose. Left it alone.
       0d 01:00:08  server  booting the main image
       0d 01:00:08  board   The server restarted instead of switching off. Left it alone unless it stays up.
       0d 01:00:39  server  hung
       0d 02:00:00  board   The server was still on 1h after it was shut down. Cut the power, and left it off.
       0d 02:00:01  server  off
       0d 05:00:00  event   end

      The server is off.
      Shutdown requests: 0. Resets: 0. Power cuts: 1. Power-ons: 0.

      """
  })
}

test "a shutdown that waited for a disk check gets to finish by itself" with scenarios {
  with_tool(() => {
    lines = "1h slow disk-check 5h; 1h reboot; 1h10m tap-button; 8h end"
    expect timeline(lines) == """
       0d 00:00:00  board   Started with a blank memory.
       0d 01:00:00  event   slow disk-check 5h
       0d 01:00:00  event   reboot
       0d 01:00:00  server  shutting down
       0d 01:00:15  server  booting the main image
       0d 01:00:51  server  checking its disks
       0d 01:05:51  board   After 5m, the disk check (code 0x61) was still making progress. Waited.
       0d 01:10:00  event   tap-button
       0d 01:10:00  board   Someone shut the server down on purpose. Left it alone.
       0d 06:00:51  server  booting the main image
       0d 06:01:16  server  running the main image
       0d 06:01:17  server  shutting down
       0d 06:01:32  server  off
       0d 08:00:00  event   end

      The server is off.
      Shutdown requests: 0. Resets: 0. Power cuts: 0. Power-ons: 0.

      """
  })
}

test "a server that hangs after that disk check is cut ten minutes from its end" with scenarios {
  with_tool(() => {
    lines = "1h slow disk-check 5h; 1h stall services; 1h reboot; 1h10m tap-button; 8h end"
    expect timeline(lines) == """
       0d 00:00:00  board   Started with a blank memory.
       0d 01:00:00  event   slow disk-check 5h
       0d 01:00:00  event   stall services
       0d 01:00:00  event   reboot
       0d 01:00:00  server  shutting down
       0d 01:00:15  server  booting the main image
       0d 01:00:51  server  checking its disks
       0d 01:05:51  board   After 5m, the disk check (code 0x61) was still making progress. Waited.
       0d 01:10:00  event   tap-button
       0d 01:10:00  board   Someone shut the server down on purpose. Left it alone.
       0d 06:00:51  server  booting the main image
       0d 06:01:04  server  hung
       0d 06:10:51  board   The server was still on 1h after it was shut down. Cut the power, and left it off.
       0d 06:10:52  server  off
       0d 08:00:00  event   end

      The server is off.
      Shutdown requests: 0. Resets: 0. Power cuts: 1. Power-ons: 0.

      """
  })
}

test "a board that restarts begins a shutdown's hour again" with scenarios {
  with_tool(() => {
    lines = "1h stall halting; 1h shutdown; 1h40m board-restart; 4h board-restart; 6h end"
    expect timeline(lines) == """
       0d 00:00:00  board   Started with a blank memory.
       0d 01:00:00  event   stall halting
       0d 01:00:00  event   shutdown
       0d 01:00:00  server  shutting down
       0d 01:00:00  board   Someone shut the server down on purpose. Left it alone.
       0d 01:00:08  server  hung
       0d 01:40:00  event   board-restart
       0d 01:40:00  board   The board restarted.
       0d 02:40:01  board   The server was still on 1h after it was shut down. Cut the power, and left it off.
       0d 02:40:02  server  off
       0d 04:00:00  event   board-restart
       0d 04:00:00  board   The board restarted.
       0d 06:00:00  event   end

      The server is off.
      Shutdown requests: 0. Resets: 0. Power cuts: 1. Power-ons: 0.

      """
  })
}

test "a board that restarts during a shutdown doesn't begin the hour on a reboot's codes"
    with scenarios {
  with_tool(() => {
    lines = "1h loop main halting; 1h shutdown; 1h1s board-off 10m; 1h5m stall stopping; 1h5m reboot; 3d end"
    expect timeline(lines) == """
       0d 00:00:00  board   Started with a blank memory.
       0d 01:00:00  event   loop main halting
       0d 01:00:00  event   shutdown
       0d 01:00:00  server  shutting down
       0d 01:00:00  board   Someone shut the server down on purpose. Left it alone.
       0d 01:00:01  event   board-off 10m
       0d 01:00:08  server  booting the main image
       0d 01:01:09  server  running the main image
       0d 01:05:00  event   stall stopping
       0d 01:05:00  event   reboot
       0d 01:05:00  server  shutting down
       0d 01:05:08  server  hung
       0d 01:10:01  board   The board restarted.
       3d 00:00:00  event   end

      The server is hung.
      Shutdown requests: 0. Resets: 0. Power cuts: 0. Power-ons: 0.

      """
  })
}
