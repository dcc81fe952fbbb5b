// All that the command prints when the board itself loses its power or its memory.
import server/scenarios { run_command }
import /src/tool { timeline, with_tool }

test "a brownout as the server comes back doesn't undo the shutdown" with scenarios {
  with_tool(() => {
    lines = "1h loop main halting; 1h break main kernel; 1h shutdown; 1h1s brownout 0; 5h end"
    expect timeline(lines) == """
       0d 00:00:00  board   Started with a blank memory.
       0d 01:00:00  event   loop main halting
       0d 01:00:00  event   break main kernel
       0d 01:00:00  event   shutdown
       0d 01:00:00  server  shutting down
       0d 01:00:00  board   Someone shut the server down on purpose. Left it alone.
       0d 01:00:01  event   brownout 0
       0d 01:00:08  server  booting the main image
       0d 01:00:08  board   Lost power while saving.
       0d 01:00:09  board   The board restarted.
       0d 01:00:10  board   The server restarted instead of switching off. Left it alone unless it stays up.
       0d 01:00:39  server  hung
       0d 02:00:10  board   The server was still on 1h after it was shut down. Cut the power, and left it off.
       0d 02:00:11  server  off
       0d 05:00:00  event   end

      The server is off.
      Shutdown requests: 0. Resets: 0. Power cuts: 1. Power-ons: 0.

      """
  })
}

test "a cut is in the timeline, though the board loses power as it saves that it worked"
    with scenarios {
  with_tool(() => {
    lines = "1h loop main halting; 1h break main kernel; 1h shutdown; 1h59m brownout 35; 3h end"
    expect timeline(lines) == """
       0d 00:00:00  board   Started with a blank memory.
       0d 01:00:00  event   loop main halting
       0d 01:00:00  event   break main kernel
       0d 01:00:00  event   shutdown
       0d 01:00:00  server  shutting down
       0d 01:00:00  board   Someone shut the server down on purpose. Left it alone.
       0d 01:00:08  server  booting the main image
       0d 01:00:08  board   The server restarted instead of switching off. Left it alone unless it stays up.
       0d 01:00:39  server  hung
       0d 01:59:00  event   brownout 35
       0d 02:00:00  board   The server was still on 1h after it was shut down. Cut the power, and left it off.
       0d 02:00:00  board   Lost power while saving.
       0d 02:00:01  server  off
       0d 02:00:01  board   The board restarted.
       0d 03:00:00  event   end

      The server is off.
      Shutdown requests: 0. Resets: 0. Power cuts: 1. Power-ons: 0.

      """
  })
}

test "a server that was cut stays off after the memory is lost" with scenarios {
  with_tool(() => {
    back = "1h loop main halting; 1h break main kernel; 1h shutdown"
    lines = "{back}; 3h corrupt 5; 3h corrupt 300; 3h board-restart; 3d end"
    expect timeline(lines) == """
       0d 00:00:00  board   Started with a blank memory.
       0d 01:00:00  event   loop main halting
       0d 01:00:00  event   break main kernel
       0d 01:00:00  event   shutdown
       0d 01:00:00  server  shutting down
       0d 01:00:00  board   Someone shut the server down on purpose. Left it alone.
       0d 01:00:08  server  booting the main image
       0d 01:00:08  board   The server restarted instead of switching off. Left it alone unless it stays up.
       0d 01:00:39  server  hung
       0d 02:00:00  board   The server was still on 1h after it was shut down. Cut the power, and left it off.
       0d 02:00:01  server  off
       0d 03:00:00  event   corrupt 5
       0d 03:00:00  event   corrupt 300
       0d 03:00:00  event   board-restart
       0d 03:00:00  board   The board's memory was damaged. No power cycles for 24 hours, to be safe.
       0d 03:00:01  board   The server was off when the board lost its memory. Left it alone.
       3d 00:00:00  event   end

      The server is off.
      Shutdown requests: 0. Resets: 0. Power cuts: 1. Power-ons: 0.

      """
    expect run_command("incidents chip").stdout == """
      Incidents: 1, lasting 2d20h59m59s in all.

       0d 00:00:01  The server was off when the board lost its memory. Left it alone.
                    Shutdown requests: 0. Resets: 0. Power cuts: 0. Power-ons: 0. Image changes: 0.
                    Still open after 2d20h59m59s.

      """
  })
}

test "an outage makes no entry while the board leaves the server off after a lost memory"
    with scenarios {
  with_tool(() => {
    lines =
      "1h trip; 1h corrupt 5; 1h corrupt 300; 1h board-restart; 2h outage 1m; 3h tap-button; 4h end"
    expect timeline(lines) == """
       0d 00:00:00  board   Started with a blank memory.
       0d 01:00:00  event   trip
       0d 01:00:00  event   corrupt 5
       0d 01:00:00  event   corrupt 300
       0d 01:00:00  event   board-restart
       0d 01:00:00  server  off
       0d 01:00:00  board   The board's memory was damaged. No power cycles for 24 hours, to be safe.
       0d 01:00:01  board   The server was off when the board lost its memory. Left it alone.
       0d 02:00:00  event   outage 1m
       0d 02:01:00  board   The board restarted.
       0d 03:00:00  event   tap-button
       0d 03:00:00  server  booting the main image
       0d 03:00:00  board   The server was on again. Went back to watching it.
       0d 03:01:01  server  running the main image
       0d 03:06:00  board   The server is healthy again. The boot took 1m1s.
       0d 04:00:00  event   end

      The server is running the main image.
      Shutdown requests: 0. Resets: 0. Power cuts: 0. Power-ons: 0.

      """
  })
}

test "a board whose EEPROM wears out says so, and presses nothing" with scenarios {
  with_tool(() => {
    lines = "1h wear-out; 2h hang kernel; 3h end"
    expect timeline(lines) == """
       0d 00:00:00  board   Started with a blank memory.
       0d 01:00:00  event   wear-out
       0d 01:00:00  board   Couldn't save, so it will press nothing.
       0d 02:00:00  event   hang kernel
       0d 02:00:00  server  hung
       0d 03:00:00  event   end

      The server is hung.
      Shutdown requests: 0. Resets: 0. Power cuts: 0. Power-ons: 0.

      """
  })
}
