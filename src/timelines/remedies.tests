// All that the command prints as the board revives a server.
import server/scenarios { run_command }
import /src/tool { timeline, with_tool }

test "each hang gets no rougher a remedy than it needs, and an overload is waited for"
    with scenarios {
  with_tool(() => {
    lines = "1h hang services; 2h hang hardware; 3h overload 33m; 4h end"
    expect timeline(lines) == """
       0d 00:00:00  board   Started with a blank memory.
       0d 01:00:00  event   hang services
       0d 01:00:00  server  hung
       0d 01:01:55  board   No heartbeat for 2m, and the power draw was flat. Asked the server to shut down.
       0d 01:01:56  server  shutting down
       0d 01:02:11  server  off
       0d 01:02:41  board   Switched the server back on.
       0d 01:02:42  server  booting the main image
       0d 01:03:42  server  running the main image
       0d 01:08:45  board   The server is healthy again. The boot took 1m.
       0d 02:00:00  event   hang hardware
       0d 02:00:00  server  hung
       0d 02:01:55  board   No heartbeat for 2m, and the power draw was flat. Asked the server to shut down.
       0d 02:03:55  board   No heartbeat for 2m, and the power draw was flat. Pressed reset.
       0d 02:03:56  server  booting the main image
       0d 02:04:06  server  hung
       0d 02:14:05  board   No progress in the firmware (code 0x10) for 10m, and the power draw was flat. Cut the power.
       0d 02:14:06  server  off
       0d 02:14:36  board   Switched the server back on.
       0d 02:14:37  server  booting the main image
       0d 02:15:37  server  running the main image
       0d 02:20:40  board   The server is healthy again. The boot took 1m.
       0d 03:00:00  event   overload 33m
       0d 03:00:00  server  overloaded
       0d 03:01:55  board   No heartbeat for 2m, but the power draw showed work. Waited.
       0d 03:31:55  board   No heartbeat for 32m, but the power draw showed work. Asked the server to shut down.
       0d 03:31:56  server  shutting down
       0d 03:32:11  server  off
       0d 03:32:41  board   Switched the server back on.
       0d 03:32:42  server  booting the main image
       0d 03:33:42  server  running the main image
       0d 03:38:45  board   The server is healthy again. The boot took 1m.
       0d 04:00:00  event   end

      The server is running the main image.
      Shutdown requests: 3. Resets: 1. Power cuts: 1. Power-ons: 3.

      """
  })
}

test "a fourth trip in a day waits until the first power-on is a day old" with scenarios {
  with_tool(() => {
    lines = "1h trip; 2h trip; 3h trip; 4h trip; 1d2h end"
    expect timeline(lines) == """
       0d 00:00:00  board   Started with a blank memory.
       0d 01:00:00  event   trip
       0d 01:00:00  server  off
       0d 01:00:30  board   The server was off, and nobody had shut it down. Switched it on.
       0d 01:00:31  server  booting the main image
       0d 01:01:31  server  running the main image
       0d 01:06:30  board   The server is healthy again. The boot took 1m.
       0d 02:00:00  event   trip
       0d 02:00:00  server  off
       0d 02:00:30  board   The server was off, and nobody had shut it down. Switched it on.
       0d 02:00:31  server  booting the main image
       0d 02:01:31  server  running the main image
       0d 02:06:30  board   The server is healthy again. The boot took 1m.
       0d 03:00:00  event   trip
       0d 03:00:00  server  off
       0d 03:00:30  board   The server was off, and nobody had shut it down. Switched it on.
       0d 03:00:31  server  booting the main image
       0d 03:01:31  server  running the main image
       0d 03:06:30  board   The server is healthy again. The boot took 1m.
       0d 04:00:00  event   trip
       0d 04:00:00  server  off
       0d 04:00:30  board   The server was off. Waited, since the limit on power cycles was reached.
       1d 01:00:30  board   The server was off, and nobody had shut it down. Switched it on.
       1d 01:00:31  server  booting the main image
       1d 01:01:31  server  running the main image
       1d 01:06:30  board   The server is healthy again. The boot took 1m.
       1d 02:00:00  event   end

      The server is running the main image.
      Shutdown requests: 0. Resets: 0. Power cuts: 0. Power-ons: 4.

      """
  })
}

test "an image that keeps restarting gives way to the spare" with scenarios {
  with_tool(() => {
    lines = "1h loop main kernel; 1h reboot; 2h end"
    expect timeline(lines) == """
       0d 00:00:00  board   Started with a blank memory.
       0d 01:00:00  event   loop main kernel
       0d 01:00:00  event   reboot
       0d 01:00:00  server  shutting down
       0d 01:00:15  server  booting the main image
       0d 01:01:48  board   The server kept restarting before it was healthy. Pressed reset.
       0d 01:03:52  board   The server kept restarting before it was healthy. Cut the power.
       0d 01:03:53  server  off
       0d 01:04:23  board   Switched the server back on.
       0d 01:04:24  server  booting the main image
       0d 01:05:56  board   The server kept restarting before it was healthy. Selected the spare image and pressed reset.
       0d 01:06:57  server  running the spare image
       0d 01:12:00  board   The server is healthy again.
       0d 02:00:00  event   end

      The server is running the spare image.
      Shutdown requests: 0. Resets: 2. Power cuts: 1. Power-ons: 1.

      """
  })
}

test "an image that hangs soon after each boot gives way to the spare" with scenarios {
  with_tool(() => {
    lines = "1h usual running 12m; 1h break main running; 1h reboot; 14d end"
    expect timeline(lines) == """
       0d 00:00:00  board   Started with a blank memory.
       0d 01:00:00  event   usual running 12m
       0d 01:00:00  event   break main running
       0d 01:00:00  event   reboot
       0d 01:00:00  server  shutting down
       0d 01:00:15  server  booting the main image
       0d 01:01:16  server  running the main image
       0d 01:06:15  board   The server booted and stayed up. The boot took 1m1s.
       0d 01:07:17  server  hung
       0d 01:09:15  board   No heartbeat for 2m, and the power draw was flat. Asked the server to shut down.
       0d 01:11:15  board   No heartbeat for 2m, and the power draw was flat. Pressed reset.
       0d 01:11:16  server  booting the main image
       0d 01:12:16  server  running the main image
       0d 01:17:15  board   The server is healthy again. The boot took 1m.
       0d 01:18:17  server  hung
       0d 01:20:15  board   No heartbeat for 2m, and the power draw was flat. Asked the server to shut down.
       0d 01:22:15  board   No heartbeat for 2m, and the power draw was flat. Pressed reset.
       0d 01:22:16  server  booting the main image
       0d 01:23:16  server  running the main image
       0d 01:28:15  board   The server is healthy again. The boot took 1m.
       0d 01:29:17  server  hung
       0d 01:31:15  board   No heartbeat for 2m, and the power draw was flat. Asked the server to shut down.
       0d 01:33:15  board   No heartbeat for 2m, and the power draw was flat. Selected the spare image and pressed reset.
       0d 01:33:16  server  booting the spare image
       0d 01:34:16  server  running the spare image
       0d 01:39:15  board   The server is healthy again. The boot took 1m.
      14d 00:00:00  event   end

      The server is running the spare image.
      Shutdown requests: 3. Resets: 3. Power cuts: 0. Power-ons: 0.

      """
    expect run_command("incidents chip").stdout == """
      Incidents: 3, lasting 24m in all.

       0d 01:09:15  No heartbeat for 2m, and the power draw was flat. Asked the server to shut down.
                    Shutdown requests: 1. Resets: 1. Power cuts: 0. Power-ons: 0. Image changes: 0.
                    Healthy again after 8m, with the main image selected.

       0d 01:20:15  No heartbeat for 2m, and the power draw was flat. Asked the server to shut down.
                    Shutdown requests: 1. Resets: 1. Power cuts: 0. Power-ons: 0. Image changes: 0.
                    Healthy again after 8m, with the main image selected.

       0d 01:31:15  No heartbeat for 2m, and the power draw was flat. Asked the server to shut down.
                    Shutdown requests: 1. Resets: 1. Power cuts: 0. Power-ons: 0. Image changes: 1.
                    Healthy again after 8m, with the spare image selected.

      """
  })
}
