// How long the board waits for a server, and what it then tries, over whole runs.
import ./player { events_of, expect_story, memory_of, played, timeline }

// ---- Waits and timings.

test "a busy server is waited for, but not forever" {
  expect_story("1h overload 30m", [:waited])
  expect_story("1h overload 5h", [:waited, :asked, :powered_on, :recovered])
}

test "each wait makes its own entry" {
  expect_story("1h overload 10m; 2h overload 10m", [:waited, :waited])
  expect_story("1h overload 10m; 1h5m shutdown; 2h tap-button; 2h2m overload 10m", [
    :waited,
    :shut_down,
    :resumed,
    :waited,
    :booted,
  ])
}

test "a hang is caught sooner once the usual timings are known" {
  expect played("1h stall kernel; 1h reboot; 1h10m end").presses.resets == 0
  expect played("1m reboot; 1h stall kernel; 1h reboot; 1h2m end").presses.resets == 1
}

test "a slow stage that's moving is left alone, and one that looks stuck gets a longer second try" {
  expect_story("1m reboot; 1h slow firmware 20m; 1h reboot", [:booted, :waited, :booted])
  expect_story("1m reboot; 1h slow firmware 2h; 1h reboot", [:booted, :reset, :waited, :recovered])
}

test "a slow boot after a reset is left alone, even if its firmware was too quick to see" {
  lines = "0s usual firmware 1s; 1h slow kernel 20m"
  expect_story("{lines}; 1h hang kernel", [:asked, :reset, :waited, :recovered])
  expect_story("{lines}; 1h stall loader; 1h slow loader 30m; 1h reboot", [
    :waited,
    :reset,
    :waited,
    :waited,
    :recovered,
  ])
}

test "a disk check may take days, but one that has stopped is reset after an hour" {
  expect_story("1h slow disk-check 6d; 1h reboot; 7d end", [:waited, :booted])
  expect_story("1h stall disk-check; 1h reboot; 2h end", [], :hung)
  expect_story("1h stall disk-check; 1h reboot", [:reset, :recovered])
}

test "the account of a boot's time includes its disk check" {
  expect timeline("1h slow disk-check 5h; 1h reboot").contains("The boot took 5h1m1s.")
  expect timeline("1h slow disk-check 20h; 1h reboot").contains("The boot took at least 18h12m15s.")
}

test "failed boots leave the timings as they were" {
  fault =
    each("break both services", "loop both services", "break both running", "loop both running")
  bench = played("1m reboot; 1h usual kernel 40s; 1h {fault}; 1h reboot")
  expect memory_of(bench).timings.laps == [20, 4, 12, 25] and bench.presses.cuts > 0
}

// ---- Remedies.

test "a hang gets no rougher a remedy than it needs" {
  expect_story("1h hang services", [:asked, :powered_on, :recovered])
  expect_story("1h hang kernel", [:asked, :reset, :recovered])
  expect_story("1h hang hardware", [:asked, :reset, :cut, :powered_on, :recovered])
  expect_story("1h trip", [:power_restored, :recovered])
  expect_story("1h stall stopping; 1h reboot", [:reset, :recovered])
}

test "a server that trips again before the board sees it on still rests for 30 seconds" {
  expect played("1m trip; 1m31s trip; 2m end").presses.starts == 1
  expect played("1m trip; 1m31s trip; 2m1s end").presses.starts == 2
}

test "a broken or looping image gives way to the spare, until the owner shuts down" {
  lines = "1h {each("break", "loop")} main {each("loader", "services")}; 1h reboot"
  bench = played(lines)
  expect events_of(bench) == [:reset, :cut, :powered_on, :chose_spare, :recovered]
  expect bench.server.status() == :running and bench.server.image == :spare
  expect memory_of(bench).timings.laps == [0, 0, 0, 0]
  expect played("{lines}; 5h repair main; 6h shutdown; 7h tap-button").server.image == :main
}

test "the board tries again each day, and revives a server that has been mended" {
  bench = played("0s break both firmware; 0s reboot; 2d12h repair both; 4d end")
  expect bench.presses.cuts == 10 and bench.server.status() == :running
}

// ---- The third reset.

const two_resets = "1h hang kernel; 1h20m hang kernel"

// The image after a third hang.
fn image_after(lines: Str) -> Text {
  "{played("{two_resets}; {lines} hang kernel; 4h end").server.image.name}"
}

// The second reset has the server running at 01:24:56.
test image_after {
  "1h54m55s"                                => "spare"
  "1h54m56s"                                => "main"
  "1h40m overload 1m; 2h"                   => "spare"
  "1h40m reboot; 2h"                        => "spare"
  "1h40m trip; 2h"                          => "spare"
  "1h40m stall kernel; 1h40m reboot; 2h"    => "spare"
  "1h40m board-restart; 1h50m"              => "main"
  "1h40m shutdown; 1h41m tap-button; 1h50m" => "main"
}

test "only resets for a lost heartbeat count toward the other image" {
  stalls = ["1h", "1h20m", "1h40m"].map(time => "{time} stall kernel; {time} reboot").join(";")
  bench = played("{stalls}; 2h hang kernel")
  expect bench.presses.resets == 4 and bench.server.image == :main
}

test "after the third reset, the count begins again on the other image" {
  bench = played("1h usual running 12m; 1h break both running; 1h reboot; 2h15m end")
  changes = events_of(bench).filter(event => event is :reset | :chose_spare | :chose_main)
  expect changes.last_items(4) == [:chose_spare, :reset, :reset, :chose_main]
}

test "the remedies after the third reset follow as after a plain one, even at the limit" {
  lines = "1h break spare kernel; {two_resets}; 1h40m hang kernel"
  expect events_of(played(lines)).last_items(5)
    == [:chose_spare, :cut, :powered_on, :chose_main, :recovered]
  expect events_of(played("1m trip; 10m trip; 20m trip; {lines}")).last_items(3)
    == [:chose_spare, :chose_main, :recovered]
}
