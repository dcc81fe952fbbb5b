import /src/history { Event }
import /src/stories/player { events_of, expect_story, memory_of, play, played, timeline }

test "a hang gets no rougher a remedy than it needs" {
  expect_story("1h hang services", [:asked, :powered_on, :recovered])
  expect_story("1h hang kernel", [:asked, :reset, :recovered])
  expect_story("1h hang hardware", [:asked, :reset, :cut, :powered_on, :recovered])
  expect_story("1h trip", [:power_restored, :recovered])
  expect_story("1h stall stopping; 1h reboot", [:reset, :recovered])
}

test "a server that trips again before the board sees it on still rests for 30 seconds" {
  expect played("1m trip; 1m31s trip; 2m end").presses.starts == 1
  expect played("1m trip; 1m31s trip; 2m1s end").presses.starts == 2
}

test "a busy server is waited for, but not forever" {
  expect_story("1h overload 30m", [:waited])
  expect_story("1h overload 5h", [:waited, :asked, :powered_on, :recovered])
}

test "each wait makes its own entry" {
  expect_story("1h overload 10m; 2h overload 10m", [:waited, :waited])
  expect_story("1h overload 10m; 1h5m shutdown; 2h tap-button; 2h2m overload 10m", [
    :waited,
    :shut_down,
    :resumed,
    :waited,
    :booted,
  ])
}

test "a server that its owner revives while the board is at its limit has recovered" {
  expect_story("1h trip; 2h trip; 3h trip; 4h trip; 5h tap-button; 6h end", [
    :power_restored,
    :recovered,
    :power_restored,
    :recovered,
    :power_restored,
    :recovered,
    :at_limit,
    :recovered,
  ])
}

test "five minutes of health ends an incident, even if the board pressed nothing" {
  lines = "1h trip; 1h outage 1m; 2h tap-button"
  outage: List<Event> = [:restarted, :off_after_outage, :resumed]
  expect_story(lines, outage + [Event.recovered])
  expect_story("{lines}; 2h3m board-restart", outage + [Event.restarted, :recovered])
  expect memory_of(played("{lines}; 2h5m end")).incidents.open() is not none
}

test "a wait, a reboot or a shutdown is no incident, but a wait for the limit is" {
  expect memory_of(played("1h overload 10m; 2h reboot; 3h shutdown")).incidents.count == 0
  found = memory_of(played("1h trip; 2h trip; 3h trip; 4h trip; 5h end")).incidents
  expect found.count == 4 and found.open()?.cause.event == :at_limit
}

test "a board that loses its memory forgets its incidents" {
  lines = "1h trip; 2h hang kernel; 2h3m corrupt 9; 2h3m corrupt 265; 2h3m board-restart; 2h4m end"
  expect memory_of(played(lines)).incidents.count == 0
}

const memory_loss = "1h corrupt 9; 1h corrupt 265; 1h board-restart"

test "a board that loses its memory leaves even a tripped server off, until it's started" {
  lines = "1h trip; {memory_loss}; 2d board-restart"
  expect_story(lines, [:off_after_loss, :restarted], :off)
  expect_story("{lines}; 3d tap-button; 4d trip", [
    :off_after_loss,
    :restarted,
    :resumed,
    :recovered,
    :power_restored,
    :recovered,
  ])
}

test "a board that has lost its memory remembers seeing the server on from the same second" {
  expect_story("{memory_loss}; 1h2s trip; 1h2s board-restart; 2d end", [
    :restarted,
    :at_limit,
    :power_restored,
    :recovered,
  ])
}

test "a broken or looping image gives way to the spare, until the owner shuts down" {
  lines = "1h {each("break", "loop")} main {each("loader", "services")}; 1h reboot"
  bench = played(lines)
  expect events_of(bench) == [:reset, :cut, :powered_on, :chose_spare, :recovered]
  expect bench.server.status() == :running and bench.server.image == :spare
  expect memory_of(bench).timings.laps == [0, 0, 0, 0]
  expect played("{lines}; 5h repair main; 6h shutdown; 7h tap-button").server.image == :main
}

const two_resets = "1h hang kernel; 1h20m hang kernel"

// The image after a third hang.
fn image_after(lines: Str) -> Text {
  "{played("{two_resets}; {lines} hang kernel; 4h end").server.image.name}"
}

// The second reset has the server running at 01:24:56.
test image_after {
  "1h54m55s"                                => "spare"
  "1h54m56s"                                => "main"
  "1h40m overload 1m; 2h"                   => "spare"
  "1h40m reboot; 2h"                        => "spare"
  "1h40m trip; 2h"                          => "spare"
  "1h40m stall kernel; 1h40m reboot; 2h"    => "spare"
  "1h40m board-restart; 1h50m"              => "main"
  "1h40m shutdown; 1h41m tap-button; 1h50m" => "main"
}

test "only resets for a lost heartbeat count toward the other image" {
  stalls = ["1h", "1h20m", "1h40m"].map(time => "{time} stall kernel; {time} reboot").join(";")
  bench = played("{stalls}; 2h hang kernel")
  expect bench.presses.resets == 4 and bench.server.image == :main
}

test "after the third reset, the count begins again on the other image" {
  bench = played("1h usual running 12m; 1h break both running; 1h reboot; 2h15m end")
  changes = events_of(bench).filter(event => event is :reset | :chose_spare | :chose_main)
  expect changes.last_items(4) == [:chose_spare, :reset, :reset, :chose_main]
}

test "the remedies after the third reset follow as after a plain one, even at the limit" {
  lines = "1h break spare kernel; {two_resets}; 1h40m hang kernel"
  expect events_of(played(lines)).last_items(5)
    == [:chose_spare, :cut, :powered_on, :chose_main, :recovered]
  expect events_of(played("1m trip; 10m trip; 20m trip; {lines}")).last_items(3)
    == [:chose_spare, :chose_main, :recovered]
}

test "a hang is caught sooner once the usual timings are known" {
  expect played("1h stall kernel; 1h reboot; 1h10m end").presses.resets == 0
  expect played("1m reboot; 1h stall kernel; 1h reboot; 1h2m end").presses.resets == 1
}

test "a slow stage that's moving is left alone, and one that looks stuck gets a longer second try" {
  expect_story("1m reboot; 1h slow firmware 20m; 1h reboot", [:booted, :waited, :booted])
  expect_story("1m reboot; 1h slow firmware 2h; 1h reboot", [:booted, :reset, :waited, :recovered])
}

test "a slow boot after a reset is left alone, even if its firmware was too quick to see" {
  lines = "0s usual firmware 1s; 1h slow kernel 20m"
  expect_story("{lines}; 1h hang kernel", [:asked, :reset, :waited, :recovered])
  expect_story("{lines}; 1h stall loader; 1h slow loader 30m; 1h reboot", [
    :waited,
    :reset,
    :waited,
    :waited,
    :recovered,
  ])
}

test "a disk check may take days, but one that has stopped is reset after an hour" {
  expect_story("1h slow disk-check 6d; 1h reboot; 7d end", [:waited, :booted])
  expect_story("1h stall disk-check; 1h reboot; 2h end", [], :hung)
  expect_story("1h stall disk-check; 1h reboot", [:reset, :recovered])
}

test "the account of a boot's time includes its disk check" {
  expect timeline("1h slow disk-check 5h; 1h reboot").contains("The boot took 5h1m1s.")
  expect timeline("1h slow disk-check 20h; 1h reboot").contains("The boot took at least 18h12m15s.")
}

test "a deliberate shutdown stands, whatever happens to the board" {
  action = each("shutdown", "tap-button", "hold-button")
  for lines in [
    "1h {action}",
    "1h {action}; 2h board-restart; 3h outage 1h",
    "1h {action}; 1h outage 1m",
    "59m board-off 1h; 1h {action}",
    "59m board-off 1h; 1h {action}; 1h30m outage 1h",
  ] {
    bench = played(lines)
    expect bench.server.status() == :off and bench.presses == Presses {}
  }
}

test "a shutdown stands if the server comes back, and that boot goes wrong" {
  trouble = each("1h20s trip", "1h20s hang kernel", "1h2m hang services")
  later = each("3h end", "1h3m board-restart")
  bench = played("1h loop main halting; 1h shutdown; {trouble}; {later}")
  expect bench.presses == Presses { cuts: if trouble == "1h20s trip" { 0 } else { 1 } }
  expect bench.server.status() == :off
}

test "a server that came back is watched again once it's healthy or is started" {
  lines = "1h loop main halting; 1h shutdown"
  rescue: List<Event> = [:asked, :reset, :recovered]
  expect_story("{lines}; 2h hang kernel", [Event.shut_down, :came_back, :resumed, :booted] + rescue)
  expect_story(
    "{lines}; 1h20s trip; 2h tap-button; 2h2m hang kernel",
    [Event.shut_down, :came_back, :shut_down, :resumed] + rescue,
  )
}

// When the board cut the power to finish a shutdown.
fn finish_times(lines: Str) -> List<Text> {
  timeline(lines)
    .lines()
    .filter(line => line.contains("left it off"))
    .map(line => "{line.first_bytes(12).trim()}")
}

test "each shutdown gets a whole hour" {
  first = each("1h slow halting 59m; 1h shutdown", "1h hang kernel; 1h tap-button; 1h59m trip")
  expect finish_times("{first}; 2h tap-button; 2h2m stall halting; 2h2m shutdown")
    == ["0d 03:02:00"]
  expect finish_times("1h slow halting 1h1s; 1h shutdown") == ["0d 02:00:00"]
}

test "finishing a shutdown counts toward the limit, and waits for it with no incident" {
  lines =
    [1, 3, 5, 7].map(h => "{h}h stall halting; {h}h shutdown; {h + 1}h30m tap-button").join(";")
  expect finish_times(lines) == ["0d 02:00:00", "0d 04:00:00", "0d 06:00:00", "1d 02:00:00"]
  expect memory_of(played(lines)).incidents.count == 0
}

test "finishing a shutdown waits until a disk check has ended, or been still for an hour" {
  lines = "1h slow disk-check 2d; 1h reboot; 2h tap-button"
  expect finish_times("{lines}; 2h stall services; 3d end") == ["2d 01:10:51"]
  expect finish_times("{lines}; 5h hang kernel; 5h board-restart") == ["0d 06:00:01"]
}

test "finishing a shutdown needs no power-on" {
  expect finish_times("1h trip; 2h trip; 3h trip; 4h stall halting; 4h shutdown") == ["0d 05:00:00"]
}

test "a hung reboot isn't taken for the shutdown before it, though the board missed the start" {
  lines = "1h shutdown; 2h board-off 2h; 2h10m tap-button; 3h stall stopping; 3h reboot"
  expect_story(lines, [:shut_down, :restarted], :hung)
}

test "a shutdown isn't finished by a board that can't save, nor for a day by one that's damaged" {
  lines = "1h stall halting; 1h shutdown"
  expect played("{lines}; 1h59m wear-out").presses == Presses {}
  expect finish_times("{lines}; 90m corrupt 9; 90m corrupt 265; 90m board-restart")
    == ["1d 01:30:00"]
}

const hangs = "1h stall halting; 1h shutdown"
const comes_back = "1h loop main halting; 1h break main kernel; 1h shutdown"

test "neither a restart nor a tap puts off the cut, even in its last second" {
  for lines in [
    "{comes_back}; 1h30m tap-button",
    "{comes_back}; 2h tap-button",
    "1h slow halting 7198s; {comes_back}",
    "1h loop main stopping; 1h tap-button",
  ] {
    expect finish_times(lines) == ["0d 02:00:00"]
  }
}

test "a board that missed the server coming back cuts an hour after its first reading" {
  expect finish_times("{comes_back}; 1h7s board-restart") == ["0d 02:00:08"]
  expect finish_times("{comes_back}; 1h8s board-restart") == ["0d 02:00:09"]
  expect finish_times("{comes_back}; 1h1s board-off 1h") == ["0d 03:00:02"]
}

test "a board that restarts and finds a reboot's codes still hasn't seen the shutdown end" {
  lines =
    "1h loop main halting; 1h shutdown; 1h1s board-off 2m; 1h2m break main kernel; 1h2m reboot"
  expect_story(lines, [:shut_down, :restarted, :came_back, :finished_shutdown], :off)
}

test "a shutdown that the board joins midway isn't taken for the one that it saw end" {
  lines = "1h shutdown; 2h board-off 1h; 2h tap-button; 3h loop main halting; 3h break main kernel"
  expect finish_times("{lines}; 3h shutdown; 3h8s board-restart") == ["0d 04:00:09"]
}

test "a board that has seen the server off remembers that from the same second" {
  lines = "1h {each("shutdown", "tap-button")}; 1h17s board-off 1m; 1h1m tap-button"
  expect_story(lines, [:shut_down, :restarted, :resumed])
}

test "a server only goes off first if a reading finds it off" {
  expect finish_times("{comes_back}; 90m trip; 90m tap-button") == ["0d 02:00:00"]
  expect finish_times("{comes_back}; 90m trip; 90m1s tap-button") == []
  expect finish_times("{comes_back}; 80m board-off 20m; 90m trip; 95m tap-button")
    == ["0d 02:40:01"]
}

test "a server that came back is cut unless it has had its five minutes of health" {
  lines = "1h loop main halting; 1h shutdown"
  expect finish_times("1h slow kernel 3244s; {lines}") == []
  expect finish_times("1h slow kernel 3245s; {lines}") == ["0d 02:00:00"]
  expect finish_times("1h slow disk-check 5h; 1h slow services 295s; {lines}") == []
  expect finish_times("1h slow disk-check 5h; 1h slow services 305s; {lines}") == ["0d 06:10:44"]
}

test "a second shutdown command isn't cut short by the first one's hour" {
  lines = "1h loop main halting; 1h slow kernel 57m; 1h shutdown; 1h59m repair main"
  expect finish_times("{lines}; 1h59m55s shutdown") == []
  expect finish_times("{lines}; 1h59m stall halting; 1h59m55s shutdown") == ["0d 02:59:55"]
}

test "a second shutdown command's hour can earn its own ten minutes, but a tap earns none" {
  lines = "1h loop main halting; 1h usual disk-check 2h; 1h shutdown"
  expect finish_times("{lines}; 3h2m stall services; 3h2m shutdown") == ["0d 05:12:44"]
  expect finish_times("{lines}; 1h loop main services; 3h1m tap-button") == ["0d 05:01:33"]
}

test "a server that was cut stays off, whatever happens to the board" {
  later = each("board-restart", "board-off 1h", "outage 1m", "corrupt 2; 2h1s board-restart")
  bench = played("{each(hangs, comes_back)}; 2h1s {later}")
  expect bench.server.status() == :off and bench.presses == Presses { cuts: 1 }
  expect events_of(bench).last_items(2) == [:finished_shutdown, :restarted]
}

test "a server that was cut stays off, though one damaged byte and a brownout lose the memory" {
  bench = played("{comes_back}; 3h1m corrupt 300; 3h1m brownout 0; 3d end")
  expect bench.server.status() == :off and bench.presses == Presses { cuts: 1 }
}

test "a server that was cut is watched once it's started, however soon, and even unseen" {
  start = each("2h1s tap-button", "2h1s board-off 10m; 2h5m tap-button")
  bench = played("{each(hangs, comes_back)}; 2h break main kernel; {start}")
  expect bench.server.status() == :running and bench.server.image == :spare
  expect events_of(bench).count(event => event is :finished_shutdown) == 1
}

test "losing power at any write as it finishes a shutdown never has the board revive the server" {
  set_time_limit(120s)
  lines = each(hangs, comes_back)
  var lost_cuts = 0
  for writes in 0..200 {
    bench = played("{lines}; 2h brownout {writes}; 4h end")
    expect bench.server.status() == :off and bench.presses == Presses { cuts: 1 }
    expect events_of(bench).count(event => event is :shut_down) == 1
    if events_of(bench).count(event => event is :finished_shutdown) == 2 { lost_cuts += 1 }
    if writes == 199 { expect bench.chip.brownouts.size == 1 }  // That's past the last write.
  }

  expect lost_cuts > 0
}

test "the timeline has a cut that the board made just before it lost power" {
  expect timeline("{comes_back}; 1h59m brownout 35; 3h end").contains("""
     0d 02:00:00  board   The server was still on 1h after it was shut down. Cut the power, and left it off.
     0d 02:00:00  board   Lost power while saving.
     0d 02:00:01  server  off
    """)
}

// The presses that a reader of the timeline would count.
fn presses_in(text: Str) -> Presses {
  Presses {
    requests: text.count("Asked the server"),
    resets: text.count("ressed reset."),
    cuts: text.count("Cut the power"),
    starts: text.count("Switched "),
  }
}

test "the timeline has just the presses that were made, whichever write the board loses power at" {
  set_time_limit(120s)
  trouble =
    each(hangs, comes_back, "1h trip", "1h hang hardware", "1h break main kernel; 1h reboot")
  for writes in 0..400 {
    (bench, text) = play("{trouble}; 1h brownout {writes}; 3h10m end")
    expect presses_in(text) == bench.presses and bench.presses != Presses {}
    if writes == 399 { expect bench.chip.brownouts.size == 1 }  // That's past the last write.
  }
}

test "the owner's shutdown wins over a power-on that the board still owed" {
  bench = played("1h hang services; 1h2m20s board-off 2h; 1h10m tap-button; 1h20m shutdown")
  expect bench.server.status() == :off and bench.presses == Presses { requests: 1 }
}

test "a hung reboot is reset, though the board last saw the server off after an outage" {
  lines = "1h trip; 1h outage 1m; 2h board-off 2h; 2h10m tap-button; 3h stall stopping; 3h reboot"
  expect_story(lines, [:restarted, :off_after_outage, :restarted, :resumed, :reset, :recovered])
}

test "after the owner's shutdown, the remedies begin again from the gentlest" {
  expect_story("1h hang kernel; 1h7m shutdown; 2h tap-button; 2h2m hang services", [
    :asked,
    :reset,
    :shut_down,
    :resumed,
    :asked,
    :powered_on,
    :recovered,
  ])
}

test "a board that restarts while it has the server off still switches it on" {
  expect_story("1h hang services; 1h2m20s board-off 2h", [
    :asked,
    :restarted,
    :powered_on,
    :recovered,
  ])
}

test "failed boots leave the timings as they were" {
  fault =
    each("break both services", "loop both services", "break both running", "loop both running")
  bench = played("1m reboot; 1h usual kernel 40s; 1h {fault}; 1h reboot")
  expect memory_of(bench).timings.laps == [20, 4, 12, 25] and bench.presses.cuts > 0
}

test "restarting the board, or damaging its memory, buys no more power cycles" {
  trouble = each("board-restart", "outage 1m", "corrupt 9", "corrupt 9; 9h corrupt 265")
  bench = played("0s break both firmware; 0s reboot; 9h {trouble}; 9h board-restart; 1d end")
  expect bench.presses.cuts == 3 and bench.presses.starts == 3
}

test "the board tries again each day, and revives a server that has been mended" {
  bench = played("0s break both firmware; 0s reboot; 2d12h repair both; 4d end")
  expect bench.presses.cuts == 10 and bench.server.status() == :running
}

test "losing power at any write in a rescue doesn't spoil it" {
  for writes in 0..200 {
    bench = played("1m hang hardware; 1m brownout {writes}; 2h end")
    expect bench.server.status() == :running and 1 <= bench.presses.cuts <= 2
  }
}

test "a board whose EEPROM has worn out presses nothing" {
  expect played("1h wear-out; 2h hang kernel; 3h board-restart").presses == Presses {}
}

test "a stall, a defect, an overload or a brownout doesn't cancel an earlier one" {
  expect_story("1h stall loader; 1h stall kernel; 1h reboot", [
    :reset,
    :cut,
    :powered_on,
    :recovered,
  ])
  expect played("1h break main kernel; 1h break main halting; 1h reboot").server.image == :spare
  expect_story("1h overload 20m; 1h1m overload 1s", [:waited])
  expect timeline("1h brownout 3; 1h brownout 8").count("Lost power while saving.") == 2
}

test "a broken stage still hangs if it's made shorter midway" {
  lines = "1h break main kernel; 1h slow kernel 1h; 1h reboot; 1h10m slow kernel 1m; 1h15m end"
  expect played(lines).server.status() == :hung
}

test "every boot checks its disks once the check has a usual time" {
  expect timeline("1h usual disk-check 5h; 1h reboot; 9h reboot").count("checking its disks") == 2
}

test "the images share their firmware, so repairing one repairs it for both" {
  lines = "1h break main kernel; 1h reboot; 3h break both firmware; 3h reboot; 4h repair main"
  expect played("{lines}; 3d end").server.status() == :running
}

test "each brownout strikes, however many are coming" (counts: Set<u8>) {
  lines = counts.map(count => "1h brownout {count};").join("")
  expect timeline("{lines} 8h end").count("Lost power while saving.") == counts.size
}
