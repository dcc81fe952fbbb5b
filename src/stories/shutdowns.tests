// The owner's shutdown over whole runs, in the order of src/board/shutdown.stet.
import /src/history { Event }
import /src/sim/bench { Presses }
import ./player { comes_back, events_of, expect_story, hangs, memory_of, played, timeline }

// When the board cut the power to finish a shutdown.
fn finish_times(lines: Str) -> List<Text> {
  timeline(lines)
    .lines()
    .filter(line => line.contains("left it off"))
    .map(line => "{line.first_bytes(12).trim()}")
}

// ---- The board leaves the server alone.

test "a deliberate shutdown stands, whatever happens to the board" {
  action = each("shutdown", "tap-button", "hold-button")
  for lines in [
    "1h {action}",
    "1h {action}; 2h board-restart; 3h outage 1h",
    "1h {action}; 1h outage 1m",
    "59m board-off 1h; 1h {action}",
    "59m board-off 1h; 1h {action}; 1h30m outage 1h",
  ] {
    bench = played(lines)
    expect bench.server.status() == :off and bench.presses == Presses {}
  }
}

test "the owner's shutdown wins over a power-on that the board still owed" {
  bench = played("1h hang services; 1h2m20s board-off 2h; 1h10m tap-button; 1h20m shutdown")
  expect bench.server.status() == :off and bench.presses == Presses { requests: 1 }
}

test "after the owner's shutdown, the remedies begin again from the gentlest" {
  expect_story("1h hang kernel; 1h7m shutdown; 2h tap-button; 2h2m hang services", [
    :asked,
    :reset,
    :shut_down,
    :resumed,
    :asked,
    :powered_on,
    :recovered,
  ])
}

test "a board that has seen the server off remembers that from the same second" {
  lines = "1h {each("shutdown", "tap-button")}; 1h17s board-off 1m; 1h1m tap-button"
  expect_story(lines, [:shut_down, :restarted, :resumed])
}

test "a hung reboot isn't taken for the shutdown before it, though the board missed the start" {
  lines = "1h shutdown; 2h board-off 2h; 2h10m tap-button; 3h stall stopping; 3h reboot"
  expect_story(lines, [:shut_down, :restarted], :hung)
}

// ---- The server comes back.

test "a shutdown stands if the server comes back, and that boot goes wrong" {
  trouble = each("1h20s trip", "1h20s hang kernel", "1h2m hang services")
  later = each("3h end", "1h3m board-restart")
  bench = played("1h loop main halting; 1h shutdown; {trouble}; {later}")
  expect bench.presses == Presses { cuts: if trouble == "1h20s trip" { 0 } else { 1 } }
  expect bench.server.status() == :off
}

test "a server that came back is watched again once it's healthy or is started" {
  lines = "1h loop main halting; 1h shutdown"
  rescue: List<Event> = [:asked, :reset, :recovered]
  expect_story("{lines}; 2h hang kernel", [Event.shut_down, :came_back, :resumed, :booted] + rescue)
  expect_story(
    "{lines}; 1h20s trip; 2h tap-button; 2h2m hang kernel",
    [Event.shut_down, :came_back, :shut_down, :resumed] + rescue,
  )
}

test "a board that missed the server coming back cuts an hour after its first reading" {
  expect finish_times("{comes_back}; 1h7s board-restart") == ["0d 02:00:08"]
  expect finish_times("{comes_back}; 1h8s board-restart") == ["0d 02:00:09"]
  expect finish_times("{comes_back}; 1h1s board-off 1h") == ["0d 03:00:02"]
}

test "a board that restarts and finds a reboot's codes still hasn't seen the shutdown end" {
  lines =
    "1h loop main halting; 1h shutdown; 1h1s board-off 2m; 1h2m break main kernel; 1h2m reboot"
  expect_story(lines, [:shut_down, :restarted, :came_back, :finished_shutdown], :off)
}

test "a shutdown that the board joins midway isn't taken for the one that it saw end" {
  lines = "1h shutdown; 2h board-off 1h; 2h tap-button; 3h loop main halting; 3h break main kernel"
  expect finish_times("{lines}; 3h shutdown; 3h8s board-restart") == ["0d 04:00:09"]
}

test "a server only goes off first if a reading finds it off" {
  expect finish_times("{comes_back}; 90m trip; 90m tap-button") == ["0d 02:00:00"]
  expect finish_times("{comes_back}; 90m trip; 90m1s tap-button") == []
  expect finish_times("{comes_back}; 80m board-off 20m; 90m trip; 95m tap-button")
    == ["0d 02:40:01"]
}

test "a server that came back is cut unless it has had its five minutes of health" {
  lines = "1h loop main halting; 1h shutdown"
  expect finish_times("1h slow kernel 3244s; {lines}") == []
  expect finish_times("1h slow kernel 3245s; {lines}") == ["0d 02:00:00"]
  expect finish_times("1h slow disk-check 5h; 1h slow services 295s; {lines}") == []
  expect finish_times("1h slow disk-check 5h; 1h slow services 305s; {lines}") == ["0d 06:10:44"]
}

// ---- The hour runs out.

test "each shutdown gets a whole hour" {
  first = each("1h slow halting 59m; 1h shutdown", "1h hang kernel; 1h tap-button; 1h59m trip")
  expect finish_times("{first}; 2h tap-button; 2h2m stall halting; 2h2m shutdown")
    == ["0d 03:02:00"]
  expect finish_times("1h slow halting 1h1s; 1h shutdown") == ["0d 02:00:00"]
}

test "neither a restart nor a tap puts off the cut, even in its last second" {
  for lines in [
    "{comes_back}; 1h30m tap-button",
    "{comes_back}; 2h tap-button",
    "1h slow halting 7198s; {comes_back}",
    "1h loop main stopping; 1h tap-button",
  ] {
    expect finish_times(lines) == ["0d 02:00:00"]
  }
}

test "a second shutdown command isn't cut short by the first one's hour" {
  lines = "1h loop main halting; 1h slow kernel 57m; 1h shutdown; 1h59m repair main"
  expect finish_times("{lines}; 1h59m55s shutdown") == []
  expect finish_times("{lines}; 1h59m stall halting; 1h59m55s shutdown") == ["0d 02:59:55"]
}

test "a second shutdown command's hour can earn its own ten minutes, but a tap earns none" {
  lines = "1h loop main halting; 1h usual disk-check 2h; 1h shutdown"
  expect finish_times("{lines}; 3h2m stall services; 3h2m shutdown") == ["0d 05:12:44"]
  expect finish_times("{lines}; 1h loop main services; 3h1m tap-button") == ["0d 05:01:33"]
}

test "finishing a shutdown waits until a disk check has ended, or been still for an hour" {
  lines = "1h slow disk-check 2d; 1h reboot; 2h tap-button"
  expect finish_times("{lines}; 2h stall services; 3d end") == ["2d 01:10:51"]
  expect finish_times("{lines}; 5h hang kernel; 5h board-restart") == ["0d 06:00:01"]
}

test "finishing a shutdown counts toward the limit, and waits for it with no incident" {
  lines =
    [1, 3, 5, 7].map(h => "{h}h stall halting; {h}h shutdown; {h + 1}h30m tap-button").join(";")
  expect finish_times(lines) == ["0d 02:00:00", "0d 04:00:00", "0d 06:00:00", "1d 02:00:00"]
  expect memory_of(played(lines)).incidents.count == 0
}

test "finishing a shutdown needs no power-on" {
  expect finish_times("1h trip; 2h trip; 3h trip; 4h stall halting; 4h shutdown") == ["0d 05:00:00"]
}

test "a shutdown isn't finished by a board that can't save, nor for a day by one that's damaged" {
  lines = "1h stall halting; 1h shutdown"
  expect played("{lines}; 1h59m wear-out").presses == Presses {}
  expect finish_times("{lines}; 90m corrupt 9; 90m corrupt 265; 90m board-restart")
    == ["1d 01:30:00"]
}

// ---- The board has cut the power.

test "a server that was cut stays off, whatever happens to the board" {
  later = each("board-restart", "board-off 1h", "outage 1m", "corrupt 2; 2h1s board-restart")
  bench = played("{each(hangs, comes_back)}; 2h1s {later}")
  expect bench.server.status() == :off and bench.presses == Presses { cuts: 1 }
  expect events_of(bench).last_items(2) == [:finished_shutdown, :restarted]
}

test "a server that was cut stays off, though one damaged byte and a brownout lose the memory" {
  bench = played("{comes_back}; 3h1m corrupt 300; 3h1m brownout 0; 3d end")
  expect bench.server.status() == :off and bench.presses == Presses { cuts: 1 }
}

test "a server that was cut is watched once it's started, however soon, and even unseen" {
  start = each("2h1s tap-button", "2h1s board-off 10m; 2h5m tap-button")
  bench = played("{each(hangs, comes_back)}; 2h break main kernel; {start}")
  expect bench.server.status() == :running and bench.server.image == :spare
  expect events_of(bench).count(event => event is :finished_shutdown) == 1
}

test "losing power at any write as it finishes a shutdown never has the board revive the server" {
  set_time_limit(120s)
  lines = each(hangs, comes_back)
  var lost_cuts = 0
  for writes in 0..200 {
    bench = played("{lines}; 2h brownout {writes}; 4h end")
    expect bench.server.status() == :off and bench.presses == Presses { cuts: 1 }
    expect events_of(bench).count(event => event is :shut_down) == 1
    if events_of(bench).count(event => event is :finished_shutdown) == 2 { lost_cuts += 1 }
    if writes == 199 { expect bench.chip.brownouts.size == 1 }  // That's past the last write.
  }

  expect lost_cuts > 0
}
