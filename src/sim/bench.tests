// The timeline, and the faults that a scenario gives the simulator. The tests of what the board
// does with them are in src/stories/.
import /src/stories/player { comes_back, expect_story, hangs, play, played, timeline }

test "the timeline has a cut that the board made just before it lost power" {
  expect timeline("{comes_back}; 1h59m brownout 35; 3h end").contains("""
     0d 02:00:00  board   The server was still on 1h after it was shut down. Cut the power, and left it off.
     0d 02:00:00  board   Lost power while saving.
     0d 02:00:01  server  off
    """)
}

// The presses that a reader of the timeline would count.
fn presses_in(text: Str) -> Presses {
  Presses {
    requests: text.count("Asked the server"),
    resets: text.count("ressed reset."),
    cuts: text.count("Cut the power"),
    starts: text.count("Switched "),
  }
}

test "the timeline has just the presses that were made, whichever write the board loses power at" {
  set_time_limit(120s)
  trouble =
    each(hangs, comes_back, "1h trip", "1h hang hardware", "1h break main kernel; 1h reboot")
  for writes in 0..400 {
    (bench, text) = play("{trouble}; 1h brownout {writes}; 3h10m end")
    expect presses_in(text) == bench.presses and bench.presses != Presses {}
    if writes == 399 { expect bench.chip.brownouts.size == 1 }  // That's past the last write.
  }
}

test "a stall, a defect, an overload or a brownout doesn't cancel an earlier one" {
  expect_story("1h stall loader; 1h stall kernel; 1h reboot", [
    :reset,
    :cut,
    :powered_on,
    :recovered,
  ])
  expect played("1h break main kernel; 1h break main halting; 1h reboot").server.image == :spare
  expect_story("1h overload 20m; 1h1m overload 1s", [:waited])
  expect timeline("1h brownout 3; 1h brownout 8").count("Lost power while saving.") == 2
}

test "a broken stage still hangs if it's made shorter midway" {
  lines = "1h break main kernel; 1h slow kernel 1h; 1h reboot; 1h10m slow kernel 1m; 1h15m end"
  expect played(lines).server.status() == :hung
}

test "every boot checks its disks once the check has a usual time" {
  expect timeline("1h usual disk-check 5h; 1h reboot; 9h reboot").count("checking its disks") == 2
}

test "the images share their firmware, so repairing one repairs it for both" {
  lines = "1h break main kernel; 1h reboot; 3h break both firmware; 3h reboot; 4h repair main"
  expect played("{lines}; 3d end").server.status() == :running
}

test "each brownout strikes, however many are coming" (counts: Set<u8>) {
  lines = counts.map(count => "1h brownout {count};").join("")
  expect timeline("{lines} 8h end").count("Lost power while saving.") == counts.size
}
