const patience: u16 = 100

fn Watch.see(edit self, code: u8, seconds: Int = 1) {
  for _ in 0..seconds { @observe(Reading { code, milliamps: 2000 }) }
}

fn Watch.see_busy(edit self, code: u8, seconds: Int) {
  for i in 0..seconds {
    @observe(Reading { code, milliamps: u16(2400 - i % 2 * 400) })
  }
}

fn Watch.see_heartbeats(edit self, seconds: Int) {
  for _ in 0..seconds {
    @observe(Reading { code: 0xE0, milliamps: 2000, heartbeat: true })
  }
}

fn watching() -> Watch {
  var watch = Watch.new()
  watch.see_heartbeats(1)
  watch
}

test "a server with no heartbeat and a flat draw is stuck when patience runs out" {
  var watch = watching()
  watch.see(0xE0, 99)
  expect watch.verdict(patience) == :undecided
  watch.see(0xE0)
  expect watch.verdict(patience) == :stuck(:silent)
  watch.start_over()
  expect watch.verdict(patience) == :undecided
}

test "a busy server gets half an hour more" {
  var watch = watching()
  watch.see_busy(0xE0, 1899)
  expect watch.verdict(patience) == :slow(:busy)
  watch.see(0xE0)
  expect watch.verdict(patience) == :stuck(:busy)
}

test "rising codes are slow progress, and codes in a circle are none" {
  var watch = watching()
  watch.see(0x01)
  for code in 0x40..0x44 { watch.see(u8(code), 90) }
  watch.see(0x44)
  expect watch.verdict(patience) == :slow(:moving)
  for i in 0..100 { watch.see(u8(0x43 + i % 2)) }
  expect watch.verdict(patience) == :stuck(:silent)
}

test "after a press, the codes may fall back once and rise again" {
  var watch = watching()
  watch.start_over()
  watch.see(0xE0, 2)
  for code in 0x40..0x44 { watch.see(u8(code), 90) }
  expect watch.verdict(patience) == :undecided
  watch.see(0x40, 11)
  expect watch.verdict(patience) == :stuck(:silent)
}

test "a disk check makes progress by its draw alone, or by going back for another pass" {
  var watch = watching()
  watch.see_busy(0x70, 100_000)
  expect watch.verdict(patience) == :slow(:moving)
  watch.see(0x70, 99)
  watch.see(0x60, 100)
  expect watch.verdict(patience) == :undecided
  watch.see(0x60)
  expect watch.verdict(patience) == :stuck(:silent)
}

test "a disk check is called slow after five minutes, counted from the last press" {
  var watch = watching()
  watch.see_busy(0x70, 300)
  expect watch.verdict(patience) == :undecided
  watch.see_busy(0x70, 2)
  expect watch.verdict(patience) == :slow(:moving)
  watch.start_over()
  watch.see_busy(0x70, 2)
  expect watch.verdict(patience) == :undecided
}

test "three boots that end in a restart are a loop, unless each was shut down" {
  is_orderly = each(false, true)
  var watch = watching()
  for _ in 0..3 {
    watch.see(0x01)
    expect watch.verdict(patience) == :undecided
    watch.see(if is_orderly { 0xF0 } else { 0x40 })
  }

  watch.see(0x01)
  expect watch.verdict(patience) == if is_orderly { :undecided } else { :stuck(:looping) }
}

test "five minutes of health clears the count of boots, and less doesn't" {
  seconds = each(299, 300)
  var watch = watching()
  for _ in 0..3 {
    watch.see(0x01)
    watch.see_heartbeats(seconds)
  }

  watch.see(0x01)
  expect watch.verdict(patience) == if seconds == 300 { :undecided } else { :stuck(:looping) }
}

test "the stage after a disk check gets its whole wait, even if its codes are lower" {
  var watch = watching()
  watch.see(0x70, 99)
  watch.see(0x40, 100)
  watch.see(0x41, 100)
  expect watch.verdict(patience) == :undecided
}

test "only the latest boot is timed, and it's healthy after five minutes of heartbeat" {
  var watch = watching()
  watch.see(0x01, 70)
  watch.see(0x40, 70)
  for (code, seconds) in [(0x01, 20), (0x20, 4), (0x40, 12), (0x60, 50), (0xD0, 30)] {
    watch.see(u8(code), seconds)
  }

  watch.see_heartbeats(200)
  watch.see(0xE0, 31)
  watch.see_heartbeats(299)
  expect watch.verdict(patience) == :undecided
  watch.see_heartbeats(1)
  expect watch.verdict(patience) == :healthy
  expect watch.take_boot() == Timings { laps: [20, 4, 12, 30] }
  expect watch.take_boot() is none
}

test "a boot that began before the board did isn't timed" {
  var watch = Watch.new()
  watch.see(0x01, 5)
  watch.see_heartbeats(300)
  expect watch.verdict(patience) == :healthy and watch.boot is none
}

test "a boot that falls back to an earlier stage isn't timed" {
  var watch = watching()
  watch.see(0x01, 20)
  watch.see(each(0x40, 0x60, 0xD0, 0xE0), 70)
  watch.see(0x20, 4)
  watch.see_heartbeats(300)
  expect watch.verdict(patience) == :healthy and watch.boot is none
}

fn verdict_when_off(code: u8, seconds: Int, pressed_by_hand: Bool = false) -> Verdict {
  var watch = watching()
  for _ in 0..seconds {
    watch.observe(Reading { code, milliamps: 40, pressed_by_hand })
  }

  watch.verdict(patience)
}

expect verdict_when_off(0xE0, 30) == :undecided
expect verdict_when_off(0xE0, 31) == :off
expect verdict_when_off(0xF8, 31) == :shut_down
expect verdict_when_off(0xE0, 31, pressed_by_hand: true) == :shut_down
expect verdict_when_off(signals.no_code, 31) == :off_after_outage
