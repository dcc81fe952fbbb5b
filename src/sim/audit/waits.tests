// The audit of the board's patience, and of how long it goes on with one image.
import /src/history { Event }
import /src/sim/bench { Bench }
import /src/timings { Timings }
import ./activity { Activity }

pub type Waits {
  // When the server last moved on, or the board last tried a remedy or started.
  pub readonly began: Int = 0,
  unfinished_boots: Int = 0,
  is_second_attempt: Bool = false,
  // The resets of a running server that have led to neither lasting health nor another image.
  futile_resets: Int = 0,
}

pub fn Waits.new() -> Waits { Waits {} }

pub fn Waits.follow_server(edit self, now: Int, server: Activity) {
  if server.moves_on() { @began = now }
  if server.begins_boot() { @unfinished_boots += 1 }
  if server.status is :off | :shutting_down or server.running_for > 305 { @unfinished_boots = 0 }

  // The board may count a short gap in the heartbeat as health, so this errs toward a first
  // attempt.
  is_deliberate = server.reading.is_deliberate()
  if is_deliberate or server.up_for >= 240 { @is_second_attempt = false }
  if is_deliberate or server.up_for >= 1800 { @futile_resets = 0 }
}

// The board has no power, or has only just started.
pub fn Waits.follow_restart(edit self, now: Int) {
  @began = now
  @futile_resets = 0
}

pub fn Waits.follow_remedy(edit self, now: Int, server: Activity, event: Event) {
  @began = now
  @unfinished_boots = 0
  @is_second_attempt = true
  match event {
    :reset if server.reading.stage() is :running => @futile_resets += 1
    :chose_spare | :chose_main => @futile_resets = 0
    else => {}
  }
}

// A remedy has to come after the whole wait in README.md's table, or at the start of a fourth boot.
pub fn Waits.check_remedy(self, bench: Bench, server: Activity, usual: Timings) {
  expect server.running_for <= 5  // The first heartbeat may take that long.

  stage = server.reading.stage()
  promised = match stage {
    _ if server.status is :off => 30
    :firmware => @boot_wait(bench, usual.laps[0])
    :loader => @boot_wait(bench, usual.laps[1])
    :kernel => @boot_wait(bench, usual.laps[2])
    :services => @boot_wait(bench, usual.laps[3])
    :disk_check => 3600
    :running => if server.overloaded_for > 7 { 120 + 1800 } else { 120 }
    :stopping | :halting => 300
  }

  is_looping = stage is :firmware and @unfinished_boots >= 4
  if not is_looping { expect bench.now - @began >= promised }
}

fn Waits.boot_wait(self, bench: Bench, usual: Int) -> Int {
  is_unusual = usual == 0 or @is_second_attempt or bench.server.image is :spare
  max(3 * usual + 30, if is_unusual { 600 } else { 0 })
}

// The board doesn't go on resetting an image that keeps losing its heartbeat.
pub fn Waits.check_persistence(self) { expect @futile_resets <= 2 }
