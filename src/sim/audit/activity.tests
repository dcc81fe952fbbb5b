// What the simulated server has really been doing, whether or not the board was there to see it.
import /src/signals { Reading }
import /src/sim/server { Status }

const idle = Reading { code: 0xE0, milliamps: 1800 }

// Each second's status and reading are from before the board's turn.
pub data Activity {
  status: Status = :running,
  reading: Reading = idle,
  previous: Reading = idle,
  running_for: Int = 0,
  overloaded_for: Int = 0,
  up_for: Int = 0,  // running or overloaded
  last_check_progress: Int = -3600,
  last_in_check: Int = -3600,
  // The seconds that the latest boot really spent in each stage.
  boot_seconds: [Int; 8] = [0; 8],
}

pub fn Activity.follow(edit self, now: Int, status: Status, reading: Reading) {
  @status = status
  @previous = replace(edit @reading, reading)
  @running_for = if status is :running { @running_for + 1 } else { 0 }
  @overloaded_for = if status is :overloaded { @overloaded_for + 1 } else { 0 }
  @up_for = if status is :running | :overloaded { @up_for + 1 } else { 0 }
  if status is :checking_disks { @last_check_progress = now }
  if reading.stage() is :disk_check { @last_in_check = now }
  if @begins_boot() { @boot_seconds.fill(0) }
  @boot_seconds[Int(reading.stage())] += 1
}

pub fn Activity.begins_boot(self) -> Bool {
  @reading.is_on() and (not @previous.is_on() or @reading.code < @previous.code)
}

// The simulated server's codes never go round in a circle, so any change is a move forward.
pub fn Activity.moves_on(self) -> Bool {
  @reading.heartbeat or @reading.code != @previous.code or @reading.is_on() != @previous.is_on()
}
