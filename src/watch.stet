// Turns a reading each second into a verdict: is the server healthy, slow, stuck or off?
// None of this is saved, so a board that restarts begins every wait again.
must not panic

import ./signals { Reading, Stage }
import ./timings { Timings }

// A boot has only succeeded after this long with no gap in the heartbeat.
const probation = 5 * 60
const max_heartbeat_gap = 30

// A server is busy if its power draw has swung this recently, and that earns it extra time.
const busy_window = 30
const busy_grace = 30 * 60

// Lets the power supply drain before it's switched on again.
const off_time = 30

const max_unfinished_boots = 3
const long_disk_check = 5 * 60

pub type Symptom =
  | silent   // no progress, and a flat power draw
  | busy     // no progress, but the power draw swings
  | moving   // progress, in a stage that's taking a long time
  | looping  // it keeps restarting

pub type Verdict =
  | undecided
  | healthy
  | slow(Symptom)
  | stuck(Symptom)
  | shut_down         // a person is shutting it down, or has
  | off               // and nobody meant it to stay off
  | off_after_outage  // it's off, and an outage has wiped the signs of why

// The counts of seconds stop at 65,535, which is beyond every wait.
pub type Watch {
  pub readonly latest: Reading? = none,
  pub readonly quiet: u16 = 0,     // since the last sign of progress
  pub readonly in_stage: u16 = 0,  // since this stage began
  pub readonly booting: u16 = 0,   // that the latest boot has taken, with its disk check
  pub readonly steady: u16 = 0,    // of unbroken heartbeat
  flat: u16 = 0,                   // since the power draw last swung
  furthest: u8 = 0,                // the code at the last sign of progress
  unfinished_boots: u8 = 0,
  // Whether the board has pressed something since the last sign of progress.
  expects_restart: Bool = false,
  // This boot's timings so far, if the board saw it begin and nothing has ended it.
  pub readonly boot: Timings? = none,
}

pub fn Watch.new() -> Watch { Watch {} }

// Whether a disk check has shown any sign of life between two readings.
pub spec fn check_shows_progress(previous: Reading?, reading: Reading) -> Bool {
  last = previous else return true
  reading.code != last.code
    or reading.heartbeat
    or not last.is_on()
    or (Int(reading.milliamps) - Int(last.milliamps)).abs() >= 150
}

// Whether the server has come on in its firmware, or gone back to a code from there.
pub spec fn shows_restart(previous: Reading?, reading: Reading) -> Bool {
  last = previous else return false
  reading.is_on() and reading.code < 0x20 and not (last.is_on() and last.code <= reading.code)
}

// Whether this reading starts the wait again.
pub spec fn Watch.sees_progress(self, reading: Reading) -> Bool {
  last = @latest else return true
  if last.is_on() != reading.is_on() { return true }
  if not reading.is_on() { return reading.code != last.code }
  match reading.code {
    0x60..=0xCF => check_shows_progress(last, reading)
    0xE0..=0xEF => reading.heartbeat or @furthest < 0xE0
    else => {
      reading.code > @furthest
        or shows_restart(last, reading)
        or 0x60 <= last.code <= 0xCF
        or (@expects_restart and reading.code < last.code)
    }
  }
}

// The seconds without progress, once this reading is counted.
pub spec fn Watch.quiet_with(self, reading: Reading) -> Int {
  if @sees_progress(reading) { 0 } else { min(@quiet + 1, 65_535) }
}

// The seconds without a swing in the power draw.
pub spec fn Watch.flat_with(self, reading: Reading) -> Int {
  last = @latest else return @flat
  swing = (Int(reading.milliamps) - Int(last.milliamps)).abs()
  if swing >= 150 { 0 } else { min(@flat + 1, 65_535) }
}

// The seconds of normal running with no gap of over 30 seconds in the heartbeat.
pub spec fn Watch.steady_with(self, reading: Reading) -> Int {
  is_up = reading.is_on() and 0xE0 <= reading.code <= 0xEF and @quiet_with(reading) <= 30
  if @latest is not none and is_up { min(@steady + 1, 65_535) } else { 0 }
}

// The boots that have begun since the server was last healthy, off or shutting down.
pub spec fn Watch.boots_with(self, reading: Reading) -> Int {
  if @latest is none { return @unfinished_boots }
  if @steady_with(reading) >= 300 or not reading.is_on() or reading.code >= 0xF0 { return 0 }
  if shows_restart(@latest, reading) { min(@unfinished_boots + 1, 255) } else { @unfinished_boots }
}

// Whether this is `earlier` with the reading counted, and with nothing else done to its counts.
pub spec fn Watch.has_counted(self, earlier: Watch, reading: Reading) -> Bool {
  is_moving = earlier.sees_progress(reading)
  @quiet == earlier.quiet_with(reading)
    and @flat == earlier.flat_with(reading)
    and @steady == earlier.steady_with(reading)
    and @unfinished_boots == earlier.boots_with(reading)
    and @furthest == (if is_moving { reading.code } else { earlier.furthest })
    and (earlier.latest is none or @expects_restart == (earlier.expects_restart and not is_moving))
}

// Whether the timings are of one boot that has only gone forward, with this second added.
pub spec fn Watch.has_timed(self, earlier: Watch, reading: Reading) -> Bool {
  if shows_restart(earlier.latest, reading) { return @boot == Timings { laps: [1, 0, 0, 0] } }
  reading.is_on()
    and reading.code < 0xF0
    and earlier.latest is some(last)
    and last.code <= reading.stage().last_code
    and earlier.boot is some(so_far)
    and @boot == so_far.with_second_in(reading.stage())
}

// Whether every wait, and the count of boots, has begun again.
pub spec fn Watch.has_started_over(self) -> Bool {
  @quiet == 0 and @steady == 0 and @unfinished_boots == 0 and @expects_restart
}

pub fn Watch.observe(edit self, reading: Reading) {
  claim @latest == reading
  claim @has_counted(old self, reading)

  // A disk check that shows progress never counts as still.
  claim if reading.is_on()
      and reading.stage() is :disk_check
      and check_shows_progress(old @latest, reading) {
    @quiet == 0
  }

  // Nor does a server count as steady unless it's running, with a recent heartbeat.
  claim if @steady > 0 {
    reading.is_on() and reading.stage() is :running and @quiet <= 30
  }

  // A boot that ends in a loss of power, a shutdown or a restart takes its timings with it.
  claim if @boot is not none { @has_timed(old self, reading) }
  claim if shows_restart(old @latest, reading) { @boot is not none }

  previous = replace(edit @latest, reading) else {
    @quiet = 0
    @steady = 0
    @furthest = reading.code
    @boot = none
    return
  }

  stage = reading.stage()
  is_new_boot = begins_boot(previous, reading)
  if is_new_boot or @is_progress(previous, reading) {
    @quiet = 0
    @furthest = reading.code
    @expects_restart = false
  } else {
    @quiet = @quiet.saturating_add(1)
  }

  is_up = reading.is_on() and stage is :running and @quiet <= max_heartbeat_gap
  @steady = if is_up { @steady.saturating_add(1) } else { 0 }
  @flat = if reading.swings_from(previous) { 0 } else { @flat.saturating_add(1) }
  @in_stage = if is_new_boot or stage != previous.stage() { 0 } else { @in_stage.saturating_add(1) }

  if is_new_boot {
    @unfinished_boots = @unfinished_boots.saturating_add(1)
    @boot = Timings {}
    @booting = 0
  } else if stage.first_code < previous.stage().first_code {
    // It may have restarted unseen, and the failed attempt mustn't count toward the next.
    @boot = none
  }

  if not reading.is_on() or stage is :stopping | :halting {
    @unfinished_boots = 0
    @boot = none
  }

  if @steady >= probation { @unfinished_boots = 0 }
  if reading.code < Stage.running.first_code { @booting = @booting.saturating_add(1) }
  if @boot is some(so_far) { @boot = so_far.with_second_in(stage) }
}

fn begins_boot(previous: Reading, reading: Reading) -> Bool {
  reading.is_on()
    and reading.stage() is :firmware
    and (not previous.is_on() or reading.code < previous.code)
}

fn Watch.is_progress(self, previous: Reading, reading: Reading) -> Bool {
  if reading.is_on() != previous.is_on() { return true }

  // A new code means that it has been on between the two readings.
  if not reading.is_on() { return reading.code != previous.code }
  match reading.stage() {
    // A check may go back to the start for another pass, or work for a long time on one code.
    :disk_check => {
      reading.code != previous.code or reading.heartbeat or reading.swings_from(previous)
    }
    :running => reading.heartbeat or @furthest < Stage.running.first_code
    // Codes that go round in a circle are a driver retrying, so only a new one counts.
    // After a reset they start again, and the firmware's may come and go between two readings.
    else => {
      reading.code > @furthest
        or previous.stage() is :disk_check
        or (@expects_restart and reading.code < previous.code)
    }
  }
}

pub fn Watch.is_healthy(self) -> Bool {
  @steady >= probation and @latest is some(reading) and reading.heartbeat
}

// `patience` is the seconds that the current stage may go without progress.
pub fn Watch.verdict(self, patience: u16) -> Verdict {
  reading = @latest else return :undecided
  if reading.is_deliberate() { return :shut_down }
  if not reading.is_on() {
    if reading.code == signals.no_code { return :off_after_outage }
    return if @quiet >= off_time { :off } else { :undecided }
  }

  stage = reading.stage()
  if stage is :firmware and @unfinished_boots > max_unfinished_boots { return :stuck(:looping) }
  if @quiet >= patience {
    if @flat >= busy_window { return :stuck(:silent) }
    return if @quiet - patience >= busy_grace { :stuck(:busy) } else { :slow(:busy) }
  }

  if stage is :running {
    return if @is_healthy() { :healthy } else { :undecided }
  }

  long_time = if stage is :disk_check { long_disk_check } else { patience }
  if @quiet == 0 and @in_stage >= long_time { :slow(:moving) } else { :undecided }
}

// Gives up on the current boot, and gives whatever the board has just pressed time to work.
pub fn Watch.start_over(edit self) {
  @quiet = 0
  @in_stage = 0
  @steady = 0
  @unfinished_boots = 0
  @expects_restart = true
  @boot = none
}

// Takes a newer reading from the same second, so no time is counted.
pub fn Watch.replace_latest(edit self, reading: Reading) { @latest = reading }

// Hands over the boot's timings, so that they're only learned once.
pub fn Watch.take_boot(edit self) -> Timings? { @boot.take() }
