// How long each stage of a boot usually takes, and how long to wait for a sign of progress.
must not panic

import ./signals { Stage }

// A disk check isn't timed, since it's judged only by its progress.
pub const timed_stages: [Stage; 4] = [:firmware, :loader, :kernel, :services]

// A boot with a stage longer than this is no guide to normal ones.
const longest_lap = 60 * 60

// Seconds in one stage, or 0 if it hasn't been seen.
pub type Lap = Int where 0 <= it <= longest_lap

// The seconds for each of timed_stages, either in one boot or in a usual one.
pub data Timings { laps: [Lap; 4] = [0; 4] }

const unlearned_patience = 10 * 60
const heartbeat_patience = 2 * 60
const shutdown_patience = 5 * 60
pub const disk_check_patience = 60 * 60

table lap_index(stage: Stage) -> Int? {
  :firmware => 0
  :loader   => 1
  :kernel   => 2
  :services => 3
  else      => none
}

// Returns a boot's timings with one more second in this stage, or none if it's now too long.
pub fn Timings.with_second_in(self, stage: Stage) -> Timings? {
  claim if result is some(timed) {
    every i, each in timed_stages {
      timed.laps[i] == @laps[i] + if each == stage { 1 } else { 0 }
    }
  }

  claim (result is none) == any i, each in timed_stages { each == stage and @laps[i] == 3600 }

  index = lap_index(stage) else return self
  var longer = self
  longer.laps[index] = try Lap.of(@laps[index] + 1)
  longer
}

pub fn Timings.learn(edit self, boot: Timings) {
  claim every i in 0..4 { @laps[i] == blend((old @laps)[i], boot.laps[i]) }

  for i in 0..4 { @laps[i] = blend(@laps[i], boot.laps[i]) }
}

// Moves a quarter of the way to the new time, so that one odd boot doesn't change much.
fn blend(usual: Lap, seen: Lap) -> Lap {
  claim min(usual, seen) <= result <= max(usual, seen)
  claim if seen != 0 and seen != usual { result != usual }
  claim if seen == 0 {
    result == usual
  } else if usual == 0 {
    result == seen
  } else {
    (result - usual).abs() == (seen - usual).abs().ceil_div(4)
  }

  if seen == 0 { return usual }
  if usual == 0 { return seen }
  if seen > usual { usual + (seen - usual + 3) / 4 } else { usual - (usual - seen + 3) / 4 }
}

// Returns the seconds that a stage may go without progress. A boot that's unusual, such as a second
// attempt, gets at least as long as it would from a board that had learned nothing.
pub fn Timings.patience(self, stage: Stage, is_unusual: Bool) -> u16 {
  claim if stage is :disk_check { result == 3600 }
  claim result > 30

  match stage {
    :disk_check => disk_check_patience
    :running => heartbeat_patience
    :stopping | :halting => shutdown_patience
    :firmware => boot_patience(@laps[0], is_unusual)
    :loader => boot_patience(@laps[1], is_unusual)
    :kernel => boot_patience(@laps[2], is_unusual)
    :services => boot_patience(@laps[3], is_unusual)
  }
}

fn boot_patience(usual: Lap, is_unusual: Bool) -> u16 {
  learned = 3 * usual + 30
  u16(if usual == 0 or is_unusual { max(learned, unlearned_patience) } else { learned })
}

test "the first boot sets the timings, and later ones nudge them" {
  var usual = Timings {}
  usual.learn(Timings { laps: [20, 4, 12, 0] })
  expect usual.laps == [20, 4, 12, 0]
  usual.learn(Timings { laps: [60, 3, 0, 30] })
  expect usual.laps == [30, 3, 12, 30]
}

test "patience follows the learned time, unless the boot is unusual" {
  usual = Timings { laps: [20, 0, 12, 400] }
  expect timed_stages.map(stage => usual.patience(stage, false)) == [90, 600, 66, 1230]
  expect timed_stages.map(stage => usual.patience(stage, true)) == [600, 600, 600, 1230]
}

test "a boot is timed stage by stage, without its disk check" {
  boot = Timings { laps: [1, 2, 3, longest_lap] }
  expect boot.with_second_in(:kernel) == Timings { laps: [1, 2, 4, longest_lap] }
  expect boot.with_second_in(:disk_check) == boot
  expect boot.with_second_in(:services) is none
}
