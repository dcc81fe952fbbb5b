// README.md's table of waits, for the claims in board/rules.stet. None of this is built. It has its
// own numbers and calls none of the code that decides, so that a slip there can't change both.
import ./memory { Memory, Tried }
import ./signals { Reading }
import ./watch { Watch }

// Whether a server that's on has had all the time that it's promised. `state` and `earlier` are
// from just before the reading.
pub spec fn is_overdue(state: Memory, earlier: Watch, reading: Reading) -> Bool {
  extra = if earlier.flat_with(reading) < 30 { 30 * 60 } else { 0 }
  is_looping = reading.code < 0x20 and earlier.boots_with(reading) > 3
  is_looping or earlier.quiet_with(reading) >= wait_at(reading.code, state) + extra
}

spec fn wait_at(code: u8, state: Memory) -> Int {
  match code {
    0x00..=0x1F => boot_wait(state.timings.laps[0], state)
    0x20..=0x3F => boot_wait(state.timings.laps[1], state)
    0x40..=0x5F => boot_wait(state.timings.laps[2], state)
    0x60..=0xCF => 60 * 60
    0xD0..=0xDF => boot_wait(state.timings.laps[3], state)
    0xE0..=0xEF => 2 * 60
    0xF0..=0xFF => 5 * 60
  }
}

spec fn boot_wait(usual: Int, state: Memory) -> Int {
  is_familiar = usual > 0 and state.tried == Tried {} and state.image is :main
  max(3 * usual + 30, if is_familiar { 0 } else { 10 * 60 })
}
