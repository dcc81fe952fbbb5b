// The limit on power cycles: three in any 24 hours.
must not panic

pub const uses_per_day = 3
pub const day = 24 * 60 * 60

// A time on the board's clock, in seconds. The day after it has to fit in 32 bits too.
pub const last_time = 0xFFFF_FFFF - day
pub type Time = Int where 0 <= it <= last_time

// The times at which the last three uses stop counting, oldest first.
pub data Allowance { free_at: [u32; uses_per_day] = [0; uses_per_day] }

// For a board that has lost its records, and may have used everything just now.
pub fn Allowance.exhausted(now: Time) -> Allowance {
  claim every later: Time { result.has_room(later) == (later >= now + day) }

  Allowance { free_at: [u32(now + day); uses_per_day] }
}

pub fn Allowance.has_room(self, now: Time) -> Bool { @free_at[0] <= now }

pub fn Allowance.left(self, now: Time) -> Int { @free_at.count(time => time <= now) }

pub fn Allowance.spent(self, now: Time) -> Allowance {
  Allowance { free_at: [@free_at[1], @free_at[2], u32(now + day)] }
}

// Whatever came before, a fourth use is allowed exactly when the first is 24 hours old.
pub proof fn fourth_use_waits_a_day(start: Allowance, a: Time, b: Time, c: Time, d: Time) {
  claim start.spent(a).spent(b).spent(c).has_room(d) == (d - a >= 86_400)
}

test "uses come back one at a time, a day after each" {
  var allowance = Allowance {}
  for now in [0, 100, 200] {
    expect allowance.has_room(now)
    allowance = allowance.spent(now)
  }

  expect not allowance.has_room(day - 1) and allowance.has_room(day)
  expect [day - 1, day, day + 100, day + 200].map(now => allowance.left(now)) == [0, 1, 2, 3]
  expect not allowance.spent(day).has_room(day + 99)
}
