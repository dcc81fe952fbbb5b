// Proves that the limit on power cycles holds by real time, over a run with any number of restarts.
// None of this is built. It's about one allowance, so it serves for both cuts and power-ons.
import ./allowance { Allowance, Time }

// The part of the board's memory that one limit rests on.
pub spec data Meter { clock: Time, uses: Allowance }

// What a board may do in one second. If a save fails, a use is charged and nothing is pressed.
pub spec fn ticks(earlier: Meter, later: Meter, is_pressed: Bool) -> Bool {
  is_charged = earlier.uses.has_room(later.clock) and later.uses == earlier.uses.spent(later.clock)
  earlier.clock <= later.clock <= earlier.clock + 1
    and (is_charged or (not is_pressed and later.uses == earlier.uses))
}

// One real second of a run, and the meter at its end.
pub spec data Second { meter: Meter, is_pressed: Bool }

spec fn has_no_press(run: [Second], from: Int, to: Int) -> Bool {
  every time, second in run {
    if from <= time <= to { not second.is_pressed }
  }
}

// What a restart may find. A press waits for both copies to be saved, so neither is older than the
// latest press. A damaged memory has no uses left, and before the first press anything will do.
spec fn restarts(run: [Second], now: Int) -> Bool {
  require 0 <= now < run.size

  meter = run[now].meter
  has_no_press(run, 0, now)
    or (not run[now].is_pressed and meter.uses == Allowance.exhausted(meter.clock))
    or any then in 0..now {
      run[then].meter == meter and has_no_press(run, then + 1, now)
    }
}

pub spec fn is_possible(run: [Second]) -> Bool {
  every now, second in run {
    (now > 0 and ticks(run[now - 1].meter, second.meter, second.is_pressed)) or restarts(run, now)
  }
}

pub proof fn no_day_has_four_presses(run: [Second], a: Int, b: Int, c: Int, d: Int) {
  require is_possible(run), 0 <= a < b < c < d < run.size
  require run[a].is_pressed, run[b].is_pressed, run[c].is_pressed, run[d].is_pressed

  claim d - a >= 86_400

  presses_hold_uses(run, a, b, c, d - 1)
}

// Each of three presses holds one more use, until the first of them is a day old.
proof fn presses_hold_uses(run: [Second], a: Int, b: Int, c: Int, now: Int) {
  require is_possible(run), 0 <= a < b < c < run.size, a <= now < run.size
  require run[a].is_pressed, run[b].is_pressed, run[c].is_pressed
  decreases now

  claim every then in a..=now {
    holds(run[then].meter, if then < b { 1 } else if then < c { 2 } else { 3 }, a + 86_400 - then)
  }

  if now > a { presses_hold_uses(run, a, b, c, now - 1) }
}

// Whether the newest `count` uses will stay taken for this many more seconds of the board's clock.
spec fn holds(meter: Meter, count: Int, seconds: Int) -> Bool {
  until = meter.clock + seconds
  meter.uses.free_at[2] >= until
    and (count < 2 or meter.uses.free_at[1] >= until)
    and (count < 3 or meter.uses.free_at[0] >= until)
}
