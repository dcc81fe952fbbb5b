// The audit of the owner's shutdown. `watched_for` is the board's readings since it last started.
import /src/sim/bench { Bench, Presses }
import /src/sim/scenario { Happening }
import ./activity { Activity }

pub type Shutdown {
  // A shutdown stands until the owner starts the server, or it has been back up for five minutes.
  was_typed: Bool = false,
  was_pressed: Bool = false,
  began: Int = 0,
  // Whether the board has saved a shutdown, and hasn't seen the server off, booting or running
  // since.
  is_going_down: Bool = false,
  // Whether it then found the server booting or running, and hasn't seen it off or healthy since.
  pub readonly has_come_back: Bool = false,
  // The readings in a row in which the board has seen the server still on since the shutdown.
  pub readonly lingered_for: Int = 0,
  // Whether it was shut down, or off in an outage, and the board hasn't seen it on since.
  pub readonly may_stay_off: Bool = false,
}

pub fn Shutdown.new() -> Shutdown { Shutdown {} }

// Whether the owner has shut the server down, or the board has to take it that way.
pub fn Shutdown.stands(self) -> Bool { @was_typed or @was_pressed or @has_come_back }

pub fn Shutdown.follow_happening(edit self, now: Int, happening: Happening, was_off: Bool) {
  if happening is :owner(:shutdown | :tap_button) and not (was_off or @stands()) { @began = now }
  match happening {
    :owner(:shutdown) => {
      @was_typed = true
      @lingered_for = 0
    }
    :owner(:tap_button | :hold_button) => {
      @was_pressed = not was_off
      if was_off { @was_typed = false }
    }
    :outage(_) => if was_off { @may_stay_off = true }
    else => {}
  }

  if @was_typed or @was_pressed { @may_stay_off = true }
}

pub fn Shutdown.follow_lost_memory(edit self) {
  @is_going_down = false
  @has_come_back = false
}

// Takes in a reading that the board has had, and so mustn't forget when it restarts.
pub fn Shutdown.follow_reading(edit self, server: Activity, watched_for: Int, is_unaware: Bool) {
  reading = server.reading
  if not reading.is_on() {
    @is_going_down = false
    @has_come_back = false
  } else if reading.is_deliberate() {
    @is_going_down = true
  } else if is_unaware {
    // With its memory gone, the board has no sign that the server came back from a shutdown.
    @was_typed = false
  } else if @is_going_down and reading.stage() is not :stopping {
    // A board that sees the button's latch clear knows that the server has been off.
    @is_going_down = false
    @has_come_back = not (server.previous.pressed_by_hand and watched_for > 1)
  }
}

// Takes in any second, once the board has had its turn.
pub fn Shutdown.follow_second(edit self, bench: Bench, server: Activity, watched_for: Int) {
  is_deliberate = server.reading.is_deliberate()
  if watched_for > 0 and server.status is :booting | :running { @may_stay_off = is_deliberate }
  if server.up_for >= 300 { @was_typed = false }
  if min(watched_for, server.running_for) > 305 { @has_come_back = false }

  // A board that missed the whole shutdown can't know of it.
  if server.status is :booting and not (@is_going_down or @has_come_back) { @was_typed = false }

  is_shut_down = is_deliberate or (@was_typed and @has_come_back)
  is_lingering = is_shut_down and watched_for > 0 and bench.server.status() is not :off
  @lingered_for = if is_lingering { @lingered_for + 1 } else { 0 }
}

// It's now as if the shutdown had worked, even if the owner had started the server unseen.
pub fn Shutdown.follow_finish(edit self) { @was_typed = true }

// The board tries no remedy on a server that's been shut down.
pub fn Shutdown.check_remedy(self) { expect not @was_typed and not @was_pressed }

// All that it may do is to cut it, after an hour.
pub fn Shutdown.check_finish(self, bench: Bench, earlier: Presses) {
  expect bench.presses == Presses { ..earlier, cuts: earlier.cuts + 1 }
  expect @stands()
  expect bench.now - @began >= 3600
}

// Only a disk check and the ten minutes after it, the limit or a failed save lets a server outlast
// its shutdown's hour.
pub fn Shutdown.check_lingering(self, bench: Bench, server: Activity, wait_began: Int) {
  if @lingered_for > 3600 and bench.board is some(running) {
    is_in_check = server.reading.stage() is :disk_check
    still_for = bench.now - max(server.last_check_progress, wait_began)
    expect (is_in_check and still_for <= 3600)
      or (not is_in_check and bench.now - server.last_in_check <= 600)
      or not running.memory.cuts.has_room(running.memory.clock)
      or running.has_stood_down
  }
}
