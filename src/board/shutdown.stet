// The owner's shutdown, from its first sign until the board watches the server again. All that the
// board presses meanwhile is the cut that finishes a shutdown which has outlasted its hour.
//
//   the stance   what ends it                                   the next stance
//   any          a sign of a shutdown                           going_down, or seen_off if it's off
//   going_down   the server is off                              seen_off
//                it's booting or running                        came_back
//                the same, but the button's latch has cleared   watching
//   came_back    the server is off                              seen_off
//                it has been healthy for five minutes           watching
//                the board saves a cut                          finishing
//   finishing    as for came_back, since the board may lose power before it makes that cut
//   seen_off     the server is booting or running               watching
part of board

// Takes the whole of a second in which the server shows a sign of a shutdown, or is shut down.
fn Board.follow_shutdown(edit self, previous: Reading?, reading: Reading) -> Entry? {
  earlier = @memory.stance
  event = if reading.is_deliberate() {
    @see_sign(reading)
  } else if reading.is_on() {
    @see_on(previous, reading)
  } else {
    @see_off()
  }

  // The new stance comes first, since there's no cut if the board is watching the server again.
  if @memory.stance.is_unfinished() {
    @countdown = @countdown_after(earlier, reading)
    if @is_cut_due(reading) { return @finish_shutdown(reading) }
  } else {
    @countdown = none
  }

  @entry(try event, reading)
}

// The signs last for many seconds, and only the first makes an entry.
fn Board.see_sign(edit self, reading: Reading) -> Event? {
  // The owner may be about to mend things, so the next boot starts afresh.
  @memory.tried = Tried {}
  @memory.image = :main
  @heartbeat_resets = 0
  @excused.fill(false)

  is_new = not @memory.stance.is_shut_down() or @memory.stance.has_come_back()
  @memory.stance = if reading.is_on() { :going_down } else { :seen_off }
  if is_new { :shut_down } else { none }
}

// The history already says that the server is going off, unless it last said that it came back.
fn Board.see_off(edit self) -> Event? {
  earlier = replace(edit @memory.stance, :seen_off)
  if earlier is :came_back { :shut_down } else { none }
}

fn Board.see_on(edit self, previous: Reading?, reading: Reading) -> Event? {
  // A reboot's codes may be part of the same shutdown, and a server that shows them isn't healthy.
  if reading.stage() is :stopping { return none }

  // The button's latch only clears when the server is started, so it has been off since then.
  was_off = @memory.stance is :seen_off or (previous is some(last) and last.pressed_by_hand)
  if @memory.stance.has_come_back() {
    if @watch.is_healthy() { @resume() } else { none }
  } else if was_off {
    @resume()
  } else {
    @memory.stance = :came_back
    :came_back
  }
}

// The owner's shutdown gets this long to finish by itself.
const shutdown_time = 60 * 60

// A disk check that's running when that hour is up earns this long from its end.
const reprieve_time = 10 * 60

// The time that an unfinished shutdown has left.
type Countdown =
  | hour(u16)      // this many seconds of its hour
  | checking       // the rest of the disk check that was running when the hour was up
  | reprieve(u16)  // this many seconds of the time that the check earned
  | over

// `earlier` is the stance from before this reading.
fn Board.countdown_after(self, earlier: Stance, reading: Reading) -> Countdown? {
  // The owner has typed the command again, and that shutdown gets its own hour.
  if earlier.has_come_back() and reading.stage() is :halting { return :hour(shutdown_time) }
  if earlier.is_unfinished() and @countdown is some(running) {
    return running.a_second_later(reading.stage() is :disk_check)
  }

  // A reboot's codes don't begin the hour, since the owner may have started the server unseen.
  if @memory.stance.has_come_back() or reading.is_deliberate() {
    :hour(shutdown_time)
  } else {
    none
  }
}

fn Countdown.a_second_later(self, is_in_check: Bool) -> Countdown {
  match self {
    :hour(left) => if left > 1 { :hour(left - 1) } else if is_in_check { :checking } else { :over }
    :checking => if is_in_check { :checking } else { :reprieve(reprieve_time) }
    :reprieve(left) => if left > 1 { :reprieve(left - 1) } else { :over }
    :over => :over
  }
}

// Any disk check holds off the cut, until it has been still for too long.
fn Board.is_cut_due(self, reading: Reading) -> Bool {
  @countdown is some(:checking | :over)
    and (reading.stage() is not :disk_check or @watch.quiet >= timings.disk_check_patience)
    and @memory.cuts.has_room(@memory.clock)
}

fn Board.finish_shutdown(edit self, reading: Reading) -> Entry {
  @memory.cuts = @memory.cuts.spent(@memory.clock)
  if @memory.stance is :came_back { @memory.stance = :finishing }
  @countdown = none
  @start_over()
  @entry(:finished_shutdown, reading)
}

// `tick` calls this straight after that cut. The owner may start the server before the board's next
// reading, and that mustn't look as if it came back.
fn Board.confirm_finish(edit self, reading: Reading) {
  if reading.is_on() { return }
  @watch.replace_latest(reading)
  @memory.stance = :seen_off
  @has_stood_down = not storage.save(@memory)
}
