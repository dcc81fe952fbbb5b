// What `Board.decide` does in one second, for any board and any reading. None of this is built.
//
// The headings follow the rules that must always hold, by their numbers in NOTES.md. Rule 4, the
// limit, is claimed on `decide` itself, since `tick` and limit.stet carry it on to a whole run.
// Rule 8 is claimed on `clear_incidents` and `start`.
part of board

// ---- Rule 1: a disk check that is still showing progress is never interrupted.

pub proof fn spares_a_disk_check(board: Board, reading: Reading) {
  spec step = step_from(board, reading)
  spec is_in_check = reading.is_on() and reading.stage() is :disk_check

  claim if is_in_check and watch.check_shows_progress(board.watch.latest, reading) {
    step.later.watch.quiet == 0 and not step.presses()
  }

  claim if is_in_check and step.presses() { board.watch.quiet + 1 >= 3600 }
}

// ---- Rule 2: a server that its owner shut down stays down until the owner starts it.

pub proof fn never_undoes_a_shutdown(board: Board, reading: Reading) {
  spec step = step_from(board, reading)
  spec was = board.memory.stance
  spec now = step.later.memory.stance

  // That holds even once the signs of the shutdown have gone.
  claim if reading.is_deliberate() or (is_shut_down(was) and not reading.is_on()) {
    not step.revives() and now == if reading.is_on() { :going_down } else { :seen_off }
  }

  // It holds while the server stays on, unless that ends in health, or the button's latch shows
  // that it was off between two readings. A board that has just restarted has seen neither.
  claim if is_unfinished(was) and reading.is_on() {
    not step.revives()
      and (is_unfinished(now)
        or (now is :watching and (step.is_steady_for(300) or step.was_latched())))
  }

  // An outage wipes the signs, so it may have hidden a shutdown.
  claim if reading.code == 0 and not reading.is_on() { not step.presses() }

  // A server that the board is leaving alone is left for as long as it's off.
  claim if is_left_alone(was) and not reading.is_on() { not step.presses() and is_left_alone(now) }
}

pub proof fn records_a_shutdown(board: Board, reading: Reading) {
  spec step = step_from(board, reading)
  spec was = board.memory.stance
  spec now = step.later.memory.stance

  // A shutdown makes an entry, and so does a server that comes back.
  claim if step.decision is none and now != was and is_shut_down(now) {
    (is_plain_shutdown(was) and is_plain_shutdown(now)) or step.finds_finished()
  }

  claim (step.event() is some(:came_back)) == (step.comes_back() and not step.finishes())

  // One that goes off as it was meant to, or because its shutdown was finished, makes none.
  claim if step.finds_finished() or (is_plain_shutdown(was) and not reading.is_on()) {
    step.decision is none
  }
}

// ---- Rule 3: failed boots don't change the learned timings.

pub proof fn learns_only_from_a_good_boot(board: Board, reading: Reading) {
  spec step = step_from(board, reading)
  spec learned = step.later.memory.timings
  spec timed = step.later.watch.boot

  // The timings only change after five minutes of health, on the main image, and once for each
  // boot. That makes an entry, so they're saved.
  claim if learned != board.memory.timings {
    step.is_healthy()
      and board.memory.image is :main
      and board.watch.boot is not none
      and timed is none
      and step.decision is not none
  }

  // They only move toward those of that boot.
  claim if board.watch.boot is some(boot) {
    every i in 0..4 {
      is_between(learned.laps[i], board.memory.timings.laps[i], boot.laps[i])
    }
  }

  // A boot is only timed while it goes forward. `decide` claims that any press ends it.
  claim if timed is not none { step.later.watch.has_timed(board.watch, reading) }
}

spec fn is_between(x: Int, a: Int, b: Int) -> Bool { min(a, b) <= x <= max(a, b) }

// ---- Rule 5: each decision is in the history. `tick` claims that it's saved before any press.

pub proof fn records_each_decision(board: Board, reading: Reading) {
  spec step = step_from(board, reading)
  spec state = step.later.memory

  // It's the newest entry, and nothing else changes the history.
  claim if step.decision is some(entry) {
    entry.at == state.clock
      and entry.code == reading.code
      and state.history.follows(board.memory.history, entry)
  } else {
    state.history == board.memory.history
  }
}

// ---- Rule 6: a healthy server is left alone, and a hung one is revived.

pub proof fn waits_and_then_acts(board: Board, reading: Reading) {
  spec step = step_from(board, reading)
  spec state = step.later.memory
  spec is_overdue = step.is_watching() and waits.is_overdue(board.memory, board.watch, reading)

  // No remedy comes while a server's heart beats, or takes it down unless it can be started.
  claim if reading.is_on() and reading.stage() is :running and reading.heartbeat {
    not step.revives()
  }

  claim if step.event() is some(:asked | :cut) { state.starts.has_room(state.clock) }

  // A server that's on gets its whole wait. Then the board acts, unless the limit forbids all
  // that's left to try.
  claim if reading.is_on() and step.revives() { is_overdue }
  claim if reading.is_on() and is_overdue and not step.revives() {
    state.stance is :at_limit
      and state.tried.reset
      and not (state.cuts.has_room(state.clock) and state.starts.has_room(state.clock))
  }

  // One that has lost power is switched on after 30 seconds, if the limit allows.
  claim if not reading.is_on() {
    step.presses()
      == (step.is_watching()
        and reading.code != 0
        and board.watch.quiet_with(reading) >= 30
        and board.memory.starts.has_room(state.clock))
  }

  // The board presses nothing else on a server that's off.
  claim (step.event() is some(:powered_on | :power_restored))
    == (step.presses() and not reading.is_on())
}

pub proof fn tries_the_remedies_in_order(board: Board, reading: Reading) {
  spec step = step_from(board, reading)
  spec had_tried = board.memory.tried
  spec tried = step.later.memory.tried
  spec is_third = reading.stage() is :running and board.heartbeat_resets >= 2

  // Asking and resetting are each tried once, and nothing rougher comes before a reset. The third
  // reset for a lost heartbeat selects the other image too, and leaves the later remedies untried.
  claim match step.event() {
    some(:asked) => reading.stage() is :running and not had_tried.asking
    some(:reset) => not had_tried.reset and not is_third
    some(:cut) => had_tried.reset
    some(:chose_spare | :chose_main) => {
      had_tried.reset or (is_third and tried == Tried { ..had_tried, reset: true })
    }
    else => true
  }

  // What has been tried is remembered until the server is healthy or its owner shuts it down.
  claim if reading.is_deliberate() or step.is_healthy() {
    tried == Tried {}
  } else if step.revives() {
    tried != Tried {}
      and tried.asking == (had_tried.asking or step.event() is some(:asked))
      and tried.reset == (had_tried.reset or (step.event() is some(event) and resets(event)))
  } else {
    tried == had_tried
  }

  // The count of resets for a lost heartbeat begins again with a change of image, a shutdown or 30
  // minutes of steady heartbeat.
  claim step.later.heartbeat_resets == match step.event() {
    some(:reset) if reading.stage() is :running => board.heartbeat_resets + 1
    some(:chose_spare | :chose_main) => 0
    _ if reading.is_deliberate() or (step.is_watching() and step.is_steady_for(1800)) => 0
    else => board.heartbeat_resets
  }

  // The image stays selected until it fails or the owner shuts the server down.
  claim match step.event() {
    some(:chose_spare) => board.memory.image is :main and step.later.memory.image is :spare
    some(:chose_main) => board.memory.image is :spare and step.later.memory.image is :main
    else => step.later.memory.image
      == if reading.is_deliberate() { :main } else { board.memory.image }
  }
}

pub proof fn goes_back_to_watching(board: Board, reading: Reading) {
  spec step = step_from(board, reading)
  spec was = board.memory.stance
  spec now = step.later.memory.stance
  spec is_started = reading.is_on() and (reading.code < 0xF0 or was is :found_off)

  // The board only begins to leave a server alone for a shutdown, an outage or a lost memory.
  claim if step.is_watching() and (reading.is_on() or reading.code != 0) { not is_left_alone(now) }

  // It watches the server again once it has been started, or has come back and is healthy.
  claim if not step.is_watching() and not reading.is_deliberate() {
    now == match was {
      :unaware => :found_off
      _ if is_unfinished(was) and not reading.is_on() => :seen_off
      _ if has_come_back(was) and step.is_steady_for(300) => :watching
      _ if has_come_back(was) => if step.finishes() { :finishing } else { was }
      _ if step.comes_back() => if step.finishes() { :finishing } else { :came_back }
      else => if is_started { :watching } else { was }
    }
  }
}

// ---- Rule 7: the incidents agree with what the board recorded.

pub proof fn keeps_the_incidents(board: Board, reading: Reading) {
  spec step = step_from(board, reading)
  spec state = step.later.memory
  spec is_new_shutdown = is_plain_shutdown(state.stance)
    and not is_plain_shutdown(board.memory.stance)
    and not (step.finishes() or step.finds_finished())

  // They take in each entry and nothing else, so both are in the same save.
  claim if step.decision is some(entry) {
    state.incidents.follows(board.memory.incidents, entry, state.image)
  } else {
    state.incidents == board.memory.incidents
  }

  // An incident ends with five minutes of health or a new shutdown, and with nothing else.
  claim if board.memory.incidents.open() is not none {
    (state.incidents.open() is none) == (step.is_healthy() or is_new_shutdown)
      and (step.event() is some(:recovered)) == step.is_healthy()
  }
}

// ---- Rule 9: a shutdown that finishes within its hour is never cut short.

pub proof fn gives_a_shutdown_its_hour(board: Board, reading: Reading) {
  spec step = step_from(board, reading)
  spec state = step.later.memory
  spec left = step.time_left()

  // The cut never strikes a server that the board is watching, or one that still has time. Nor does
  // it leave the board owing a power-on, or begin an incident.
  claim if step.finishes() {
    reading.is_on()
      and is_unfinished(board.memory.stance)
      and board.countdown is some(:hour(0 | 1) | :checking | :reprieve(0 | 1) | :over)
      and state.stance is :going_down | :finishing
      and state.incidents.count == board.memory.incidents.count
  }

  // It comes as soon as the countdown, a disk check and the limit allow.
  claim step.finishes()
    == (is_unfinished(state.stance)
      and left is some(:checking | :over)
      and not (0x60 <= reading.code <= 0xCF and board.watch.quiet_with(reading) < 3600)
      and board.memory.cuts.has_room(state.clock))

  // The countdown runs until then, or until the shutdown ends in some other way.
  claim step.later.countdown
    == if step.finishes() or not is_unfinished(state.stance) { none } else { left }
}

// A shutdown's hour begins with its entry, or the board's first reading. It runs while the server
// is on, and only the command, given again to a server that came back, begins it anew.
spec fn Step.time_left(self) -> Countdown? {
  was = @earlier.memory.stance
  if not @reading.is_on() { return none }
  if has_come_back(was) and @reading.code >= 0xF8 { return :hour(3600) }
  if is_unfinished(was) and @earlier.countdown is some(left) {
    return less_a_second(left, @reading)
  }

  if has_come_back(was) or @comes_back() or @reading.is_deliberate() { :hour(3600) } else { none }
}

// The disk check that's running when the hour is up earns ten minutes from its end. No other does.
spec fn less_a_second(left: Countdown, reading: Reading) -> Countdown {
  is_in_check = 0x60 <= reading.code <= 0xCF
  match left {
    :hour(0 | 1) => if is_in_check { :checking } else { :over }
    :hour(seconds) => :hour(seconds - 1)
    :checking => if is_in_check { :checking } else { :reprieve(600) }
    :reprieve(0 | 1) | :over => :over
    :reprieve(seconds) => :reprieve(seconds - 1)
  }
}

// ---- Rule 10: a board that lost its memory never switches on a server that it hasn't seen on.

pub proof fn is_careful_after_a_lost_memory(board: Board, reading: Reading) {
  spec step = step_from(board, reading)

  // It leaves alone a server that it finds off, and by rule 2 that lasts for as long as it's off.
  claim if step.finds_off_after_loss() {
    not step.presses() and is_left_alone(step.later.memory.stance)
  }

  // It says why, unless there are signs of a shutdown or an outage.
  claim (step.event() is some(:off_after_loss))
    == (step.finds_off_after_loss() and reading.code != 0 and not reading.is_deliberate())

  // The first reading settles it.
  claim step.later.memory.stance is not :unaware
}
