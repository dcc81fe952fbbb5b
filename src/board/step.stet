// The words that the claims in rules.stet share. None of this is built. It has its own numbers and
// its own lists of stances, so that a slip in the code that decides can't change both.
part of board

// One call of `decide`, with the board from before and after it.
spec data Step { earlier: Board, reading: Reading, decision: Entry?, later: Board }

spec fn step_from(earlier: Board, reading: Reading) -> Step {
  var later = earlier
  decision = later.decide(reading)
  Step { earlier, reading, decision, later }
}

// What the board decided.

spec fn Step.event(self) -> Event? { @decision?.event }

spec fn Step.presses(self) -> Bool { presses(@decision) }

spec fn Step.finishes(self) -> Bool { finishes(@decision) }

spec fn Step.revives(self) -> Bool { @presses() and not @finishes() }

// How the board stood toward the server.

// The owner has shut the server down, and the board hasn't seen it off since.
spec fn is_unfinished(stance: Stance) -> Bool { stance is :going_down | :came_back | :finishing }

spec fn has_come_back(stance: Stance) -> Bool { stance is :came_back | :finishing }

// The owner has shut the server down, and it hasn't come back.
spec fn is_plain_shutdown(stance: Stance) -> Bool { stance is :going_down | :seen_off }

spec fn is_shut_down(stance: Stance) -> Bool { is_unfinished(stance) or stance is :seen_off }

spec fn is_left_alone(stance: Stance) -> Bool { is_shut_down(stance) or stance is :found_off }

// The board has no reason to leave the server alone in this second.
spec fn Step.is_watching(self) -> Bool {
  not (is_left_alone(@earlier.memory.stance) or @finds_off_after_loss() or @reading.is_deliberate())
}

// What the reading showed.

spec fn Step.finds_off_after_loss(self) -> Bool {
  @earlier.memory.stance is :unaware and not @reading.is_on()
}

// The server has gone off, with no sign of a shutdown, after the cut that was to finish one.
spec fn Step.finds_finished(self) -> Bool {
  @earlier.memory.stance is :finishing and not @reading.is_on() and not @reading.is_deliberate()
}

spec fn Step.was_latched(self) -> Bool {
  @earlier.watch.latest is some(last) and last.pressed_by_hand
}

// A server that was going down is found booting or running, and may never have been off.
spec fn Step.comes_back(self) -> Bool {
  @earlier.memory.stance is :going_down
    and not @was_latched()
    and not @reading.is_deliberate()
    and @reading.is_on()
    and @reading.code < 0xF0
}

// The heart beats, and has been steady for this many seconds.
spec fn Step.is_steady_for(self, seconds: Int) -> Bool {
  @reading.heartbeat and @earlier.watch.steady_with(@reading) >= seconds
}

spec fn Step.is_healthy(self) -> Bool { @is_watching() and @is_steady_for(300) }
