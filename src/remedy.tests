// The remedies for a server that stays stuck in the same way, up to the first wait.
fn ladder(stage: Stage, symptom: Symptom, cycles: Int, heartbeat_resets: u8 = 0) -> List<Remedy> {
  var tried = Tried {}, remedies = List<Remedy>()
  while not remedies.has(:wait) {
    has_room = remedies.count(remedy => remedy is :cut) < cycles
    room = Room { to_cut: has_room, to_start: has_room }
    next = choose(stage, symptom, tried, heartbeat_resets, room)
    tried = with_attempt(tried, next)
    remedies.push(next)
  }

  remedies
}

expect ladder(:running, :silent, 1) == [:ask, :reset, :cut, :other_image, :wait]
expect ladder(:running, :silent, 0) == [:reset, :other_image, :wait]
expect ladder(:kernel, :busy, 2) == [:reset, :cut, :other_image, :cut, :other_image, :wait]
expect ladder(:firmware, :silent, 3) == [:reset, :cut, :cut, :cut, :wait]
expect ladder(:firmware, :looping, 1) == [:reset, :cut, :other_image, :wait]

// After two resets for a lost heartbeat, only another lost heartbeat gets the third.
expect ladder(:running, :silent, 1, 1) == [:ask, :reset, :cut, :other_image, :wait]
expect ladder(:running, :silent, 1, 2) == [:ask, :third_reset, :cut, :other_image, :wait]
expect ladder(:running, :busy, 0, 2) == [:third_reset, :other_image, :wait]
expect ladder(:kernel, :silent, 1, 2) == [:reset, :cut, :other_image, :wait]

test "if each reset brings a short recovery, every third one selects the other image" {
  var count: u8 = 0, remedies = List<Remedy>()
  for _ in 0..6 {
    room = Room { to_cut: true, to_start: true }
    next = choose(:running, :silent, Tried { asking: true }, count, room)
    count = heartbeat_resets_after(count, next, :running)
    remedies.push(next)
  }

  expect remedies == [:reset, :reset, :third_reset, :reset, :reset, :third_reset]
}

test heartbeat_resets_after {
  1, :reset, :running      => 2
  1, :reset, :kernel       => 1
  1, :ask, :running        => 1
  1, :cut, :running        => 1
  1, :other_image, :kernel => 0
}
