// The remedies for a server that stays stuck in the same way, up to the first wait.
fn ladder(stage: Stage, symptom: Symptom, cycles: Int) -> List<Remedy> {
  var tried = Tried {}, remedies = List<Remedy>()
  while not remedies.has(:wait) {
    has_room = remedies.count(remedy => remedy is :cut) < cycles
    next = choose(stage, symptom, tried, Room { to_cut: has_room, to_start: has_room })
    tried = with_attempt(tried, next)
    remedies.push(next)
  }

  remedies
}

expect ladder(:running, :silent, 1) == [:ask, :reset, :cut, :other_image, :wait]
expect ladder(:running, :silent, 0) == [:reset, :other_image, :wait]
expect ladder(:kernel, :busy, 2) == [:reset, :cut, :other_image, :cut, :other_image, :wait]
expect ladder(:firmware, :silent, 3) == [:reset, :cut, :cut, :cut, :wait]
expect ladder(:firmware, :looping, 1) == [:reset, :cut, :other_image, :wait]
