import random
import ./incident_model { Logged, expect_agreement }

test "incidents agree with a log of every entry, after each one" {
  var crowded_runs = 0
  for seed in 0..200 {
    var rng = random.new(seed), found = Incidents {}, log = List<Logged>(), now = 0
    for _ in 0..80 {
      now += rng.below(3)  // Short steps make ties.
      event = if rng.below(5) == 0 { Event.recovered } else { Event.all[rng.below(Event.all.size)] }
      entry = Entry { at: u32(now), event, code: u8(rng.below(256)) }
      image = Image.all[rng.below(2)]
      found.record(entry, image)
      log.push(Logged { entry, image })
      expect_agreement(found, log, now + rng.below(3))
    }

    if found.count > 8 { crowded_runs += 1 }
  }

  expect crowded_runs >= 100
}

// Each begins at a multiple of 100 seconds.
fn lasting(lengths: [Int]) -> Incidents {
  var found = Incidents {}
  for i, length in lengths {
    found.record(Entry { at: u32(100 * i), event: :reset }, :main)
    found.record(Entry { at: u32(100 * i + length), event: :recovered }, :main)
  }

  found
}

fn kept_of(lengths: [Int]) -> List<Int> { lasting(lengths).slots.map(one => one.cause.at / 100) }

test "a fifth incident pushes out the shortest but for the first, and the older on a tie" {
  expect kept_of([1, 9, 5, 7, 0]) == [0, 1, 3, 4]
  expect kept_of([1, 9, 7, 5, 0]) == [0, 1, 2, 4]
  expect kept_of([1, 5, 9, 5, 0]) == [0, 2, 3, 4]
  expect kept_of([1, 9, 5, 5, 0, 0]) == [0, 1, 3, 5]
}

test "after a clear, the open incident is the first, and so it stays" {
  var found = lasting([9, 9, 9, 9, 9]), log = List<Logged>()
  for i in 0..12 {
    entry = Entry { at: u32(1000 + i * i), event: if i % 2 == 0 { :cut } else { :recovered } }
    found.record(entry, :main)
    log.push(Logged { entry, image: :main })
    if i == 0 { found = found.without_finished() }
    expect_agreement(found, log, 2000)
  }

  expect found.slots[0].cause.at == 1000 and found.without_finished() == Incidents {}
}

test "the counts stop at their limits, and the time goes on" {
  var found = lasting(List.filled(65_537, 2))
  expect found.count == 65_535 and found.finished_time == 2 * 65_537

  for _ in 0..256 {
    for event in [Event.asked, :cut, :powered_on, :chose_spare] {
      found.record(Entry { at: 7_000_000, event }, :spare)
    }
  }

  expect found.open()?.counts
    == Counts { requests: 255, resets: 255, cuts: 255, starts: 255, image_changes: 255 }
  expect found.time_at(7_000_010) == 2 * 65_537 + 10
}

test "one incident can last for the whole of the clock" {
  var found = Incidents {}
  found.record(Entry { at: 0, event: :off_after_outage }, :main)
  found.record(Entry { at: u32.max_value(), event: :shut_down }, :main)
  expect found.slots[0].length == u32.max_value() and found.finished_time == u32.max_value()
}
