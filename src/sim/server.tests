import random

fn Server.after(edit self, seconds: Int) -> Status {
  for _ in 0..seconds { @advance() }
  @status()
}

test "a boot goes through each stage with rising codes, and ends in a heartbeat" {
  var server = Server.new(), codes = List<u8>()
  expect server.suffer(:slow(:disk_check, 1000))
  server.pulse_reset()
  while server.status() is not :running {
    codes.push(server.read().code)
    server.advance()
  }

  stages: List<Stage> = [:firmware, :loader, :kernel, :disk_check, :services]
  expect codes.is_sorted() and codes[0] == 1
  expect stages.map(stage => codes.count(code => signals.stage_of(code) == stage))
    == [20, 4, 12, 1000, 25]

  var beats = 0
  for _ in 0..50 {
    server.advance()
    if server.read().heartbeat { beats += 1 }
  }

  expect beats == 10
}

test "each kind of hang needs its own remedy" {
  hang = each(Hang.all)
  var server = Server.new()
  expect server.suffer(:hang(hang))

  var asked = copy server
  asked.tap_power()
  expect asked.take_press() == :request
  expect asked.after(100) == if hang is :services { :off } else { :hung }

  server.pulse_reset()
  expect server.take_press() == :reset
  expect server.after(100) == if hang is :hardware { :hung } else { :running }

  server.hold_power()
  expect server.take_press() == :cut
  server.tap_power()
  expect server.take_press() == :start
  expect server.after(100) == :running
}

test "a defect belongs to one image" {
  var server = Server.new()
  expect server.suffer(:defect(:main, each(Defect.sticks(:kernel), Defect.restarts(:kernel))))
  server.pulse_reset()
  expect server.after(1000) != :running
  server.select(:spare)
  server.pulse_reset()
  expect server.after(100) == :running and server.image == :spare
}

test "the signs of a deliberate shutdown last until an outage, and the server stays off" {
  var server = Server.new()
  expect server.obey(each(Owner.shutdown, Owner.tap_button, Owner.hold_button))
  expect server.after(100) == :off and server.read().is_deliberate()
  server.set_mains(false)
  server.set_mains(true)
  expect server.after(100) == :off and not server.read().is_deliberate()
  expect server.read().code == signals.no_code
}

test "a server that was on starts by itself after an outage" {
  var server = Server.new()
  server.set_mains(false)
  expect not server.obey(:tap_button)
  server.set_mains(true)
  expect server.after(100) == :running
}

type Ending = stayed_up | hung(Stage) | restarted(Stage)

// README.md's table of events, as a list of what's in force.
type Model {
  stalls: Set<Stage> = Set(),
  defects: Map<(Image, Stage), Ending> = Map(),
  checks_once: Bool = false,
  checks_always: Bool = false,
}

fn Model.suffer(edit self, fault: Fault) {
  match fault {
    :stall(stage) => _ = @stalls.add(stage)
    :defect(image, some(:sticks(stage))) => @defects[owner_of(image, stage)] = :hung(stage)
    :defect(image, some(:restarts(stage))) => @defects[owner_of(image, stage)] = :restarted(stage)
    :defect(image, none) => @defects.retain((key, _) => key != owner_of(image, key.1))
    :slow(:disk_check, _) => @checks_once = true
    :usual(:disk_check, _) => @checks_always = true
    else => {}
  }
}

// The images share their firmware.
fn owner_of(image: Image, stage: Stage) -> (Image, Stage) {
  (if stage is :firmware { :main } else { image }, stage)
}

// Returns how a boot ends, and whether it gets through a disk check.
fn Model.boot(edit self, image: Image) -> (Ending, Bool) {
  var has_checked = false
  for stage in Stage.all[..=Int(Stage.running)] {
    if @stalls.swap_remove(stage) { return (:hung(stage), has_checked) }
    if @defects.get(owner_of(image, stage)) is some(ending) { return (ending, has_checked) }
    if stage is :disk_check {
      has_checked = replace(edit @checks_once, false) or @checks_always
    }
  }

  (:stayed_up, has_checked)
}

// The same for the server, whose stages change their lengths as it goes.
fn Server.try_boot(edit self, image: Image, edit rng: random.Rng) -> (Ending, Bool) {
  @select(image)
  @pulse_reset()
  var has_checked = false
  for _ in 0..800 {
    earlier = @read()
    stage = earlier.stage()
    if stage is not :disk_check and rng.below(20) == 0 {
      _ = @suffer(:usual(stage, 4 + rng.below(50)))
    }

    if @after(1) is :hung { return (:hung(stage), has_checked) }
    if @read().code < earlier.code { return (:restarted(stage), has_checked) }
    if stage is :disk_check and @read().stage() is :services { has_checked = true }
  }

  (:stayed_up, has_checked)
}

fn random_fault(edit rng: random.Rng) -> Fault {
  stage = Stage.all[rng.below(Stage.all.size)]
  image = Image.all[rng.below(2)]
  match rng.below(7) {
    0 => :stall(stage)
    1 => :defect(image, :sticks(stage))
    2 => :defect(image, :restarts(stage))
    3 => :slow(stage, 4 + rng.below(50))
    4 => :usual(stage, 4 + rng.below(50))
    else => :defect(image, none)
  }
}

test "each boot ends as the faults in force say, in any mix" {
  for seed in 0..300 {
    var rng = random.new(seed), server = Server.new(), model = Model {}
    for _ in 0..12 {
      for _ in 0..rng.below(4) {
        fault = random_fault(edit rng)
        expect server.suffer(fault)
        model.suffer(fault)
      }

      image = Image.all[rng.below(2)]
      expect server.try_boot(image, edit rng) == model.boot(image)
    }
  }
}

test "overloads that overlap last until the later end" (first: u8, gap: u8, second: u8) {
  var server = Server.new(), seconds = Int(gap)
  expect server.suffer(:overload(first))
  _ = server.after(gap)
  expect server.suffer(:overload(second))
  while server.status() is :overloaded {
    server.advance()
    seconds += 1
  }

  expect seconds == max(Int(first), Int(gap) + second)
}
