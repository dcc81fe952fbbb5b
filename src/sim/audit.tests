import random
import /src/history { Entry, History }
import /src/incident_model { Logged }
import /src/memory { Memory }
import /src/signals { Stage, Wires }
import /src/stories/player { contents_of, memory_of }
import /src/timings { Timings }
import ./audit/activity { Activity }
import ./audit/shutdown { Shutdown }
import ./audit/waits { Waits }
import ./bench { Bench, Outcome, Presses }
import ./chip { Chip }
import ./scenario { Happening, Images }
import ./server { Hang, Owner, Server, Status }

// Checks the rules in NOTES.md and README.md against what the server was really doing, and by real
// time. Here and in audit/, a `follow` method keeps the books, and a `check` only reads them.
type Audit {
  bench: Bench = Bench.new(Chip {}),
  server: Activity = Activity {},
  shutdown: Shutdown = Shutdown.new(),
  waits: Waits = Waits.new(),
  // The readings that the board has had since it last started.
  watched_for: Int = 0,
  // Whether the board has lost its memory, and hasn't seen the server on since.
  is_unaware: Bool = false,
  // When the board cut the power, and when it switched the server on.
  cuts: List<Int> = [],
  starts: List<Int> = [],
  timings: Timings = Timings {},
  // Every entry that has been saved since the memory was new, and the history when it was read.
  log: List<Logged> = [],
  history: History = History {},
}

fn Audit.newest(self) -> Entry {
  kept = memory_of(@bench).history
  kept.get(kept.size() - 1)
}

fn Audit.apply(edit self, happening: Happening) {
  was_off = @bench.server.status() is :off
  if @bench.apply(happening) { @shutdown.follow_happening(@bench.now, happening, was_off) }
}

fn Audit.pass(edit self, seconds: Int) {
  for _ in 0..seconds {
    reading = with Wires = copy @bench.server { Wires.read() }
    @server.follow(@bench.now, @bench.server.status(), reading)
    @waits.follow_server(@bench.now, @server)

    earlier = @bench.presses
    outcome = @run_board()
    @shutdown.follow_second(@bench, @server, @watched_for)

    if outcome != Outcome {} and contents_of(@bench) is :saved(state) {
      @follow_history(state)
      incident_model.expect_agreement(state.incidents, @log, state.clock)
    }

    if outcome.entry is some(entry) { @check_account(entry) }
    if @bench.presses != earlier { @audit_press(outcome, earlier) }
    if outcome.entry is some(entry) {
      @check_timings(entry)
      @timings = memory_of(@bench).timings
    }

    @shutdown.check_lingering(@bench, @server, @waits.began)
    @bench.advance()
  }
}

// Gives the board its turn, and follows what it has seen and what it has forgotten.
fn Audit.run_board(edit self) -> Outcome {
  clock = @bench.board?.memory.clock
  was_awake = clock is not none
  was_damaged = not was_awake and contents_of(@bench) is :damaged
  outcome = @bench.run_board()
  if not was_awake { @waits.follow_restart(@bench.now) }
  if was_damaged and outcome != Outcome {} {
    @is_unaware = true
    @shutdown.follow_lost_memory()
  }

  has_power = outcome.mishap is not some(:lost_power)
  @watched_for = if was_awake and has_power { @watched_for + 1 } else { 0 }
  if clock is some(last) and (has_power or @has_saved_since(last)) {
    @shutdown.follow_reading(@server, @watched_for, @is_unaware)
    if @server.reading.is_on() { @is_unaware = false }
  }

  outcome
}

// A save that lost power may have got far enough to count.
fn Audit.has_saved_since(self, clock: Int) -> Bool {
  contents_of(@bench) is :saved(state) and state.clock > clock
}

// `state` is from the chip, since a save that lost power may have got far enough to count.
fn Audit.follow_history(edit self, state: Memory) {
  if state.history == @history { return }
  entry = state.history.get(state.history.size() - 1)
  if entry.event is :first_start | :memory_lost { @log.clear() }
  @log.push(Logged { entry, image: state.image })
  @history = state.history
}

// `earlier` is the count of presses from before this one.
fn Audit.audit_press(edit self, outcome: Outcome, earlier: Presses) {
  entry = @newest()
  expect outcome.entry == entry  // which is what the timeline prints
  if entry.event is :finished_shutdown {
    @shutdown.check_finish(@bench, earlier)
    @shutdown.follow_finish()
  } else {
    @shutdown.check_remedy()
    @waits.check_remedy(@bench, @server, @timings)
    @waits.follow_remedy(@bench.now, @server, entry.event)
    @waits.check_persistence()
  }

  if @bench.presses.cuts > earlier.cuts { @cuts.push(@bench.now) }
  if @bench.presses.starts > earlier.starts { @starts.push(@bench.now) }
  @check_press(entry, earlier)
}

fn Audit.check_press(self, entry: Entry, earlier: Presses) {
  now = @bench.now
  expect not @is_unaware

  // A working check's disks seek at least every four seconds.
  if @server.status is not :off and @server.reading.stage() is :disk_check {
    expect now - @server.last_check_progress >= 3600 - 4
  }

  expect @cuts.count(time => now - time < 86_400) <= 3
  expect @starts.count(time => now - time < 86_400) <= 3

  expect entry.at == memory_of(@bench).clock
  expect (entry.event is :cut | :finished_shutdown) == (@bench.presses.cuts > earlier.cuts)
}

// A boot's time, and a time without progress, have to be what really passed.
fn Audit.check_account(self, entry: Entry) {
  if entry.event is :booted | :recovered and entry.amount > 0 {
    expect entry.amount == min(@server.boot_seconds[..Int(Stage.running)].sum(), 65_535)
  }

  // A board takes its first reading a second after it starts. A working check's disks only seek
  // every few seconds.
  if entry.symptom is some(:silent | :busy) {
    is_in_check = @server.reading.stage() is :disk_check
    began = if is_in_check { max(@waits.began, @server.last_check_progress) } else { @waits.began }
    expect (min(@bench.now - began, 65_535) - entry.amount).abs() <= if is_in_check { 4 } else { 1 }
  }
}

fn Audit.check_timings(self, entry: Entry) {
  learned = memory_of(@bench).timings

  // A start may find less than was saved, if the chip is damaged, or more, if a save was cut short.
  is_start = entry.event is :first_start | :restarted | :memory_lost
  if learned != @timings and not is_start {
    expect @server.up_for >= 300 and @bench.server.image == :main
    for i, stage in [Stage.firmware, :loader, :kernel, :services] {
      (usual, seen) = (Int(@timings.laps[i]), @server.boot_seconds[Int(stage)])
      step = (seen - usual).sign() * (seen - usual).abs().ceil_div(4)
      expect learned.laps[i] == if usual == 0 { seen } else { usual + step }
    }
  }
}

// Once the faults stop, the server is revived, unless the board has good reason to leave it.
fn Audit.audit_revival(edit self) {
  @apply(:defect(:both, none))
  @pass(2 * 86_400)
  if @bench.server.status() is :checking_disks { @pass(86_400) }  // One can take 20 hours.
  status = @bench.server.status()
  expect status is :running
    or @shutdown.stands()
    or (@bench.chip.is_worn_out and @bench.board?.has_stood_down == true)
    or (status is :off and (@shutdown.may_stay_off or @is_unaware))

  // Nothing stays open once the server is healthy, or has been shut down.
  is_settled = @server.running_for > 305 or (status is :off and @server.reading.is_deliberate())
  if is_settled and @watched_for > 305 and @bench.board?.has_stood_down == false {
    expect @bench.board?.memory.incidents.open() is none
  }
}

fn random_happening(edit rng: random.Rng) -> Happening {
  stage = Stage.all[rng.below(Stage.all.size)]
  images = Images.all[rng.below(3)]
  length = 1 + rng.below([5, 100, 7200][rng.below(3)])
  match rng.below(20) {
    0..=3 => :owner(Owner.all[rng.below(4)])
    4 => :owner(:tap_button)
    5..=7 => :fault(:hang(Hang.all[rng.below(3)]))
    8 => :fault(:overload(length))
    9 => :fault(:trip)
    10 => :fault(:stall(stage))
    11 => :fault(:slow(:disk_check, 10 * length))
    12 => :fault(if rng.below(2) == 0 { :slow(stage, length) } else { :usual(stage, length) })
    13 => :defect(images, :sticks(stage))
    14 => :defect(images, if rng.below(2) == 0 { :restarts(stage) } else { none })
    15 => :outage(length)
    16 | 17 => :board_off(length - 1)
    18 => :brownout(rng.below(60))
    else => if rng.below(30) == 0 { :wear_out } else { :corrupt(rng.below(512)) }
  }
}

fn audit_random_run(seed: Int) -> Audit {
  var rng = random.new(seed), audit = Audit {}

  // Half of the runs begin with a dead server, since few would reach the limit otherwise.
  if seed % 2 == 0 {
    audit.apply(:defect(:both, :sticks(:kernel)))
    audit.apply(:owner(:reboot))
    audit.pass(3600)
  }

  for _ in 0..1 + rng.below(40) {
    audit.pass(rng.below([3, 60, 900, 20_000][rng.below(4)]))
    happening = random_happening(edit rng)
    audit.apply(happening)

    // It takes damage to both copies for the board to lose its memory.
    if happening is :corrupt(address) and rng.below(2) == 0 {
      audit.apply(:corrupt(address ^ 256))
      audit.apply(:board_off(0))
    }
  }

  audit.audit_revival()
  audit
}

test "the rules hold in random runs, which do reach the limit" {
  set_time_limit(120s)
  var busy_runs = 0
  for seed in 0..200 {
    if audit_random_run(seed).cuts.size > 3 { busy_runs += 1 }
  }

  expect busy_runs >= 10
}

// A boot with every stage at a new speed, from too quick for the board to see to an hour or two.
fn Audit.change_speeds(edit self, edit rng: random.Rng) {
  for stage in [Stage.firmware, :loader, :kernel, :services, :stopping] {
    length = 1 + rng.below([2, 60, 60, 7200][rng.below(4)])
    @apply(:fault(if rng.below(3) == 0 { :usual(stage, length) } else { :slow(stage, length) }))
  }
}

test "the rules hold in random runs of fast, slow and troubled boots" {
  set_time_limit(120s)
  var resets = 0, crowded_runs = 0
  for seed in 0..200 {
    var rng = random.new(seed), audit = Audit {}
    audit.pass(10)
    for _ in 0..12 {
      if rng.below(3) > 0 { audit.change_speeds(edit rng) }
      if rng.below(2) == 0 { audit.apply(random_happening(edit rng)) }
      audit.apply(if rng.below(3) == 0 { :fault(:hang(:kernel)) } else { :owner(:reboot) })
      audit.pass(rng.below([600, 10_000][rng.below(2)]))
    }

    resets += audit.bench.presses.resets
    if audit.log.count(line => line.entry.event is :recovered) > 4 { crowded_runs += 1 }
  }

  expect resets >= 200 and crowded_runs >= 5
}

test "the rules hold in random runs of shutdowns that go wrong" {
  set_time_limit(120s)
  var comebacks = 0
  for seed in 0..200 {
    var rng = random.new(seed), audit = Audit {}
    audit.pass(10)
    audit.apply(:defect(:both, :restarts([Stage.halting, :halting, :stopping][rng.below(3)])))
    for _ in 0..6 {
      audit.apply(:owner([Owner.shutdown, :shutdown, :tap_button][rng.below(3)]))
      for _ in 0..3 {
        audit.pass(rng.below([20, 400, 2000][rng.below(3)]))
        if audit.shutdown.has_come_back { comebacks += 1 }
        audit.apply(random_happening(edit rng))
      }
    }

    audit.audit_revival()
  }

  expect comebacks >= 200
}

// Shuts the server down, in such a way that it hangs or restarts.
fn Audit.spoil_shutdown(edit self, edit rng: random.Rng) {
  (owner, stage) = if rng.below(3) == 0 {
    (Owner.tap_button, Stage.stopping)
  } else {
    (Owner.shutdown, Stage.halting)
  }

  if rng.below(3) == 0 {
    @apply(:fault(:stall(stage)))
  } else {
    later = [Stage.firmware, :kernel, :disk_check, :running][rng.below(4)]
    @apply(:defect(:both, :restarts(stage)))
    @apply(
      :fault(if rng.below(2) == 0 { :stall(later) } else { :slow(later, 3000 + rng.below(3000)) })
    )
  }

  @apply(:owner(owner))
}

test "the rules hold in random runs of shutdowns that outlast their hour" {
  set_time_limit(120s)
  var finished = 0, limited_runs = 0
  for seed in 0..200 {
    var rng = random.new(seed), audit = Audit {}, has_waited = false
    audit.pass(10)
    for _ in 0..8 {
      audit.spoil_shutdown(edit rng)
      for _ in 0..2 {
        audit.pass([rng.below(3), rng.below(4000), 3598 + rng.below(5)][rng.below(3)])
        if rng.below(2) == 0 { audit.apply(random_happening(edit rng)) }
      }

      audit.pass(3700)
      if audit.shutdown.lingered_for > 3600 and audit.cuts.size >= 3 { has_waited = true }
      audit.apply(:defect(:both, none))
      audit.apply(:owner(:tap_button))
      audit.pass(rng.below(1000))
    }

    finished += audit.log.count(line => line.entry.event is :finished_shutdown)
    if has_waited { limited_runs += 1 }
  }

  expect finished >= 300 and limited_runs >= 50
}

// The seconds from the start of a shutdown's hour to its cut, worked out by leaving a copy of the
// server to itself. It's none if the server switches off first.
fn time_to_cut(take server: Server) -> Int? {
  var statuses = List<Status>()
  for _ in 0..30_000 {
    statuses.push(server.status())
    server.advance()
  }

  var time = 3600
  if statuses[time] is :checking_disks {
    while statuses[time] is :checking_disks { time += 1 }
    time += 600
  }

  while statuses[time] is :checking_disks { time += 1 }
  if statuses[time] is :off { none } else { time }
}

test "the disk check that outlasts a shutdown's hour earns ten minutes, and no later one does" {
  set_time_limit(120s)
  var spared = 0, late_cuts = 0
  for seed in 0..300 {
    var rng = random.new(seed), audit = Audit {}
    audit.pass(10)
    check = [1 + rng.below(8000), 3560 + rng.below(8)][rng.below(2)]
    audit.apply(:fault(:usual(:disk_check, check)))
    audit.apply(:fault(:usual(:services, [1 + rng.below(1300), 580 + rng.below(8)][rng.below(2)])))
    if rng.below(2) == 0 { audit.apply(:defect(:both, :restarts(:services))) }
    audit.apply(:owner(:reboot))
    audit.pass(15)
    audit.apply(:owner(:tap_button))

    // A board that restarts begins the hour again, even during those ten minutes.
    if rng.below(2) == 0 {
      audit.pass(rng.below(min(time_to_cut(audit.bench.server) else 3600, check + 600)))
      audit.apply(:board_off(0))
      audit.pass(1)
    }

    (began, due) = (audit.bench.now, time_to_cut(audit.bench.server))
    audit.pass(20_000)
    expect audit.cuts.first() == due.map(time => began + time)
    expect audit.bench.server.status() == :off
    if due is none and check > 3600 { spared += 1 }
    if due is some(time) and time > 3600 { late_cuts += 1 }
  }

  expect spared >= 10 and late_cuts >= 50
}

test "no restart or brownout of the board has it undo a shutdown that it has saved" {
  set_time_limit(120s)
  var cuts = 0
  for seed in 0..300 {
    var rng = random.new(seed), audit = Audit {}
    audit.pass(10)
    audit.spoil_shutdown(edit rng)
    audit.pass(1)
    for _ in 0..1 + rng.below(6) {
      length = rng.below([2, 20, 4000][rng.below(3)])
      audit.apply(if rng.below(2) == 0 { :board_off(length) } else { :brownout(rng.below(50)) })
      audit.pass(rng.below([3, 10, 4000][rng.below(3)]))
    }

    audit.pass(36_000)  // Each brownout may make the hour begin again.
    presses = audit.bench.presses
    expect presses == Presses { cuts: presses.cuts }
    expect audit.bench.server.status() == if presses.cuts == 1 { :off } else { :running }
    cuts += presses.cuts
  }

  expect cuts >= 200
}

test "a board that has lost its memory switches on no server that it hasn't since seen on" {
  set_time_limit(120s)
  var kept_off = 0, started = 0
  for seed in 0..100 {
    var rng = random.new(seed), audit = Audit {}
    audit.pass(10)
    match rng.below(4) {
      0 => audit.spoil_shutdown(edit rng)
      1 => audit.apply(:fault(:hang(:services)))
      else => audit.apply(:fault(:trip))
    }

    audit.pass([rng.below(30), 130 + rng.below(30), 7200][rng.below(3)])
    address = rng.below(256)
    for happening in [Happening.corrupt(address), :corrupt(address + 256), :board_off(0)] {
      audit.apply(happening)
    }

    for _ in 0..rng.below(5) {
      audit.apply(match rng.below(4) {
        0 => :brownout(rng.below(60))
        1 => :board_off(rng.below(3))
        2 => :fault(:trip)
        else => random_happening(edit rng)
      })

      audit.pass(rng.below([3, 1000][rng.below(2)]))
    }

    audit.apply(:fault(:trip))
    earlier = audit.starts.size
    audit.audit_revival()
    if audit.is_unaware { kept_off += 1 }
    if audit.starts.size > earlier { started += 1 }
  }

  expect kept_off >= 30 and started >= 10
}

test "the incidents are right if the board loses power at any write in five of them" {
  set_time_limit(120s)
  var struck = 0
  for writes in 0..1000 {
    var audit = Audit {}
    audit.pass(1)
    audit.apply(:brownout(writes))
    audit.apply(:brownout(writes + 1 + writes % 30))
    for hang in [Hang.kernel, :hardware, :services, :kernel, :kernel] {
      audit.apply(:fault(:hang(hang)))
      while audit.bench.server.status() is not :running { audit.pass(10) }
      audit.pass(1000)  // Each brownout may make the five minutes of health begin again.
    }

    expect memory_of(audit.bench).incidents.count == 5
    if audit.bench.chip.brownouts.size < 2 { struck += 1 }
  }

  expect 700 < struck < 1000  // The loop reaches past the last write.
}

test "a server ends up on its good image, unless the other gives it half an hour after each boot" {
  set_time_limit(120s)
  for seed in 0..100 {
    var rng = random.new(seed), audit = Audit {}
    audit.pass(10)

    // Some runs have used up the day's power-ons.
    for _ in 0..rng.below(4) {
      audit.apply(:fault(:trip))
      audit.pass(500)
    }

    is_lasting = seed % 4 == 0
    uptime = if is_lasting { 1805 + rng.below(100) } else { 1 + rng.below(1795) }
    audit.apply(:fault(:usual(:running, 2 * uptime)))
    audit.apply(:fault(:usual(:kernel, 1 + rng.below(600))))
    audit.apply(:defect(:main, :sticks(:running)))
    audit.apply(:owner(:reboot))
    audit.pass(20_000)
    if is_lasting {
      expect audit.bench.presses.resets > 3
      expect not audit.log.any(line => line.image is :spare)
    } else {
      expect audit.bench.presses.resets <= 3
      expect audit.bench.server.image == :spare and audit.server.running_for > 3600
    }
  }
}

test "a server that restarts itself every half hour isn't taken for a loop" {
  var audit = Audit {}
  audit.apply(:fault(:usual(:running, 3600)))
  audit.apply(:defect(:both, :restarts(:running)))
  audit.apply(:owner(:reboot))
  audit.pass(86_400)
  expect audit.bench.presses == Presses {} and memory_of(audit.bench).history.is_full
}
