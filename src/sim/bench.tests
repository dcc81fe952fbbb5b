import random
import /src/history { Event }
import /src/signals { Stage }
import /src/timings { Timings }
import ./scenario { Images }
import ./server { Hang, Owner }
import /src/memory { Memory }

// Lines are separated by semicolons.
fn played(lines: Str) -> Bench {
  var bench = Bench.new(Chip {})
  bench.play(scenario.parse(lines.replace(";", "\n")), _ => {})
  bench
}

fn Bench.saved(self) -> Memory {
  contents = with Eeprom = copy @chip { storage.load() }
  :saved(state) = contents else panic("nothing was saved")
  state
}

// What the board recorded after its first start.
fn Bench.events(self) -> List<Event> {
  kept = @saved().history
  List.filled_by(kept.size() - 1, i => kept.get(i + 1).event)
}

fn expect_story(lines: Str, events: [Event], status: Status = :running) {
  bench = played(lines)
  expect bench.events() == events
  expect bench.server.status() == status
}

test "a hang gets no rougher a remedy than it needs" {
  expect_story("1h hang services", [:asked, :powered_on, :recovered])
  expect_story("1h hang kernel", [:asked, :reset, :recovered])
  expect_story("1h hang hardware", [:asked, :reset, :cut, :powered_on, :recovered])
  expect_story("1h trip", [:power_restored, :recovered])
  expect_story("1h stall stopping; 1h reboot", [:reset, :recovered])
}

test "a busy server is waited for, but not forever" {
  expect_story("1h overload 30m", [:waited])
  expect_story("1h overload 5h", [:waited, :asked, :powered_on, :recovered])
}

test "a broken or looping image gives way to the spare, until the owner shuts down" {
  lines = "1h {each("break", "loop")} main {each("loader", "services")}; 1h reboot"
  bench = played(lines)
  expect bench.events() == [:reset, :cut, :powered_on, :chose_spare, :recovered]
  expect bench.server.status() == :running and bench.server.image == :spare
  expect bench.saved().timings.laps == [0, 0, 0, 0]
  expect played("{lines}; 5h repair main; 6h shutdown; 7h tap-button").server.image == :main
}

test "a hang is caught sooner once the usual timings are known" {
  expect played("1h stall kernel; 1h reboot; 1h10m end").presses.resets == 0
  expect played("1m reboot; 1h stall kernel; 1h reboot; 1h2m end").presses.resets == 1
}

test "a slow stage that's moving is left alone, and one that looks stuck gets a longer second try" {
  expect_story("1m reboot; 1h slow firmware 20m; 1h reboot", [:booted, :waited, :booted])
  expect_story("1m reboot; 1h slow firmware 2h; 1h reboot", [:booted, :reset, :waited, :recovered])
}

test "a slow boot after a reset is left alone, even if its firmware was too quick to see" {
  lines = "0s usual firmware 1s; 1h slow kernel 20m"
  expect_story("{lines}; 1h hang kernel", [:asked, :reset, :waited, :recovered])
  expect_story("{lines}; 1h stall loader; 1h slow loader 30m; 1h reboot", [
    :waited,
    :reset,
    :waited,
    :waited,
    :recovered,
  ])
}

test "a disk check may take days, but one that has stopped is reset after an hour" {
  expect_story("1h slow disk-check 6d; 1h reboot; 7d end", [:waited, :booted])
  expect_story("1h stall disk-check; 1h reboot; 2h end", [], :hung)
  expect_story("1h stall disk-check; 1h reboot", [:reset, :recovered])
}

test "a deliberate shutdown stands, whatever happens to the board" {
  action = each("shutdown", "tap-button", "hold-button")
  for lines in [
    "1h {action}",
    "1h {action}; 2h board-restart; 3h outage 1h",
    "1h {action}; 1h outage 1m",
    "59m board-off 1h; 1h {action}",
    "59m board-off 1h; 1h {action}; 1h30m outage 1h",
  ] {
    bench = played(lines)
    expect bench.server.status() == :off and bench.presses == Presses {}
  }
}

test "the owner's shutdown wins over a power-on that the board still owed" {
  bench = played("1h hang services; 1h2m20s board-off 2h; 1h10m tap-button; 1h20m shutdown")
  expect bench.server.status() == :off and bench.presses == Presses { requests: 1 }
}

test "a hung reboot is reset, though the board last saw the server off after an outage" {
  lines = "1h trip; 1h outage 1m; 2h board-off 2h; 2h10m tap-button; 3h stall stopping; 3h reboot"
  expect_story(lines, [:restarted, :found_off, :restarted, :resumed, :reset, :recovered])
}

test "after the owner's shutdown, the remedies begin again from the gentlest" {
  expect_story("1h hang kernel; 1h7m shutdown; 2h tap-button; 2h2m hang services", [
    :asked,
    :reset,
    :left_off,
    :resumed,
    :asked,
    :powered_on,
    :recovered,
  ])
}

test "a board that restarts while it has the server off still switches it on" {
  expect_story("1h hang services; 1h2m20s board-off 2h", [
    :asked,
    :restarted,
    :powered_on,
    :recovered,
  ])
}

test "failed boots leave the timings as they were" {
  fault =
    each("break both services", "loop both services", "break both running", "loop both running")
  bench = played("1m reboot; 1h usual kernel 40s; 1h {fault}; 1h reboot")
  expect bench.saved().timings.laps == [20, 4, 12, 25] and bench.presses.cuts > 0
}

test "restarting the board, or damaging its memory, buys no more power cycles" {
  trouble = each("board-restart", "outage 1m", "corrupt 9", "corrupt 9; 9h corrupt 265")
  bench = played("0s break both firmware; 0s reboot; 9h {trouble}; 9h board-restart; 1d end")
  expect bench.presses.cuts == 3 and bench.presses.starts == 3
}

test "the board tries again each day, and revives a server that has been mended" {
  bench = played("0s break both firmware; 0s reboot; 2d12h repair both; 4d end")
  expect bench.presses.cuts == 10 and bench.server.status() == :running
}

test "losing power at any write in a rescue doesn't spoil it" {
  for writes in 0..200 {
    bench = played("1m hang hardware; 1m brownout {writes}; 2h end")
    expect bench.server.status() == :running and 1 <= bench.presses.cuts <= 2
  }
}

test "a board whose EEPROM has worn out presses nothing" {
  expect played("1h wear-out; 2h hang kernel; 3h board-restart").presses == Presses {}
}

// Checks the rules in NOTES.md against what the server was really doing, and by real time.
type Audit {
  bench: Bench = Bench.new(Chip {}),
  cuts: List<Int> = [],
  starts: List<Int> = [],
  typed_shutdown: Bool = false,
  pressed_button: Bool = false,
  had_outage: Bool = false,
  last_check_progress: Int = -3600,
  running_for: Int = 0,
  up_for: Int = 0,
  timings: Timings = Timings {},
}

fn Audit.apply(edit self, happening: Happening) {
  was_off = @bench.server.status() is :off
  if not @bench.apply(happening) { return }
  match happening {
    :owner(:shutdown) => @typed_shutdown = true
    :owner(:tap_button | :hold_button) => {
      @pressed_button = not was_off
      if was_off { @typed_shutdown = false }
    }
    :outage(_) => @had_outage = true
    else => {}
  }
}

fn Audit.pass(edit self, seconds: Int) {
  for _ in 0..seconds {
    status = @bench.server.status()
    @running_for = if status is :running { @running_for + 1 } else { 0 }
    @up_for = if status is :running | :overloaded { @up_for + 1 } else { 0 }
    if status is :checking_disks { @last_check_progress = @bench.now }
    if status is :booting { @typed_shutdown = false }  // It crashed on the way down, and restarted.

    earlier = @bench.presses
    reading = with Wires = copy @bench.server { Wires.read() }
    is_in_check = status is not :off and reading.stage() is :disk_check
    outcome = @bench.run_board()
    if @bench.presses != earlier { @check_press(earlier, is_in_check) }
    if outcome is :recorded(entry) { @check_timings(entry) }
    @bench.advance()
  }
}

fn Audit.check_press(edit self, earlier: Presses, is_in_check: Bool) {
  now = @bench.now
  expect not @typed_shutdown and not @pressed_button
  expect @running_for <= 5  // The first heartbeat may take that long.

  // A working check's disks seek at least every four seconds.
  if is_in_check { expect now - @last_check_progress >= 3600 - 4 }

  if @bench.presses.cuts > earlier.cuts { @cuts.push(now) }
  if @bench.presses.starts > earlier.starts { @starts.push(now) }
  expect @cuts.count(time => now - time < 86_400) <= 3
  expect @starts.count(time => now - time < 86_400) <= 3

  state = @bench.saved()
  newest = state.history.get(state.history.size() - 1)
  expect newest.at == state.clock and (newest.event is :cut) == (@bench.presses.cuts > earlier.cuts)
}

fn Audit.check_timings(edit self, entry: Entry) {
  learned = @bench.saved().timings

  // A start may find less than was saved, if the chip is damaged, or more, if a save was cut short.
  is_start = entry.event is :first_start | :restarted | :memory_lost
  if learned != @timings and not is_start { expect @up_for >= 300 }
  @timings = learned
}

fn random_happening(edit rng: random.Rng) -> Happening {
  stage = Stage.all[rng.below(Stage.all.size)]
  images = Images.all[rng.below(3)]
  length = 1 + rng.below([5, 100, 7200][rng.below(3)])
  match rng.below(20) {
    0..=3 => :owner(Owner.all[rng.below(4)])
    4 => :owner(:tap_button)
    5..=7 => :fault(:hang(Hang.all[rng.below(3)]))
    8 => :fault(:overload(length))
    9 => :fault(:trip)
    10 => :fault(:stall(stage))
    11 => :fault(:slow(:disk_check, 10 * length))
    12 => :fault(if rng.below(2) == 0 { :slow(stage, length) } else { :usual(stage, length) })
    13 => :defect(images, :sticks(stage))
    14 => :defect(images, if rng.below(2) == 0 { :restarts(stage) } else { none })
    15 => :outage(length)
    16 | 17 => :board_off(length - 1)
    18 => :brownout(rng.below(60))
    else => if rng.below(30) == 0 { :wear_out } else { :corrupt(rng.below(512)) }
  }
}

fn audit_random_run(seed: Int) -> Audit {
  var rng = random.new(seed), audit = Audit {}

  // Half of the runs begin with a dead server, since few would reach the limit otherwise.
  if seed % 2 == 0 {
    audit.apply(:defect(:both, :sticks(:kernel)))
    audit.apply(:owner(:reboot))
    audit.pass(3600)
  }

  for _ in 0..1 + rng.below(40) {
    audit.pass(rng.below([3, 60, 900, 20_000][rng.below(4)]))
    happening = random_happening(edit rng)
    audit.apply(happening)

    // It takes damage to both copies for the board to lose its memory.
    if happening is :corrupt(address) and rng.below(2) == 0 {
      audit.apply(:corrupt(address ^ 256))
      audit.apply(:board_off(0))
    }
  }

  // Once the faults stop, the server comes back, unless the board has good reason to leave it.
  audit.apply(:defect(:both, none))
  audit.pass(2 * 86_400)
  status = audit.bench.server.status()
  expect status is :running
    or audit.typed_shutdown
    or audit.pressed_button
    or audit.bench.has_stood_down()
    or (status is :off and (audit.had_outage or audit.bench.saved().stance is :left_off))
  audit
}

test "the rules hold in random runs, which do reach the limit" {
  set_time_limit(120s)
  var busy_runs = 0
  for seed in 0..200 {
    if audit_random_run(seed).cuts.size > 3 { busy_runs += 1 }
  }

  expect busy_runs >= 10
}
