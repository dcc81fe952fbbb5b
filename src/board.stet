// The board's firmware. `start` runs when it gets power, and `tick` once each second.
//
// Each decision is an entry in the history. It's saved first, and only then carried out.
must not panic

part board/shutdown, board/rules, board/step

import ./allowance { Allowance, Time }
import ./history { Entry, Event }
import ./limit { Meter }
import ./memory { Memory, Stance, Tried }
import ./remedy { Room }
import ./signals { Reading, Stage, Wires }
import ./storage { Contents }
import ./timings
import ./waits
import ./watch { Symptom, Watch }

// The clock is saved this often, so a restart sets it back by less than this.
const checkpoint_interval = 10 * 60

pub type Board {
  pub readonly memory: Memory,
  watch: Watch = Watch.new(),
  // The stages whose slowness is already in the history, so that one wait makes one entry.
  excused: [Bool; 8] = [false; 8],
  // The time until the board finishes its owner's shutdown. This isn't saved, so a board that
  // restarts begins the hour again.
  countdown: Countdown? = none,
  // The plain resets for a lost heartbeat, which outlast a recovery. This isn't saved either.
  heartbeat_resets: u8 = 0,
  // A board that can't save can't count its power cycles, so it does nothing until it restarts.
  pub readonly has_stood_down: Bool = false,
}
  // Whatever reaches the wires is within the limit, as limit.stet needs of each second.
  claim every pub method {
    limit.ticks(cut_meter(old @memory), cut_meter(@memory), Wires.hold_power called)
      and limit.ticks(start_meter(old @memory), start_meter(@memory), has_switched_on())
  }

spec fn cut_meter(state: Memory) -> Meter { Meter { clock: state.clock, uses: state.cuts } }

spec fn start_meter(state: Memory) -> Meter { Meter { clock: state.clock, uses: state.starts } }

spec fn has_switched_on() -> Bool {
  Wires.tap_power called and any Wires.read() returned reading { not reading.is_on() }
}

// Returns the board, and the entry that records its start unless that couldn't be saved.
pub fn start() -> (Board, Entry?) {
  claim never allocates
  claim Wires.tap_power never called, Wires.hold_power never called, Wires.pulse_reset never called
  claim result.0.watch.quiet == 0 and result.0.watch.steady == 0 and result.0.watch.boot is none
  claim result.0.watch.latest is none
    and result.0.countdown is none
    and result.0.heartbeat_resets == 0

  // A restart keeps all that was saved, so it gives back no power cycles. Nor does damage.
  claim storage.load.calls.size == 1
  claim every storage.load() returned contents { carries_on(result.0.memory, contents) }

  // It mends a spoiled copy before it saves anything new, which would put the good one at risk.
  claim before storage.mend(state) { last storage.load returned :saved(found) and state == found }
  claim before storage.save(state) {
    last storage.load returned contents
      and carries_on(state, contents)
      and (contents is not :saved(_) or storage.mend returned true)
  }

  claim never uses storage.Eeprom except [storage.load, storage.mend, storage.save]

  // It goes to work, with the image that it had chosen, unless a save failed.
  claim result.0.has_stood_down == (storage.mend returned false or storage.save returned false)
  claim if not result.0.has_stood_down { is_saved(result.0) and Wires.select called }
  claim before Wires.select(image) {
    last storage.save(state) returned true and image == state.image
  }

  var state = Memory {}, event = Event.first_start, is_mended = true
  match storage.load() {
    :blank => {}
    :damaged => {
      state.cuts = Allowance.exhausted(state.clock)
      state.starts = Allowance.exhausted(state.clock)
      state.stance = :unaware
      event = :memory_lost
    }
    :saved(found) => {
      is_mended = storage.mend(found)
      state = found
      event = :restarted
    }
  }

  entry = Entry { at: u32(state.clock), event, amount: 1 }
  state.history.add(entry)
  if not (is_mended and storage.save(state)) {
    return (Board { memory: state, has_stood_down: true }, none)
  }

  Wires.select(state.image)
  (Board { memory: state }, entry)
}

// Whether `state` is what the EEPROM held, with nothing changed but a record of the start.
spec fn carries_on(state: Memory, contents: Contents) -> Bool {
  spent = Allowance.exhausted(0)
  (kept, event) = match contents {
    :blank => (Memory {}, Event.first_start)
    :damaged => (Memory { cuts: spent, starts: spent, stance: :unaware }, Event.memory_lost)
    :saved(found) => (found, Event.restarted)
  }

  state == Memory { ..kept, history: state.history }
    and state.history.records(kept.history, Entry { at: u32(kept.clock), event, amount: 1 })
}

// Forgets the finished incidents of a board that isn't running. Returns whether it saved, which it
// doesn't if the memory is blank or damaged.
pub fn clear_incidents() -> Bool {
  claim never allocates
  claim never uses storage.Eeprom except [storage.load, storage.mend, storage.save]

  // Nothing else changes, so it gives back no power cycles and undoes no shutdown.
  claim before storage.mend(state) { last storage.load returned :saved(found) and state == found }
  claim before storage.save(state) {
    storage.mend returned true
      and last storage.load returned :saved(found)
      and state == Memory { ..found, incidents: found.incidents.without_finished() }
  }

  claim result == storage.save returned true

  :saved(found) = storage.load() else return false
  storage.mend(found)
    and storage.save(Memory { ..found, incidents: found.incidents.without_finished() })
}

// Returns the entry that it added to the history, if any.
pub fn Board.tick(edit self) -> Entry? {
  claim never allocates
  claim terminates

  // It presses one thing at most, and only what `decide` chose and the EEPROM now holds.
  claim Wires.tap_power.calls.size + Wires.hold_power.calls.size + Wires.pulse_reset.calls.size <= 1
  claim before Wires.hold_power() {
    any Board.decide(board, _) returned some(entry) { cuts_power(entry.event) and is_saved(board) }
  }

  claim before Wires.tap_power() {
    any Board.decide(board, _) returned some(entry) { taps_power(entry.event) and is_saved(board) }
  }

  claim before Wires.pulse_reset() {
    any Board.decide(board, _) returned some(entry) { resets(entry.event) and is_saved(board) }
  }

  // What it has decided and saved, it does. A change of image is made before the reset.
  claim Wires.hold_power called == (result is some(entry) and cuts_power(entry.event))
  claim Wires.tap_power called == (result is some(entry) and taps_power(entry.event))
  claim Wires.pulse_reset called == (result is some(entry) and resets(entry.event))
  claim if result is not none { Wires.select called }
  claim before Wires.select(image) {
    any Board.decide(board, _) returned _ { image == board.memory.image }
  }

  claim before Wires.pulse_reset() { Wires.select called }

  // Only `decide` changes what the board knows, so its rules hold of the whole second, except that
  // the board may go on to see that it has finished a shutdown.
  claim Board.decide.calls.size == if old @has_stood_down { 0 } else { 1 }
  claim before Board.decide(board, reading) {
    board == old self and last Wires.read returned sensed and sensed == reading
  }

  claim if old @has_stood_down { self == old self and result is none }
  claim every Board.decide(_, _) returned decision {
    result == if @has_stood_down and not (storage.save returned true) { none } else { decision }
  }

  claim every Board.decide(board, _) returned _ {
    if finishes(result) and last Wires.read returned reading and not reading.is_on() {
      self == Board {
        ..board,
        memory: with_server_seen_off(board.memory),
        watch: @watch,
        has_stood_down: @has_stood_down,
      }
        and @watch.latest == reading
        and @watch.has_started_over()
        and @watch.boot is none
    } else {
      self == Board { ..board, has_stood_down: @has_stood_down }
    }
  }

  // It saves nothing else, and only gives up if that fails. A new stance is saved at once, even
  // if it makes no entry, and the clock every ten minutes.
  claim before storage.save(state) {
    any Board.decide(board, _) returned decision {
      state == board.memory
        or (finishes(decision)
          and Wires.hold_power called
          and state == with_server_seen_off(board.memory))
    }
  }

  claim @has_stood_down == (old @has_stood_down or storage.save returned false)
  claim if not @has_stood_down {
    is_saved(self)
      == (result is not none or @memory.stance != old @memory.stance or @memory.clock % 600 == 0)
  }

  claim never uses storage.Eeprom except [storage.save]

  if @has_stood_down { return none }
  earlier = @memory.stance
  decision = @decide(Wires.read())
  has_news = decision is not none or @memory.stance != earlier
  if not has_news and @memory.clock % checkpoint_interval != 0 { return none }
  if not storage.save(@memory) {
    @has_stood_down = true
    return none
  }

  entry = try decision
  Wires.select(@memory.image)
  match entry.event {
    :asked | :powered_on | :power_restored => Wires.tap_power()
    :reset | :chose_spare | :chose_main => Wires.pulse_reset()
    :cut => Wires.hold_power()
    :finished_shutdown => {
      Wires.hold_power()
      @confirm_finish(Wires.read())
    }
    else => {}
  }

  entry
}

spec fn is_saved(board: Board) -> Bool {
  last storage.save(state) returned true and state == board.memory
}

spec fn with_server_seen_off(state: Memory) -> Memory { Memory { ..state, stance: :seen_off } }

spec fn cuts_power(event: Event) -> Bool { event is :cut | :finished_shutdown }

spec fn taps_power(event: Event) -> Bool { event is :asked | :powered_on | :power_restored }

spec fn resets(event: Event) -> Bool { event is :reset | :chose_spare | :chose_main }

spec fn presses(decision: Entry?) -> Bool {
  decision?.event is some(event) and (cuts_power(event) or taps_power(event) or resets(event))
}

spec fn finishes(decision: Entry?) -> Bool { decision?.event is some(:finished_shutdown) }

// Makes one second's decision. These are the claims that `tick` needs, and board/rules.stet has the
// rest, rule by rule.
fn Board.decide(edit self, reading: Reading) -> Entry? {
  // Each reading is counted. Only a press starts the counts again, and it gives up on the boot.
  claim @watch.latest == reading
  claim if presses(result) {
    @watch.has_started_over() and @watch.boot is none
  } else {
    @watch.has_counted(old @watch, reading)
  }

  // Each cut and each power-on is within its allowance and is charged to it. Nothing else changes
  // an allowance, and the clock gains one second.
  claim @memory.clock == min(old @memory.clock + 1, allowance.last_time)
  claim is_charged(
    old @memory.cuts,
    @memory.cuts,
    @memory.clock,
    result is some(entry) and cuts_power(entry.event),
  )
  claim is_charged(
    old @memory.starts,
    @memory.starts,
    @memory.clock,
    presses(result) and not reading.is_on(),
  )

  // After 136 years the clock stops, and so no allowance comes back.
  if Time.of(@memory.clock + 1) is some(now) { @memory.clock = now }
  previous = @watch.latest
  @watch.observe(reading)
  entry = try @respond(previous, reading)
  @memory.history.add(entry)
  @memory.incidents.record(entry, @memory.image)
  entry
}

spec fn is_charged(earlier: Allowance, later: Allowance, now: Time, is_used: Bool) -> Bool {
  if is_used { earlier.has_room(now) and later == earlier.spent(now) } else { later == earlier }
}

fn Board.respond(edit self, previous: Reading?, reading: Reading) -> Entry? {
  require @watch.latest == reading

  if reading.is_deliberate() or @memory.stance.is_shut_down() {
    return @follow_shutdown(previous, reading)
  }

  @countdown = none

  // A server that was cut to finish a shutdown looks just like one that has tripped. So a board
  // that has lost its memory only watches a server that it finds on.
  if @memory.stance is :unaware {
    if not reading.is_on() { return @leave_off(reading) }
    @memory.stance = :watching
  }

  if @memory.stance is :found_off {
    return if reading.is_on() { @entry(@resume(), reading) } else { none }
  }

  is_unusual = @memory.tried.anything() or @memory.image is :spare
  match @watch.verdict(@memory.timings.patience(reading.stage(), is_unusual)) {
    :undecided => none
    :healthy => @close_case(reading)
    :slow(symptom) => @excuse(reading, symptom)
    :stuck(symptom) => @intervene(reading, symptom)
    :off => @power_on(reading)
    :off_after_outage => @leave_off(reading)
    :shut_down => never  // That's a sign of a shutdown, which was followed above.
  }
}

// Leaves a server that's off, since the signs of a shutdown may have been wiped or forgotten.
fn Board.leave_off(edit self, reading: Reading) -> Entry {
  @memory.stance = :found_off
  @entry(if reading.code == signals.no_code { :off_after_outage } else { :off_after_loss }, reading)
}

// Goes back to watching a server that the board had left alone.
fn Board.resume(edit self) -> Event {
  @memory.stance = :watching
  :resumed
}

fn Board.entry(
  self,
  event: Event,
  reading: Reading,
  symptom: Symptom? = none,
  amount: u16 = 0,
) -> Entry {
  Entry { at: u32(@memory.clock), event, code: reading.code, symptom, amount }
}

// One wait makes one entry. A server that's off has no symptom.
fn Board.wait_for_limit(edit self, reading: Reading, symptom: Symptom?) -> Entry? {
  if @memory.stance is :at_limit { return none }
  @memory.stance = :at_limit
  @entry(:at_limit, reading, symptom, if symptom is none { 0 } else { @watch.quiet })
}

fn Board.close_case(edit self, reading: Reading) -> Entry? {
  had_trouble =
    @memory.tried.anything() or @memory.stance is :at_limit or @memory.incidents.open() is not none
  @memory.tried = Tried {}
  @memory.stance = :watching
  @excused.fill(false)
  if @watch.steady >= remedy.lasting_health { @heartbeat_resets = 0 }

  boot = @watch.take_boot() else {
    return if had_trouble { @entry(:recovered, reading) } else { none }
  }

  // The spare image may be quite a different system, so it doesn't teach what's usual.
  if @memory.image is :main { @memory.timings.learn(boot) }
  @entry(if had_trouble { :recovered } else { :booted }, reading, amount: @watch.booting)
}

fn Board.excuse(edit self, reading: Reading, symptom: Symptom) -> Entry? {
  if replace(edit @excused[Int(reading.stage())], true) { return none }
  @entry(:waited, reading, symptom, if symptom is :moving { @watch.in_stage } else { @watch.quiet })
}

fn Board.intervene(edit self, reading: Reading, symptom: Symptom) -> Entry? {
  now = @memory.clock
  room = Room { to_cut: @memory.cuts.has_room(now), to_start: @memory.starts.has_room(now) }
  stage = reading.stage()
  chosen = remedy.choose(stage, symptom, @memory.tried, @heartbeat_resets, room)
  event: Event = match chosen {
    :wait => return @wait_for_limit(reading, symptom)
    :ask => :asked
    :reset => :reset
    :cut => {
      @memory.cuts = @memory.cuts.spent(now)
      :cut
    }
    :third_reset | :other_image => {
      @memory.image = if @memory.image is :main { :spare } else { :main }
      if @memory.image is :spare { :chose_spare } else { :chose_main }
    }
  }

  entry = @entry(event, reading, symptom, @watch.quiet)
  @memory.tried = remedy.with_attempt(@memory.tried, chosen)
  @heartbeat_resets = remedy.heartbeat_resets_after(@heartbeat_resets, chosen, stage)
  @memory.stance = if chosen is :ask | :cut { :cycling } else { :watching }
  @start_over()
  entry
}

fn Board.power_on(edit self, reading: Reading) -> Entry? {
  if not @memory.starts.has_room(@memory.clock) { return @wait_for_limit(reading, none) }

  entry = @entry(if @memory.stance is :cycling { :powered_on } else { :power_restored }, reading)
  @memory.starts = @memory.starts.spent(@memory.clock)
  @memory.tried.power_on = true
  @memory.stance = :watching
  @start_over()
  entry
}

fn Board.start_over(edit self) {
  @watch.start_over()
  @excused.fill(false)
}
