// These tests hold the wires at fixed readings, whatever the board presses.
import ./signals { Image }
import ./sim/chip { Chip }
import ./storage { Eeprom }
import ./timings { Lap, Timings }

type Press = tap | hold | reset
shared type Probe { reading: Reading = up, presses: List<Press> = [], image: Image = :main }

Probe is Wires {
  fn read(self) -> Reading { @reading }
  fn tap_power(edit self) { @presses.push(:tap) }
  fn hold_power(edit self) { @presses.push(:hold) }
  fn pulse_reset(edit self) { @presses.push(:reset) }
  fn select(edit self, image: Image) { @image = image }
}

with Wires = Probe {}, Eeprom = Chip {}

const up = Reading { code: 0xE0, milliamps: 2000, heartbeat: true }

fn on(code: u8) -> Reading { Reading { code, milliamps: 2000 } }

fn off(code: u8) -> Reading { Reading { code, milliamps: 40 } }

fn Board.see(edit self, reading: Reading, seconds: Int) -> List<Event> {
  Wires.reading = reading
  var events = List<Event>()
  for _ in 0..seconds {
    if @tick() is some(entry) { events.push(entry.event) }
  }

  events
}

test "a dead server gets each remedy in turn, until the limit" {
  var board = start().0
  expect board.see(on(0xE0), 3600)
    == [:asked, :reset, :cut, :chose_spare, :cut, :chose_main, :cut, :chose_spare, :at_limit]
  expect Wires.presses == [:tap, :reset, :hold, :reset, :hold, :reset, :hold, :reset]
  expect Wires.image == :spare

  Wires.image = :main
  board = start().0
  expect board.see(on(0xE0), 3600) == [] and Wires.image == :spare
}

test "only a boot that ends in health is learned" {
  var board = start().0
  _ = board.see(up, 1) + board.see(on(0x01), 50) + board.see(up, 200)
  expect board.see(on(0xE0), 120) == [:asked]
  expect board.see(up, 400) == [:recovered] and board.memory.timings.laps == [0, 0, 0, 0]

  _ = board.see(on(0x01), 20) + board.see(on(0x40), 12)
  expect board.see(up, 400) == [:booted] and board.memory.timings.laps == [20, 0, 12, 0]
  expect start().0.memory.timings.laps == [20, 0, 12, 0]
}

test "a deliberate shutdown is remembered until the server is seen on again" {
  var board = start().0
  expect board.see(on(0xF8), 1000) == [:shut_down]
  board = start().0
  expect board.see(off(0xE0), 1000) == []
  expect board.see(on(0x01), 1) == [:resumed] and Wires.presses == []
  expect board.see(off(0x01), 31) == [:power_restored] and Wires.presses == [:tap]
}

test "the codes of a reboot don't end a deliberate shutdown, since they may be part of it" {
  var board = start().0
  expect board.see(on(0xF8), 1) + board.see(on(0xF0), 1000) + board.see(off(0xF7), 1000)
    == [:shut_down]
}

test "a server that's off for no known reason is left off" {
  var board = start().0
  expect board.see(off(signals.no_code), 1000) == [:off_after_outage] and Wires.presses == []
}

test "a board that can't save presses nothing" {
  var board = start().0
  Eeprom.is_worn_out = true
  expect board.see(on(0xE0), 1000) == [] and board.has_stood_down and Wires.presses == []
}

test "a board whose memory is damaged waits a day before it switches anything on" {
  Eeprom.bytes.fill(0)
  (started, entry) = start()
  expect entry?.event == :memory_lost
  var board = copy started
  expect board.see(up, 1) + board.see(off(0xE0), allowance.day - 2) == [:at_limit]
  expect board.see(off(0xE0), 1) == [:power_restored]
}

test "after a lost memory and a restart, signs of a shutdown or an outage make their own entries" {
  (reading, events) = each(
    (off(0xE0), [Event.off_after_loss]),
    (off(0xFF), [Event.shut_down]),
    (Reading { ..off(0xE0), pressed_by_hand: true }, [Event.shut_down]),
    (off(signals.no_code), [Event.off_after_outage]),
    (on(0xF8), [Event.shut_down]),
  )

  Eeprom.bytes.fill(0)
  _ = start()
  var board = start().0
  expect board.see(reading, 100) == events[..]
}

test "when the clock runs out, the limit still holds" {
  expect storage.save(Memory { clock: allowance.last_time - 10 })
  var board = start().0
  expect board.see(off(0xE0), 2 * allowance.day)
    == [:power_restored, :power_restored, :power_restored, :at_limit]
}

test "a restart sets the clock back by less than ten minutes" {
  seconds = each(599, 600, 1199, 1200)
  var board = start().0
  expect board.see(up, seconds) == []
  expect start().0.memory.clock == seconds / 600 * 600
}

test "a recovery gives back no power cycles" {
  var board = start().0
  for _ in 0..3 {
    expect board.see(on(0x01), 1300) == [:reset, :cut]
    expect board.see(up, 400) == [:recovered]
  }

  expect board.see(on(0x01), 1300) == [:reset, :at_limit]
}

test "a restart keeps all that was saved" (saved: Memory) {
  expect storage.save(saved)
  state = start().0.memory
  expect state == Memory { ..saved, history: state.history } and Wires.image == saved.image
}

test "clearing changes only the incidents, in both copies" (saved: Memory) {
  expect storage.save(saved) and clear_incidents()
  Eeprom.bytes[each(0, 256)] ^= 1
  :saved(state) = storage.load() else panic("the memory was lost")
  expect state == Memory { ..saved, incidents: state.incidents }

  last = saved.incidents.slots[..saved.incidents.size()].last_items(1)
  still_open = last.filter(incident => incident.ending is :open)
  expect state.incidents.slots[..state.incidents.size()] == still_open
  expect state.incidents.time_at(state.clock) == still_open.sum(one => state.clock - one.cause.at)
}

// Returns the seconds from the start of this reading to the board's first press.
fn Board.wait_on(edit self, reading: Reading) -> Int {
  earlier = Wires.presses.size
  _ = @see(reading, 1)
  for seconds in 1..10_000 {
    _ = @see(reading, 1)
    if Wires.presses.size > earlier { return seconds }
  }

  panic("nothing was pressed")
}

fn board_with(laps: [Lap; 4], image: Image = :main) -> Board {
  expect storage.save(Memory { timings: Timings { laps }, image })
  start().0
}

fn first_wait(code: u8, image: Image) -> Int {
  var board = board_with([20, 0, 12, 400], image)
  board.wait_on(on(code))
}

test first_wait {
  0x01, :main  => 90
  0x20, :main  => 600
  0x40, :main  => 66
  0x60, :main  => 3600
  0xD0, :main  => 1230
  0xE0, :main  => 120
  0xF0, :main  => 300
  0x01, :spare => 600
  0xD0, :spare => 1230
}

test "a second attempt gets ten minutes" {
  var board = board_with([20, 4, 12, 25])
  expect board.wait_on(on(0x40)) == 66
  expect board.wait_on(on(0x01)) == 600
}
