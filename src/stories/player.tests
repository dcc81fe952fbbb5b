// Plays a scenario on the bench, for the tests in this folder and in src/sim/.
import /src/history { Event }
import /src/memory { Memory }
import /src/sim/bench { Bench }
import /src/sim/chip { Chip }
import /src/sim/scenario
import /src/sim/server { Status }
import /src/storage { Contents, Eeprom }

// Two shutdowns that never end by themselves. In the second, the server comes back and then hangs.
pub const hangs = "1h stall halting; 1h shutdown"
pub const comes_back = "1h loop main halting; 1h break main kernel; 1h shutdown"

// Returns the bench as the scenario left it, and the timeline. Lines are separated by semicolons.
pub fn play(lines: Str) -> (Bench, Text) {
  var bench = Bench.new(Chip {}), text = ""
  bench.play(scenario.parse(lines.replace(";", "\n")), line => text.add(line))
  (bench, text)
}

pub fn played(lines: Str) -> Bench { play(lines).0 }

pub fn timeline(lines: Str) -> Text { play(lines).1 }

pub fn contents_of(bench: Bench) -> Contents {
  with Eeprom = copy bench.chip { storage.load() }
}

pub fn memory_of(bench: Bench) -> Memory {
  :saved(state) = contents_of(bench) else panic("nothing was saved")
  state
}

// What the board recorded after its first start.
pub fn events_of(bench: Bench) -> List<Event> {
  kept = memory_of(bench).history
  List.filled_by(kept.size() - 1, i => kept.get(i + 1).event)
}

pub fn expect_story(lines: Str, events: [Event], status: Status = :running) {
  bench = played(lines)
  expect events_of(bench) == events
  expect bench.server.status() == status
}
