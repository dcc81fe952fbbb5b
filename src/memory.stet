// All that the board remembers across a restart, and its layout in 252 bytes. Numbers are little
// endian.
//
//   offset  size
//        0     1  the layout's version, which is 2
//        1     1  bits 0 to 4: the remedies tried. Bit 5: the spare image is selected
//        2     1  the stance
//        3     1  bits 0 to 6: the history's next slot. Bit 7: it's full
//        4     4  the clock
//        8    12  the allowance of power cuts
//       20    12  the allowance of power-ons
//       32     8  the learned timings
//       40     4  unused
//       44   128  the history's slots
//      172     2  the count of incidents
//      174     4  the time that the finished ones took
//      178    72  the slots of four incidents, which each have:
//                   8  the first entry
//                   4  the length
//                   5  the counts of requests, resets, cuts, power-ons and changes of image
//                   1  the ending
//      250     2  unused
//
// Version 1 is still read. It has no incidents, and its history's 26 slots fill their place.
//
// An early version 2 file has the layout above, but is from before the stances `going_down` and
// `unaware`. Like version 1, it has `seen_off` for a shutdown that's still going down, and nothing
// to show that a board which lost its memory has yet to see the server on.
must not panic

import ./allowance { Allowance, Time }
import ./history { Entry, History, Slot }
import ./incidents { Counts, Ending, Incident, Incidents }
import ./signals { Image }
import ./timings { Lap, Timings }

pub const record_size = 252
pub type Record = [u8; record_size]

const version = 2
const version_1_capacity = 26
const slots_offset = 44
const incidents_offset = 178
const incident_size = 18

// What the board has tried since the server was last healthy.
pub data Tried {
  asking: Bool = false,
  reset: Bool = false,
  cut: Bool = false,
  other_image: Bool = false,
  power_on: Bool = false,
}

pub fn Tried.anything(self) -> Bool { self != Tried {} }

// Stances are saved by their positions, so add new ones at the end.
pub type Stance =
  | watching
  | cycling     // the board has tried to take the server down, and means to start it again
  | at_limit    // it's waiting for the limit on power cycles
  | seen_off    // a person shut the server down, and the board has seen it off
  | found_off   // the board found it off after an outage or a lost memory, and can't tell why
  | came_back   // a person shut the server down, but it restarted instead of switching off
  | finishing   // it came back, and the board has saved a cut but hasn't yet seen it go off
  | going_down  // a person shut the server down, and the board hasn't yet seen how that ends
  | unaware     // the board has lost its memory, and hasn't seen the server on or off since

// The owner has shut the server down, and the board hasn't gone back to watching it.
pub fn Stance.is_shut_down(self) -> Bool { @is_unfinished() or self is :seen_off }

// Nor has the board seen the server off since.
pub fn Stance.is_unfinished(self) -> Bool { self is :going_down or @has_come_back() }

// The server came back, whether or not the board has since saved a cut.
pub fn Stance.has_come_back(self) -> Bool { self is :came_back | :finishing }

pub data Memory {
  // The board has no calendar. This counts the seconds that it has been awake, and goes back to its
  // saved value after a restart, so it never runs ahead of real time.
  clock: Time = 0,
  cuts: Allowance = Allowance {},
  starts: Allowance = Allowance {},
  timings: Timings = Timings {},
  tried: Tried = Tried {},
  image: Image = :main,
  stance: Stance = :watching,
  history: History = History {},
  incidents: Incidents = Incidents {},
} where incidents.fit_before(clock)

pub fn Memory.encode(self) -> Record {
  claim is_laid_out(result, self)

  var record = [u8(0); record_size]
  for slot in 0..history.capacity {
    invariant every done in 0..slot {
      Entry.unpack(record.load_le64(44 + 8 * done)) == @history.slots[done]
    }

    record.store_le64(slots_offset + slot * history.entry_size, @history.slots[slot].pack())
  }

  record.store_le16(172, @incidents.count)
  record.store_le32(174, @incidents.finished_time)
  for slot, incident in @incidents.slots {
    store_incident(edit record, incidents_offset + slot * incident_size, incident)
  }

  record[0] = version
  record[1] = bit(@tried.asking, 0)
    | bit(@tried.reset, 1)
    | bit(@tried.cut, 2)
    | bit(@tried.other_image, 3)
    | bit(@tried.power_on, 4)
    | bit(@image is :spare, 5)
  record[2] = u8(Int(@stance))
  record[3] = u8(@history.next) | bit(@history.is_full, 7)
  for i in 0..4 { record.store_le16(32 + 2 * i, u16(@timings.laps[i])) }
  record.store_le32(4, u32(@clock))
  store_allowance(edit record, 8, @cuts)
  store_allowance(edit record, 20, @starts)
  record
}

// Returns none if any field is out of its range.
pub fn Memory.decode(record: Record) -> Memory? {
  claim if result is some(decoded) {
    is_laid_out(record, decoded) or is_laid_out_as_version_1(record, decoded)
  }

  claim every saved: Memory {
    if is_laid_out(record, saved) or is_laid_out_as_version_1(record, saved) { result == saved }
  }

  is_version_1 = record[0] == 1
  if record[0] != version and not is_version_1 { return none }
  clock = try Time.of(record.load_le32(4))
  kept = if is_version_1 { Incidents {} } else { try incidents_in(record) }
  if not kept.fit_before(clock) { return none }

  flags = record[1]
  var memory = Memory {
    clock,
    cuts: allowance_at(record, 8),
    starts: allowance_at(record, 20),
    tried: Tried {
      asking: has_bit(flags, 0),
      reset: has_bit(flags, 1),
      cut: has_bit(flags, 2),
      other_image: has_bit(flags, 3),
      power_on: has_bit(flags, 4),
    },
    image: if has_bit(flags, 5) { :spare } else { :main },
    stance: try Stance.all.get(record[2]),
    history: try if is_version_1 { version_1_history_in(record) } else { history_in(record) },
    incidents: kept,
  }

  for i in 0..4 {
    memory.timings.laps[i] = try Lap.of(record.load_le16(32 + 2 * i))
  }

  memory
}

fn history_in(record: Record) -> History? {
  claim if result is some(found) { has_history(record, found) }
  claim every saved: History {
    if has_history(record, saved) { result == saved }
  }

  var ring = History { next: try Slot.of(record[3] & 0x7F), is_full: has_bit(record[3], 7) }
  for slot in 0..history.capacity { ring.slots[slot] = try entry_at(record, slot) }
  ring
}

// Keeps as many of the latest entries as now fit.
fn version_1_history_in(record: Record) -> History? {
  claim if result is some(found) { has_version_1_history(record, found) }
  claim every saved: History {
    if has_version_1_history(record, saved) { result == saved }
  }

  next = Int(record[3] & 0x7F)
  if next >= version_1_capacity { return none }
  kept = min(if has_bit(record[3], 7) { version_1_capacity } else { next }, history.capacity)
  var ring = History { next: kept % history.capacity, is_full: kept == history.capacity }
  for slot in 0..kept {
    ring.slots[slot] =
      try entry_at(record, (next - kept + slot + version_1_capacity) % version_1_capacity)
  }

  ring
}

fn entry_at(record: Record, slot: Int) -> Entry? {
  require 0 <= slot < version_1_capacity

  Entry.unpack(record.load_le64(slots_offset + slot * history.entry_size))
}

fn incidents_in(record: Record) -> Incidents? {
  claim if result is some(found) { has_incidents(record, found) }
  claim every saved: Incidents {
    if has_incidents(record, saved) { result == saved }
  }

  var kept = Incidents { count: record.load_le16(172), finished_time: record.load_le32(174) }
  for slot in 0..incidents.capacity {
    kept.slots[slot] = try incident_at(record, incidents_offset + slot * incident_size)
  }

  kept
}

// Every memory reads back just as it was saved.
pub proof fn reads_back(memory: Memory) { claim Memory.decode(memory.encode()) == memory }

// Whether these bytes stand for this memory, by the layout above.
spec fn is_laid_out(record: Record, memory: Memory) -> Bool {
  record[0] == 2
    and has_settings(record, memory)
    and has_history(record, memory.history)
    and has_incidents(record, memory.incidents)
}

// The same for version 1, of which only the latest 16 entries are kept.
spec fn is_laid_out_as_version_1(record: Record, memory: Memory) -> Bool {
  record[0] == 1
    and has_settings(record, memory)
    and has_version_1_history(record, memory.history)
    and memory.incidents == Incidents {}
}

// The part that both versions share.
spec fn has_settings(record: Record, memory: Memory) -> Bool {
  flags = record[1]
  has_bit(flags, 0) == memory.tried.asking
    and has_bit(flags, 1) == memory.tried.reset
    and has_bit(flags, 2) == memory.tried.cut
    and has_bit(flags, 3) == memory.tried.other_image
    and has_bit(flags, 4) == memory.tried.power_on
    and has_bit(flags, 5) == (memory.image is :spare)
    and record[2] == Int(memory.stance)
    and record.load_le32(4) == memory.clock
    and allowance_at(record, 8) == memory.cuts
    and allowance_at(record, 20) == memory.starts
    and every i in 0..4 { record.load_le16(32 + 2 * i) == memory.timings.laps[i] }
}

spec fn has_history(record: Record, ring: History) -> Bool {
  record[3] & 0x7F == ring.next and has_bit(record[3], 7) == ring.is_full and every slot in 0..16 {
    Entry.unpack(record.load_le64(44 + 8 * slot)) == ring.slots[slot]
  }
}

spec fn has_version_1_history(record: Record, ring: History) -> Bool {
  next = Int(record[3] & 0x7F)
  size = if has_bit(record[3], 7) or next >= 16 { 16 } else { next }
  next < 26 and ring.next == size % 16 and ring.is_full == (size == 16) and every i in 0..16 {
    if i < size {
      Entry.unpack(record.load_le64(44 + 8 * ((next + 26 - size + i) % 26))) == ring.slots[i]
    } else {
      ring.slots[i] == Entry { at: 0, event: :first_start }
    }
  }
}

spec fn has_incidents(record: Record, kept: Incidents) -> Bool {
  record.load_le16(172) == kept.count
    and record.load_le32(174) == kept.finished_time
    and every slot in 0..4 { incident_at(record, 178 + 18 * slot) == kept.slots[slot] }
}

fn store_incident(edit record: Record, at: Int, stored: Incident) {
  require 0 <= at <= record_size - incident_size

  record.store_le64(at, stored.cause.pack())
  record.store_le32(at + 8, stored.length)
  record[at + 12] = stored.counts.requests
  record[at + 13] = stored.counts.resets
  record[at + 14] = stored.counts.cuts
  record[at + 15] = stored.counts.starts
  record[at + 16] = stored.counts.image_changes
  record[at + 17] = u8(Int(stored.ending))
}

fn incident_at(record: Record, at: Int) -> Incident? {
  require 0 <= at <= record_size - incident_size

  Incident {
    cause: try Entry.unpack(record.load_le64(at)),
    length: record.load_le32(at + 8),
    counts: Counts {
      requests: record[at + 12],
      resets: record[at + 13],
      cuts: record[at + 14],
      starts: record[at + 15],
      image_changes: record[at + 16],
    },
    ending: try Ending.all.get(record[at + 17]),
  }
}

fn store_allowance(edit record: Record, at: Int, stored: Allowance) {
  require 0 <= at <= record_size - 12

  record.store_le32(at, stored.free_at[0])
  record.store_le32(at + 4, stored.free_at[1])
  record.store_le32(at + 8, stored.free_at[2])
}

fn allowance_at(record: Record, at: Int) -> Allowance {
  require 0 <= at <= record_size - 12

  Allowance { free_at: [record.load_le32(at), record.load_le32(at + 4), record.load_le32(at + 8)] }
}

type Bit = Int where 0 <= it < 8

fn bit(is_set: Bool, position: Bit) -> u8 {
  if is_set { u8(1) << position } else { 0 }
}

fn has_bit(byte: u8, position: Bit) -> Bool { (byte >> position) & 1 == 1 }
