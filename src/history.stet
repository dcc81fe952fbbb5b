// The board's latest decisions, in a ring of eight-byte entries.
must not panic

import ./watch { Symptom }

pub const capacity = 16
pub const entry_size = 8

// Events and symptoms are saved by their positions, so add new ones at the end.
pub type Event =
  | first_start
  | restarted
  | memory_lost
  | booted
  | recovered
  | waited
  | asked
  | reset
  | cut
  | chose_spare
  | chose_main
  | powered_on
  | power_restored
  | at_limit
  | shut_down
  | off_after_outage
  | resumed
  | came_back
  | finished_shutdown
  | off_after_loss

pub data Entry {
  at: u32,
  event: Event,
  // The server's progress code at the time.
  code: u8 = 0,
  symptom: Symptom? = none,
  // Seconds, except that `restarted` has a count of restarts. It stops at 65,535.
  amount: u16 = 0,
}

// From the lowest bit: 32 for the time, 5 for the event, 3 for the symptom, 8 for the code and 16
// for the amount.
pub fn Entry.pack(self) -> u64 {
  claim Entry.unpack(result) == self

  symptom = if @symptom is some(known) { Int(known) + 1 } else { 0 }
  u64(@at)
    | (u64(Int(@event)) << 32)
    | (u64(symptom) << 37)
    | (u64(@code) << 40)
    | (u64(@amount) << 48)
}

pub fn Entry.unpack(word: u64) -> Entry? {
  event = try Event.all.get(Int((word >> 32) & 0x1F))
  symptom: Symptom? = match Int((word >> 37) & 7) {
    0 => none
    number => try Symptom.all.get(number - 1)
  }

  Entry { at: u32.wrap(word), event, symptom, code: u8.wrap(word >> 40), amount: u16(word >> 48) }
}

pub type Slot = Int where 0 <= it < capacity

// A ring, so that adding an entry only wears out the bytes of that entry.
pub data History {
  slots: [Entry; capacity] = [Entry { at: 0, event: :first_start }; capacity],
  next: Slot = 0,
  is_full: Bool = false,
}

pub fn History.size(self) -> Int {
  if @is_full { capacity } else { @next }
}

// Position 0 is the oldest entry that's kept.
pub fn History.get(self, position: Slot) -> Entry {
  @slots[if @is_full { (@next + position) % capacity } else { position }]
}

// Whether this is `earlier` with one more entry, less the oldest if there were 16 already.
pub spec fn History.follows(self, earlier: History, entry: Entry) -> Bool {
  dropped = if earlier.size() == 16 { 1 } else { 0 }
  @size() == earlier.size() + 1 - dropped
    and @get(@size() - 1) == entry
    and every i in 0..@size() - 1 { @get(i) == earlier.get(i + dropped) }
}

// The same, except that a restart may just be counted in the newest entry, if that's one too.
pub spec fn History.records(self, earlier: History, entry: Entry) -> Bool {
  @follows(earlier, entry)
    or (entry.event is :restarted and @size() == earlier.size() and every i in 0..@size() {
      was = earlier.get(i)
      if i < @size() - 1 {
        @get(i) == was
      } else {
        was.event is :restarted
          and @get(i) == Entry { ..was, amount: was.amount.saturating_add(entry.amount) }
      }
    })
}

// Restarts in a row share an entry, so that a flaky board doesn't push out what it has tried.
pub fn History.add(edit self, entry: Entry) {
  claim @records(old self, entry)

  edit newest = @slots[(@next + capacity - 1) % capacity]
  if entry.event is :restarted and newest.event is :restarted {
    newest.amount = newest.amount.saturating_add(entry.amount)
    return
  }

  @slots[@next] = entry
  @next = (@next + 1) % capacity
  if @next == 0 { @is_full = true }
}

test "the ring keeps the latest entries, in order" {
  var history = History {}
  for at in 0..3 * capacity {
    history.add(Entry { at: u32(at), event: :reset })
    kept = List.filled_by(history.size(), i => Int(history.get(i).at))
    expect kept == List.filled_by(min(at + 1, capacity), i => max(at + 1 - capacity, 0) + i)
  }
}

test "restarts in a row are counted in one entry" {
  var history = History {}
  for at, event in [Event.restarted, Event.restarted, Event.cut, Event.restarted] {
    history.add(Entry { at: u32(at), event, amount: 1 })
  }

  expect history.size() == 3
  expect history.get(0) == Entry { at: 0, event: :restarted, amount: 2 }
}

expect Entry { at: 7, event: :cut, symptom: :busy, code: 0x43, amount: 0x1234 }.pack()
  == 0x1234_43_48_00000007

expect Entry.unpack(31 << 32) is none
expect Entry.unpack(7 << 37) is none
