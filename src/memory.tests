import codec
import ./history { Event }

test "any memory reads back as it was saved" (memory: Memory) {
  expect Memory.decode(memory.encode()) == memory
}

// Boards in the field hold this layout, so it mustn't change without a new version.
test "the layout, worked by hand" {
  var memory = Memory {
    clock: 0x01020304,
    cuts: Allowance { free_at: [1, 2, 3] },
    starts: Allowance { free_at: [4, 5, 6] },
    timings: Timings { laps: [20, 4, 12, 300] },
    tried: Tried { reset: true, power_on: true },
    image: :spare,
    stance: :at_limit,
  }

  memory.history.add(Entry { at: 9, event: :reset, code: 0x43, symptom: :silent, amount: 66 })
  expect codec.hex(memory.encode()[..52])
    == [
      "02320201", "04030201", "010000000200000003000000", "040000000500000006000000",
      "140004000c002c01", "00000000", "0900000027434200",
    ].join("")
}

fn with_two_incidents() -> Memory {
  var memory = Memory { clock: 0x1000 }
  for at, event in [Event.asked, :reset, :chose_spare, :cut, :cut, :cut, :recovered] {
    memory.incidents.record(Entry { at: u32(0x100 + at), event, code: 0xE0, amount: 120 }, :spare)
  }

  memory.incidents.record(Entry { at: 0x200, event: :power_restored }, :spare)
  memory
}

test "the layout of incidents, worked by hand" {
  expect codec.hex(with_two_incidents().encode()[172..214])
    == [
      "0200", "06000000", "0001000006e07800", "06000000", "0102030001", "02",
      "000200000c000000", "00000000", "0000000100", "00",
    ].join("")
}

test "a field that's out of range is refused" {
  var record = Memory { clock: 0xFFFFFF }.encode()
  record[each(0, 2, 3, 7, 33, 48, 177, 182, 195)] = 0xFF
  expect Memory.decode(record) is none
}

test "incidents that couldn't have happened are refused" {
  var record = with_two_incidents().encode()
  match each(0..3) {
    0 => record[195] = 0                   // Both are open.
    1 => record.store_le32(4, 0x1FF)       // The second begins after the last saved time.
    else => record.store_le32(174, 0x201)  // The first took longer than there was time for.
  }

  expect Memory.decode(record) is none
}

test "a version 1 record gives its latest 16 entries and all the rest, wherever its ring stood" (
  saved: Memory,
) {
  for count in 0..60 {
    var record = saved.encode()
    record[0] = 1
    record[3] = u8(count % 26) | if count >= 26 { 0x80 } else { 0 }
    record[44..].fill(0)
    entries = List.filled_by(count, at => Entry { at: u32(at), event: :waited })
    for i, entry in entries { record.store_le64(44 + i % 26 * 8, entry.pack()) }

    var latest = History {}
    for entry in entries.last_items(16) { latest.add(entry) }
    expect Memory.decode(record) == Memory { ..saved, history: latest, incidents: Incidents {} }
  }
}
