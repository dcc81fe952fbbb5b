import codec

test "any memory reads back as it was saved" (memory: Memory) {
  expect Memory.decode(memory.encode()) == memory
}

// Boards in the field hold this layout, so it mustn't change without a new version.
test "the layout, worked by hand" {
  var memory = Memory {
    clock: 0x01020304,
    cuts: Allowance { free_at: [1, 2, 3] },
    starts: Allowance { free_at: [4, 5, 6] },
    timings: Timings { laps: [20, 4, 12, 300] },
    tried: Tried { reset: true, power_on: true },
    image: :spare,
    stance: :at_limit,
  }

  memory.history.add(Entry { at: 9, event: :reset, code: 0x43, symptom: :silent, amount: 66 })
  expect codec.hex(memory.encode()[..52])
    == [
      "02320201", "04030201", "010000000200000003000000", "040000000500000006000000",
      "140004000c002c01", "00000000", "0900000027434200",
    ].join("")
}

test "a field that's out of range is refused" {
  var record = Memory { clock: 0xFFFFFF }.encode()
  record[each(0, 2, 3, 7, 33, 48)] = 0xFF
  expect Memory.decode(record) is none
}

test "a version 1 record gives its latest 16 entries and all the rest, wherever its ring stood" (
  saved: Memory,
) {
  for count in 0..60 {
    var record = saved.encode()
    record[0] = 1
    record[3] = u8(count % 26) | if count >= 26 { 0x80 } else { 0 }
    record[44..].fill(0)
    entries = List.filled_by(count, at => Entry { at: u32(at), event: :waited })
    for i, entry in entries { record.store_le64(44 + i % 26 * 8, entry.pack()) }

    var latest = History {}
    for entry in entries.last_items(16) { latest.add(entry) }
    expect Memory.decode(record) == Memory { ..saved, history: latest }
  }
}
