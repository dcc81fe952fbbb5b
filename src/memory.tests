import codec

test "any memory reads back as it was saved" (memory: Memory) {
  expect Memory.decode(memory.encode()) == memory
}

// Boards in the field hold this layout, so it mustn't change without a new version.
test "the layout, worked by hand" {
  var memory = Memory {
    clock: 0x01020304,
    cuts: Allowance { free_at: [1, 2, 3] },
    starts: Allowance { free_at: [4, 5, 6] },
    timings: Timings { laps: [20, 4, 12, 300] },
    tried: Tried { reset: true, power_on: true },
    image: :spare,
    stance: :at_limit,
  }

  memory.history.add(Entry { at: 9, event: :reset, code: 0x43, symptom: :silent, amount: 66 })
  expect codec.hex(memory.encode()[..52])
    == [
      "01320201", "04030201", "010000000200000003000000", "040000000500000006000000",
      "140004000c002c01", "00000000", "0900000027434200",
    ].join("")
}

test "a field that's out of range is refused" {
  var record = Memory { clock: 0xFFFFFF }.encode()
  record[each(0, 2, 3, 7, 33, 48)] = 0xFF
  expect Memory.decode(record) is none
}
