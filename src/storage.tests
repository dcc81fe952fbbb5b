import ./allowance { Allowance }
import ./board
import ./history { Entry }
import ./old_files
import ./signals { Wires }
import ./sim/chip { Brownout, Chip }
import ./sim/server { Server }

fn memory_at(clock: Int) -> Memory {
  var state = Memory { clock, cuts: Allowance.exhausted(clock) }
  state.history.add(Entry { at: u32(clock), event: :cut })
  state
}

const earlier = memory_at(1000)
const later = memory_at(2_000_000)

// Saves with a brownout on the way, and then gives the chip its power back.
fn try_save(edit eeprom: Chip, state: Memory, brownout: Brownout? = none) -> Bool {
  if brownout is some(coming) { eeprom.brownouts.push(coming) }
  is_saved = with Eeprom = edit eeprom { save(state) }
  eeprom.brownouts.clear()
  eeprom.interrupted = none
  is_saved
}

fn contents(take eeprom: Chip) -> Contents {
  with Eeprom = take eeprom { load() }
}

fn chip_holding(state: Memory) -> Chip {
  var eeprom = Chip {}
  expect try_save(edit eeprom, state)
  eeprom
}

test "what's saved is loaded" (first: Memory, second: Memory) {
  var eeprom = chip_holding(first)
  expect try_save(edit eeprom, second)
  expect contents(eeprom) == :saved(second)
}

test "a new chip is blank until its first copy is whole, and never damaged" {
  for writes in 0..eeprom_size {
    var eeprom = Chip {}
    torn = seal(earlier)[writes % copy_size] ^ 0x5A
    _ = try_save(edit eeprom, earlier, Brownout { writes, torn })
    expect contents(eeprom) == if writes < copy_size { :blank } else { :saved(earlier) }
  }
}

test "losing power at any byte of a save, and of the next start, leaves the old or the new" {
  var finished = 0
  for first_writes in 0..45 {
    for second_writes in 0..65 {
      var eeprom = chip_holding(earlier)
      torn = u8.wrap(first_writes * 37 + second_writes)
      is_saved = try_save(edit eeprom, later, Brownout { writes: first_writes, torn })
      :saved(found) = contents(eeprom) else panic("the memory was lost")
      expect found == later or (found == earlier and not is_saved)

      eeprom.brownouts.push(Brownout { writes: second_writes, torn })
      _ = with Eeprom = edit eeprom, Wires = Server.new() { board.start() }
      eeprom.interrupted = none
      var next = copy found
      next.history.add(Entry { at: u32(found.clock), event: :restarted, amount: 1 })
      :saved(last) = contents(eeprom) else panic("the memory was lost at the next start")
      expect last == found or last == next
      if is_saved and last == next { finished += 1 }
    }
  }

  expect finished > 0  // The loops reach past the last byte of both saves.
}

test "losing power as a version 1 file is carried on loses nothing, even if it has a spoiled copy" {
  var original = Chip {}
  original.bytes.copy_from(each(old_files.version_1_in_trouble(), old_files.version_1_shut_down()))
  :saved(found) = contents(original) else panic("the file didn't open")
  spoiled: Int? = each(none, 9, 9 + copy_size)
  if spoiled is some(address) { original.bytes[address] ^= 0xFF }

  var finished = 0
  for writes in 0..eeprom_size {
    var eeprom = original
    for brownout in [writes, writes % 7] {
      eeprom.brownouts = [Brownout { writes: brownout, torn: 0x5A }]
      _ = with Eeprom = edit eeprom, Wires = Server.new() { board.start() }
      if eeprom.interrupted.take() is none and brownout == writes { finished += 1 }
      :saved(last) = contents(eeprom) else panic("the memory was lost")
      expect last == Memory { ..found, history: last.history }
      kept = List.filled_by(last.history.size(), i => last.history.get(i))
      expect kept.last_where(entry => entry.event is not :restarted)
        == found.history.get(found.history.size() - 1)
    }
  }

  expect finished > 0  // The loop reaches past the last byte of the start.
}

test "no flipped bit loses anything, and one in each copy is noticed" {
  var original = chip_holding(earlier)
  expect try_save(edit original, later)
  for address in 0..eeprom_size {
    for bit in 0..8 {
      var eeprom = original
      eeprom.bytes[address] ^= u8(1) << bit
      expect contents(eeprom) == :saved(later)
      eeprom.bytes[(address + copy_size) % eeprom_size] ^= u8(1) << bit
      expect contents(eeprom) == :damaged
    }
  }
}

test "mending copies the good copy over the other, and never writes to the good one" {
  whole = chip_holding(later)
  spoiled = each(0, copy_size)
  var eeprom = copy whole
  eeprom.bytes[spoiled..spoiled + 10].fill(0xAA)

  // The power would fail at any write beyond those ten.
  eeprom.brownouts.push(Brownout { writes: 10, torn: 0 })
  expect with Eeprom = edit eeprom { not mend(earlier) and mend(later) }
  expect eeprom.bytes == whole.bytes
}

test "a worn-out chip fails the save, and keeps what it had" {
  var eeprom = Chip { ..chip_holding(earlier), is_worn_out: true }
  expect not try_save(edit eeprom, later)
  expect contents(eeprom) == :saved(earlier)
}

test "a save writes only the bytes that changed" with Eeprom = Chip {} {
  expect save(earlier)
  first_writes = Eeprom.write.calls.size
  expect save(Memory { ..earlier, clock: 1001 })
  expect Eeprom.write.calls.size - first_writes == 2 * (1 + 4)
}
