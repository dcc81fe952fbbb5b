// Keeps the board's memory in a 512-byte EEPROM, as two equal copies that each end in a CRC-32.
//
// A save finishes the first copy before it touches the second, so a loss of power spoils one at
// most. The copies are mirrors and don't take turns, because falling back to an older one after a
// bit had flipped could forget a power cycle.
must not panic

import crc
import ./memory { Memory, record_size }

pub const eeprom_size = 512
pub const erased: u8 = 0xFF
const copy_size = 256

pub type Address = Int where 0 <= it < eeprom_size
type Offset = Int where it == 0 or it == copy_size
type Block = [u8; copy_size]

pub port Eeprom {
  read(address: Address) -> u8

  // If the power fails meanwhile, this byte may be left with any value.
  write(address: Address, byte: u8)
}

pub type Contents = blank | damaged | saved(Memory)

pub fn load() -> Contents {
  claim Eeprom.write never called
  claim any read_block(start) returned first {
    start == 0 and any read_block(offset) returned second {
      offset == 256 and result == contents_of(first, second)
    }
  }

  contents_of(read_block(0), read_block(copy_size))
}

fn contents_of(first: Block, second: Block) -> Contents {
  claim if result is :blank {
    every byte in second { byte == 0xFF }
  }

  if open(first) is some(state) { return :saved(state) }
  if open(second) is some(state) { return :saved(state) }

  // If the second copy was never written then no save has finished, so nothing was ever pressed.
  if second.all(byte => byte == erased) { :blank } else { :damaged }
}

// Makes both copies the same as the one that holds `state`, which `load` has just returned, and
// returns whether they read back. It copies the bytes, since saving a memory that's in version 1 of
// the layout would rewrite the good copy while the other was still spoiled.
pub fn mend(state: Memory) -> Bool {
  claim before Eeprom.write(address, byte) {
    any read_block(offset) returned good {
      open(good) == state and byte == good[address % 256] and (address < 256) != (offset == 0)
    }
  }

  claim if result {
    any read_block(_) returned good {
      open(good) == state and has_read_back(0, good) and has_read_back(256, good)
    }
  }

  // It only fails if the chip doesn't take a byte, or has lost the memory since it was loaded.
  claim if not result {
    write_block returned false
      or (read_block(0) called
        and read_block(256) called
        and every read_block(_) returned block { open(block) != state })
  }

  first = read_block(0)
  if open(first) == state { return write_block(copy_size, first) }
  second = read_block(copy_size)
  open(second) == state and write_block(0, second)
}

// Returns whether both copies read back correctly. After a `load`, call `mend` first, or a loss of
// power could spoil the only good copy.
pub fn save(state: Memory) -> Bool {
  // The second copy isn't touched until all of the first has read back.
  claim before Eeprom.write(address, byte) {
    byte == seal(state)[address % 256] and (address < 256 or has_read_back(0, seal(state)))
  }

  claim if result {
    has_read_back(0, seal(state)) and has_read_back(256, seal(state))
  }

  // It only fails if the chip doesn't take a byte.
  claim if not result {
    last Eeprom.read(address) returned byte
      and byte != seal(state)[address % 256]
      and Eeprom.write(address) called
  }

  block = seal(state)
  write_block(0, block) and write_block(copy_size, block)
}

spec fn has_read_back(offset: Offset, block: Block) -> Bool {
  every i in 0..256 { was_read(offset + i, block[i]) }
}

spec fn was_read(address: Int, byte: u8) -> Bool {
  any Eeprom.read(at) returned found { at == address and found == byte }
}

// One whole copy is enough, whatever a loss of power has left in the other, as long as a first copy
// that's half written fails its check.
pub proof fn one_copy_is_enough(state: Memory, other: Block) {
  claim contents_of(seal(state), other) == :saved(state)
  claim if open(other) is none { contents_of(other, seal(state)) == :saved(state) }
}

// Damage to any one byte of a copy is noticed. So it loses nothing, and damage to both copies is
// never taken for a new chip.
pub proof fn a_damaged_byte_is_noticed(state: Memory, first: Block, second: Block, i: Int, j: Int) {
  require differs_only_at(first, seal(state), i), differs_only_at(second, seal(state), j)

  claim contents_of(first, seal(state)) == :saved(state)
  claim contents_of(first, second) == :damaged

  // Neither copy can be opened.
  fails_check(first, seal(state), i)
  fails_check(second, seal(state), j)

  // The layout's version and the byte with the history's place are never erased, and one is intact.
  prove second[0] != erased or second[3] != erased
}

proof fn fails_check(damaged: Block, block: Block, at: Int) {
  require passes_check(block), differs_only_at(damaged, block, at)

  claim not passes_check(damaged)

  if at < 252 { crc.crc32_shows_change(0, block[..252], at, damaged[at]) }
}

spec fn passes_check(block: Block) -> Bool { crc.crc32_of(0, block[..252]) == block.load_le32(252) }

spec fn differs_only_at(damaged: Block, block: Block, at: Int) -> Bool {
  0 <= at < 256 and every i in 0..256 { (damaged[i] != block[i]) == (i == at) }
}

fn seal(state: Memory) -> Block {
  claim open(result) == state
  claim passes_check(result) and result[0] != erased and result[3] != erased

  var block = [u8(0); copy_size]
  block[..record_size].copy_from(state.encode())
  block.store_le32(record_size, crc.crc32(0, block[..record_size]))
  block
}

fn open(block: Block) -> Memory? {
  claim if not passes_check(block) { result is none }

  var record = [u8(0); record_size]
  record.copy_from(block[..record_size])
  if crc.crc32(0, record) != block.load_le32(record_size) { return none }
  Memory.decode(record)
}

fn read_block(offset: Offset) -> Block {
  claim has_read_back(offset, result)

  var block = [u8(0); copy_size]
  for i in 0..copy_size { block[i] = Eeprom.read(offset + i) }
  block
}

// Skips the bytes that are already right, since each write wears the chip.
fn write_block(offset: Offset, block: Block) -> Bool {
  claim before Eeprom.write(address, byte) {
    offset <= address < offset + 256 and byte == block[address - offset]
  }

  claim if result { has_read_back(offset, block) }
  claim if not result {
    last Eeprom.read(address) returned byte
      and byte != block[address % 256]
      and Eeprom.write(address) called
  }

  for i, byte in block {
    if Eeprom.read(offset + i) == byte { continue }
    Eeprom.write(offset + i, byte)
    if Eeprom.read(offset + i) != byte { return false }
  }

  true
}
