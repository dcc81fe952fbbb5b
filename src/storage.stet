// Keeps the board's memory in a 512-byte EEPROM, as two equal copies that each end in a CRC-32.
//
// A save finishes the first copy before it touches the second, so a loss of power spoils one at
// most. The copies are mirrors and don't take turns, because falling back to an older one after a
// bit had flipped could forget a power cycle.
must not panic

import crc
import ./memory { Memory, record_size }

pub const eeprom_size = 512
pub const erased: u8 = 0xFF
const copy_size = 256

pub type Address = Int where 0 <= it < eeprom_size
type Offset = Int where it == 0 or it == copy_size
type Block = [u8; copy_size]

pub port Eeprom {
  read(address: Address) -> u8

  // If the power fails meanwhile, this byte may be left with any value.
  write(address: Address, byte: u8)
}

pub type Contents = blank | damaged | saved(Memory)

pub fn load() -> Contents {
  if open(read_block(0)) is some(first) { return :saved(first) }
  second_block = read_block(copy_size)
  if open(second_block) is some(second) { return :saved(second) }

  // If the second copy was never written then no save has finished, so nothing was ever pressed.
  if second_block.all(byte => byte == erased) { :blank } else { :damaged }
}

// Returns whether both copies read back correctly. After a `load`, save what it returned before
// saving anything new: that mends a spoiled copy without putting the good one at risk.
pub fn save(state: Memory) -> Bool {
  block = seal(state)
  write_block(0, block) and write_block(copy_size, block)
}

fn seal(state: Memory) -> Block {
  var block = [u8(0); copy_size]
  block[..record_size].copy_from(state.encode())
  block.store_le32(record_size, crc.crc32(0, block[..record_size]))
  block
}

fn open(block: Block) -> Memory? {
  var record = [u8(0); record_size]
  record.copy_from(block[..record_size])
  if crc.crc32(0, record) != block.load_le32(record_size) { return none }
  Memory.decode(record)
}

fn read_block(offset: Offset) -> Block {
  var block = [u8(0); copy_size]
  for i in 0..copy_size { block[i] = Eeprom.read(offset + i) }
  block
}

// Skips the bytes that are already right, since each write wears the chip.
fn write_block(offset: Offset, block: Block) -> Bool {
  for i, byte in block {
    if Eeprom.read(offset + i) == byte { continue }
    Eeprom.write(offset + i, byte)
    if Eeprom.read(offset + i) != byte { return false }
  }

  true
}
