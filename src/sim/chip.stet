// A simulated EEPROM, which can wear out, or lose power partway through a write.
import /src/storage { Address, Eeprom, eeprom_size, erased }

// The power fails during the write that comes after `writes` more, which leaves `torn` in its byte.
pub data Brownout { writes: Size, torn: u8 }

pub data Chip {
  bytes: [u8; eeprom_size] = [erased; eeprom_size],
  brownouts: List<Brownout> = [],
  // The byte that was being written when the power failed, until the power is back.
  interrupted: u8? = none,
  is_worn_out: Bool = false,
}

pub Chip is Eeprom {
  // An interrupted write never reads back, so the save fails and the board presses nothing, just as
  // if it had stopped there.
  fn read(self, address: Address) -> u8 {
    if @interrupted is some(byte) { ~byte } else { @bytes[address] }
  }

  fn write(edit self, address: Address, byte: u8) {
    if @interrupted is not none or @is_worn_out { return }
    @bytes[address] = byte
    if @brownouts.first_where(coming => coming.writes == 0) is some(due) {
      @bytes[address] = due.torn
      @interrupted = byte
    }

    @brownouts.retain(coming => coming.writes > 0)
    for edit coming in @brownouts { coming.writes -= 1 }
  }
}
