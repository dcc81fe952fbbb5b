// A simulated EEPROM, which can wear out, or lose power partway through a write.
import /src/storage { Address, Eeprom, eeprom_size, erased }

// The power fails during the write that comes after `writes` more, which leaves `torn` in its byte.
pub data Brownout { writes: Size, torn: u8 }

pub data Chip {
  bytes: [u8; eeprom_size] = [erased; eeprom_size],
  brownout: Brownout? = none,
  // The byte that was being written when the power failed, until the power is back.
  interrupted: u8? = none,
  is_worn_out: Bool = false,
}

pub Chip is Eeprom {
  // An interrupted write never reads back, so the save fails and the board presses nothing, just as
  // if it had stopped there.
  fn read(self, address: Address) -> u8 {
    if @interrupted is some(byte) { ~byte } else { @bytes[address] }
  }

  fn write(edit self, address: Address, byte: u8) {
    if @interrupted is not none or @is_worn_out { return }
    @bytes[address] = byte
    coming = @brownout else return
    if coming.writes > 0 {
      @brownout = Brownout { ..coming, writes: coming.writes - 1 }
    } else {
      @bytes[address] = coming.torn
      @brownout = none
      @interrupted = byte
    }
  }
}
