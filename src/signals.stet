// What the board can sense of the server, and what it can do to it.
must not panic

// The parts of the server's life. Each has a range of progress codes, which rise as it boots.
pub table Stage | first_code: u8 | last_code: u8 | title: Str {
  firmware      | 0x00           | 0x1F          | "the firmware"
  loader        | 0x20           | 0x3F          | "the boot loader"
  kernel        | 0x40           | 0x5F          | "the kernel"
  disk_check    | 0x60           | 0xCF          | "the disk check"
  services      | 0xD0           | 0xDF          | "the start of services"
  running       | 0xE0           | 0xEF          | "normal running"
  stopping      | 0xF0           | 0xF7          | "the shutdown"
  halting       | 0xF8           | 0xFF          | "the owner's shutdown"
}

// The code latch runs on standby power, so it keeps the last code while the server is off. It only
// holds this one after a mains outage.
pub const no_code: u8 = 0

// A server that's off draws less than this.
const min_running_milliamps = 300

// A change this large from one second to the next is work, such as a disk seeking, and not noise.
const min_swing_milliamps = 150

pub data Reading {
  code: u8,
  milliamps: u16,
  // Whether the heartbeat line pulsed in the last second.
  heartbeat: Bool = false,
  // Whether someone has pressed the case's own button since the server came on. This is latched
  // like the code.
  pressed_by_hand: Bool = false,
}

pub type Image = main | spare

pub port Wires {
  read() -> Reading

  // Starts a server that's off, and asks one that's on to shut down.
  tap_power()

  // Cuts the server's power.
  hold_power()
  pulse_reset()

  // Chooses the image that later boots will use.
  select(image: Image)
}

pub fn stage_of(code: u8) -> Stage {
  claim result.first_code <= code <= result.last_code

  match code {
    0x00..=0x1F => :firmware
    0x20..=0x3F => :loader
    0x40..=0x5F => :kernel
    0x60..=0xCF => :disk_check
    0xD0..=0xDF => :services
    0xE0..=0xEF => :running
    0xF0..=0xF7 => :stopping
    0xF8..=0xFF => :halting
  }
}

pub fn Reading.stage(self) -> Stage { stage_of(@code) }

pub fn Reading.is_on(self) -> Bool {
  claim result == (@milliamps >= 300)

  @milliamps >= min_running_milliamps
}

// Whether a person is shutting the server down, or has done so.
pub fn Reading.is_deliberate(self) -> Bool {
  claim result == (@pressed_by_hand or @code >= 0xF8)

  @pressed_by_hand or @stage() is :halting
}

pub fn Reading.swings_from(self, previous: Reading) -> Bool {
  (Int(@milliamps) - Int(previous.milliamps)).abs() >= min_swing_milliamps
}

test "a shutdown is deliberate if the owner typed it or pressed the button" {
  expect Reading { code: 0xF8, milliamps: 40 }.is_deliberate()
  expect Reading { code: 0xE0, milliamps: 40, pressed_by_hand: true }.is_deliberate()
  expect not Reading { code: 0xF0, milliamps: 40 }.is_deliberate()
}

test "noise on the current sensor isn't a swing" {
  idle = Reading { code: 0xE0, milliamps: 2000 }
  expect not Reading { ..idle, milliamps: each(1851, 2149) }.swings_from(idle)
  expect Reading { ..idle, milliamps: each(1850, 2150) }.swings_from(idle)
}
