// A simulated server, on the other end of the board's wires. It starts up and healthy.
import /src/signals { Image, Reading, Stage, Wires }

// A length of time in the simulation, up to 100 years.
pub type Seconds = Int where 0 <= it <= 36_500 * 24 * 60 * 60

pub type Hang =
  | services  // the kernel still hears the power button
  | kernel    // it takes a reset
  | hardware  // it takes a loss of power, and a reset only gets as far as the firmware

// A defect strikes halfway through its stage, on every boot.
pub type Defect = sticks(Stage) | restarts(Stage)

fn Defect.stage(self) -> Stage {
  match self {
    :sticks(stage) | :restarts(stage) => stage
  }
}

pub type Fault =
  | hang(Hang)
  | overload(Seconds)       // too busy to send a heartbeat
  | trip                    // the power supply switches off
  | stall(Stage)            // it hangs the next time that it's halfway through this stage
  | slow(Stage, Seconds)    // until it has got through this stage once
  | usual(Stage, Seconds)   // from now on
  | defect(Image, Defect?)  // none repairs the image

pub type Owner = reboot | shutdown | tap_button | hold_button

pub type Status = off | booting | checking_disks | running | overloaded | hung | shutting_down

// Something that the board did, as it looks from the server's end.
pub type Press = request | reset | cut | start

const heartbeat_interval = 5

// The heartbeat, the disks' seeking and the sensor's noise all repeat after this many seconds.
const period = heartbeat_interval * 7 * 41
type Phase = Int where 0 <= it < period

pub type Server {
  pub readonly image: Image = :main,
  selected: Image = :main,
  is_on: Bool = true,
  stage: Stage = :running,
  elapsed: Int = 1 << 40,  // seconds of work in this stage
  is_past_halfway: Bool = true,
  phase: Phase = 0,
  press: Press? = none,
  code: u8 = Stage.running.first_code,
  pressed_by_hand: Bool = false,
  was_asked_to_stop: Bool = false,
  returns_with_mains: Bool = false,
  has_mains: Bool = true,
  hang: Hang? = none,
  is_wedged: Bool = false,
  overload_left: Seconds = 0,
  always_checks_disks: Bool = false,
  // These are by stage. Running never ends, so its length only says when a defect strikes.
  usual: [Seconds; 8] = [20, 4, 12, 300, 25, 120, 15, 15],
  slow: [Seconds?; 8] = [none; 8],
  stalls: [Bool; 8] = [false; 8],
  defects: [[Defect?; 8]; 2] = [[none; 8]; 2],  // by image, and then by stage
}

pub fn Server.new() -> Server { Server {} }

pub Server is Wires {
  fn read(self) -> Reading {
    is_working = @is_on and @hang is none
    is_seeking = is_working and (@stage is :disk_check or @overload_left > 0) and @phase % 7 < 3
    noise = @phase * 17 % 41
    Reading {
      code: @code,
      milliamps: u16(noise + if is_seeking { 2500 } else if @is_on { 1800 } else { 20 }),
      heartbeat: @status() is :running and @phase % heartbeat_interval == 0,
      pressed_by_hand: @pressed_by_hand,
    }
  }

  fn tap_power(edit self) {
    if @is_on {
      @press = :request
      @was_asked_to_stop = true
    } else {
      @press = :start
      @switch_on()
    }
  }

  fn hold_power(edit self) {
    @press = :cut
    @switch_off()
  }

  fn pulse_reset(edit self) {
    @press = :reset
    if @is_on { @boot() }
  }

  fn select(edit self, image: Image) { @selected = image }
}

// Returns what the board has pressed since the last call.
pub fn Server.take_press(edit self) -> Press? { @press.take() }

pub fn Server.status(self) -> Status {
  if not @is_on { return :off }
  if @hang is not none { return :hung }
  match @stage {
    :firmware | :loader | :kernel | :services => :booting
    :disk_check => :checking_disks
    :running => if @overload_left > 0 { :overloaded } else { :running }
    :stopping | :halting => :shutting_down
  }
}

// Lets one second pass.
pub fn Server.advance(edit self) {
  @phase = (@phase + 1) % period
  if not @is_on { return }
  if (@was_asked_to_stop or @pressed_by_hand)
      and @stage is :running
      and @hang is none | some(:services) {
    return @enter(:stopping)
  }

  if @hang is not none { return }
  if @overload_left > 0 { @overload_left -= 1 }
  length = @slow[Int(@stage)] else @usual[Int(@stage)]

  // If a stage's length changes, it may jump past its halfway point, or come to it again.
  was_past_halfway = replace(edit @is_past_halfway, @elapsed >= length / 2)
  if @is_past_halfway and not was_past_halfway and @goes_wrong() { return }
  @elapsed += 1
  if @stage is :running { return }
  if @elapsed >= length { return @finish_stage() }

  // The code doesn't fall back if the stage is made longer midway.
  first = first_code(@stage)
  @code = max(@code, u8(first + @elapsed * (Int(@stage.last_code) - first + 1) / length))
}

fn first_code(stage: Stage) -> Int { max(stage.first_code, signals.no_code + 1) }

fn Server.goes_wrong(edit self) -> Bool {
  defect = @defects[Int(@image)][Int(@stage)]
  is_stalled = replace(edit @stalls[Int(@stage)], false)
  if is_stalled or @is_wedged or defect is some(:sticks(_)) {
    @hang = :kernel
  } else if defect is some(:restarts(_)) {
    @boot()
  } else {
    return false
  }

  true
}

fn Server.finish_stage(edit self) {
  @slow[Int(@stage)] = none
  match @stage {
    :firmware => @enter(:loader)
    :loader => @enter(:kernel)
    :kernel => @enter(if @needs_disk_check() { :disk_check } else { :services })
    :disk_check => @enter(:services)
    :services | :running => @enter(:running)
    :stopping => if @was_asked_to_stop or @pressed_by_hand { @switch_off() } else { @boot() }
    :halting => @switch_off()
  }
}

// A boot only checks the disks if a fault has been set for that stage.
fn Server.needs_disk_check(self) -> Bool {
  check = Int(Stage.disk_check)
  @always_checks_disks
    or @slow[check] is not none
    or @stalls[check]
    or @defects[Int(@image)][check] is not none
}

fn Server.enter(edit self, stage: Stage) {
  @stage = stage
  @elapsed = 0
  @is_past_halfway = false
  @code = u8(first_code(stage))
  @hang = none
  @overload_left = 0
}

fn Server.boot(edit self) {
  @image = @selected
  @was_asked_to_stop = false
  @enter(:firmware)
}

fn Server.switch_on(edit self) {
  @is_on = true
  @pressed_by_hand = false
  @boot()
}

fn Server.switch_off(edit self) {
  @is_on = false
  @is_wedged = false
}

// Like most firmware, it goes back to how it was when the mains returns.
pub fn Server.set_mains(edit self, has_mains: Bool) {
  if replace(edit @has_mains, has_mains) == has_mains { return }
  if has_mains {
    if @returns_with_mains { @switch_on() }
  } else {
    @returns_with_mains = @is_on and not @pressed_by_hand and @stage is not :halting
    @switch_off()
    @code = signals.no_code
    @pressed_by_hand = false
  }
}

// Returns false if the server is in no state to notice.
pub fn Server.obey(edit self, owner: Owner) -> Bool {
  match owner {
    :reboot | :shutdown => {
      if @status() is not (:running | :overloaded) { return false }
      @enter(if owner is :reboot { :stopping } else { :halting })
    }
    :tap_button | :hold_button if @is_on => {
      @pressed_by_hand = true
      if owner is :hold_button { @switch_off() }
    }
    :tap_button => {
      if not @has_mains { return false }
      @switch_on()
    }
    :hold_button => return false
  }

  true
}

// Returns false if the fault can't happen to the server as it is.
pub fn Server.suffer(edit self, fault: Fault) -> Bool {
  match fault {
    :hang(hang) => {
      if not @is_on or (hang is :services and @status() is not (:running | :overloaded)) {
        return false
      }

      @hang = hang
      if hang is :hardware { @is_wedged = true }
    }
    :overload(seconds) => {
      if @status() is not (:running | :overloaded) { return false }
      @overload_left = max(@overload_left, seconds)
    }
    :trip => {
      if not @is_on { return false }
      @switch_off()
    }
    :stall(stage) => @stalls[Int(stage)] = true
    :slow(stage, seconds) => @slow[Int(stage)] = seconds
    :usual(stage, seconds) => {
      @usual[Int(stage)] = seconds
      if stage is :disk_check { @always_checks_disks = true }
    }
    :defect(image, some(defect)) => @set_defect(image, defect.stage(), defect)
    :defect(image, none) => for stage in Stage.all { @set_defect(image, stage, none) }
  }

  true
}

// The images share their firmware.
fn Server.set_defect(edit self, image: Image, stage: Stage, defect: Defect?) {
  for each in Image.all {
    if each == image or stage is :firmware { @defects[Int(each)][Int(stage)] = defect }
  }
}
