// Wires the board to the simulated server and EEPROM, and plays a scenario a second at a time.
// Within a second, the server acts first, then the scenario, and then the board.
import /src/account
import /src/board { Board }
import /src/history { Entry }
import /src/signals { Image, Wires }
import /src/storage { Eeprom }
import ./chip { Brownout, Chip }
import ./scenario { Happening, Scenario }
import ./server { Server, Status }

pub data Presses { requests: Int = 0, resets: Int = 0, cuts: Int = 0, starts: Int = 0 }

pub type Bench {
  pub readonly now: Int = 0,
  pub readonly server: Server = Server.new(),
  pub readonly presses: Presses = Presses {},
  pub readonly chip: Chip,
  pub readonly board: Board? = none,  // none while it has no power
  mains_back_at: Int = 0,
  board_back_at: Int = 0,
}

pub fn Bench.new(take eeprom: Chip) -> Bench { Bench { chip: eeprom } }

pub fn Bench.advance(edit self) {
  @now += 1
  @server.advance()
  if @now == @mains_back_at { @server.set_mains(true) }
}

// Returns false if it had no effect.
pub fn Bench.apply(edit self, happening: Happening) -> Bool {
  match happening {
    :owner(action) => return @server.obey(action)
    :fault(fault) => return @server.suffer(fault)
    :defect(images, defect) => for image in Image.all {
      if images.has(image) { _ = @server.suffer(:defect(image, defect)) }
    }
    :outage(seconds) => {
      @mains_back_at = max(@mains_back_at, @now + seconds)
      @server.set_mains(false)
      @stop_board(seconds)
    }
    :board_off(seconds) => @stop_board(seconds)
    :brownout(writes) => @chip.brownouts.push(Brownout { writes, torn: u8.wrap(@now * 167) })
    :corrupt(address) => @chip.bytes[address] ^= 0xFF
    :wear_out => @chip.is_worn_out = true
    :end => {}
  }

  true
}

// The board loses everything that isn't in its EEPROM.
fn Bench.stop_board(edit self, seconds: Int) {
  @board = none
  @board_back_at = max(@board_back_at, @now + seconds)
}

pub type Mishap = lost_power | stood_down

// A second can have both, since the board saves again after the cut that finishes a shutdown.
pub data Outcome { entry: Entry? = none, mishap: Mishap? = none }

// Gives the board its turn for this second.
pub fn Bench.run_board(edit self) -> Outcome {
  if @now < @board_back_at or @has_stood_down() { return Outcome {} }
  entry = with Wires = edit @server, Eeprom = edit @chip {
    if edit @board is some(running) {
      running.tick()
    } else {
      (started, first) = board.start()
      @board = started
      first
    }
  }

  match @server.take_press() {
    some(:request) => @presses.requests += 1
    some(:reset) => @presses.resets += 1
    some(:cut) => @presses.cuts += 1
    some(:start) => @presses.starts += 1
    none => {}
  }

  if @chip.interrupted.take() is not none {
    @stop_board(1)
    return Outcome { entry, mishap: :lost_power }
  }

  Outcome { entry, mishap: if @has_stood_down() { :stood_down } else { none } }
}

fn Bench.has_stood_down(self) -> Bool { @board is some(running) and running.has_stood_down }

// Passes each line of the timeline to `print`.
pub fn Bench.play<E>(edit self, script: Scenario, print: fn(Str) fails E) {
  length = script.length()
  var next = 0, shown = @server.status()
  loop {
    while script.steps.get(next) is some(step) and step.at == @now {
      note = if @apply(step.happening) { "" } else { " (no effect)" }
      print(@line("event", "{step.words}{note}"))
      next += 1
    }

    if @server.status() != shown {
      shown = @server.status()
      print(@line("server", @describe_server()))
    }

    outcome = @run_board()
    if outcome.entry is some(entry) { print(@line("board", account.describe(entry))) }
    match outcome.mishap {
      none => {}
      some(:lost_power) => print(@line("board", "Lost power while saving."))
      some(:stood_down) => print(@line("board", "Couldn't save, so it will press nothing."))
    }

    if @now == length { break }
    @advance()
  }

  print("\nThe server is {@describe_server()}.\n")
  print("Shutdown requests: {@presses.requests}. Resets: {@presses.resets}. ")
  print("Power cuts: {@presses.cuts}. Power-ons: {@presses.starts}.\n")
}

fn Bench.line(self, source: Str, text: Str) -> Text {
  "{account.timestamp(@now)}  {source.pad_end(6)}  {text}\n"
}

fn Bench.describe_server(self) -> Text {
  match @server.status() {
    :off => "off"
    :booting => "booting the {@server.image.name} image"
    :checking_disks => "checking its disks"
    :running => "running the {@server.image.name} image"
    :overloaded => "overloaded"
    :hung => "hung"
    :shutting_down => "shutting down"
  }
}
