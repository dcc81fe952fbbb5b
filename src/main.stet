// The command line. The board's EEPROM can be kept in a file from one run to the next.
import cli
import io
import system
import ./account
import ./board
import ./memory { Memory }
import ./signals
import ./sim/bench { Bench }
import ./sim/chip { Chip }
import ./sim/scenario
import ./storage { Eeprom, eeprom_size }

// The firmware's claims would mean little if other code could press the buttons or save.
claim never uses signals.Wires except [board.start, board.Board.tick]
claim never uses Eeprom.write except [board.start, board.Board.tick, board.clear_incidents]

// Runs a management board that revives a simulated server.
type Command =
  | run(scenario: cli.FileOrDash, Run)   // play a scenario, and print what happens
  | history(eeprom: cli.File)            // print the account that a board has saved
  | incidents(eeprom: cli.File, Report)  // print each incident, from its cause to its end

data Run {
  eeprom: cli.File?,  // keep the board's 512 bytes in this file, which is made if it's missing
}

data Report {
  clear: Bool,  // then forget every incident that has finished
}

Command is cli.Cli
Report is cli.Cli
Run is cli.Cli { eeprom as "-e --eeprom FILE" }

// Input that was read, but can't be used.
type Refusal { message: Text }

fn run(source: Path?, eeprom: Path?) {
  text = io.reader_or_stdin(source).read_all().utf8_lossy()
  script = scenario.parse(text) catch bad {
    fail Refusal { message: "line {bad.number}: {bad.problem.message}" }
  }

  path = eeprom else {
    _ = play(script, Chip {})
    return
  }

  earlier: Chip? = read_chip(path) catch io.Error { reason: :missing, .. } { none }
  later = play(script, earlier else Chip {})
  save_chip(path, earlier, later, otherwise: "this one wasn't saved")
}

// Saving over another run's file would lose the power cycles that it counted.
fn save_chip(path: Path, earlier: Chip?, later: Chip, otherwise: Str) {
  io.update(path, found => {
    is_unchanged = if found is some(bytes) {
      earlier is some(had) and bytes == had.bytes[..]
    } else {
      earlier is none
    }

    if not is_unchanged {
      fail Refusal { message: "another run changed the EEPROM file, so {otherwise}" }
    }

    copy later.bytes[..]
  })
}

fn play(script: scenario.Scenario, take eeprom: Chip) -> Chip {
  var simulation = Bench.new(eeprom)
  io.with_stdout(add => simulation.play(script, line => add(line)))
  simulation.chip
}

fn read_chip(path: Path) -> Chip {
  not_eeprom = Refusal { message: "an EEPROM file has to be exactly {eeprom_size} bytes" }
  bytes = io.read(path, max_bytes: eeprom_size) catch io.Error { reason: :too_large, .. } {
    fail not_eeprom
  }

  if bytes.size != eeprom_size { fail not_eeprom }
  var eeprom = Chip {}
  eeprom.bytes.copy_from(bytes)
  eeprom
}

fn print_report(eeprom: Chip, report: fn(Memory) -> Text) {
  contents = with Eeprom = copy eeprom { storage.load() }
  text: Text = match contents {
    :saved(state) => report(state)
    :blank => "The board hasn't saved anything yet.\n"
    :damaged => fail Refusal { message: "both copies of the board's memory are damaged" }
  }

  io.with_stdout(add => add(text))
}

fn print_incidents(path: Path, should_clear: Bool) {
  claim if not should_clear { save_chip never called }
  claim before save_chip(_, _, _, _) { print_report returned _ }
  claim never uses files except [files.read, save_chip]

  earlier = read_chip(path)
  print_report(earlier, account.incident_report)
  if not should_clear { return }
  var later = copy earlier
  is_cleared = with Eeprom = edit later { board.clear_incidents() }
  if is_cleared {
    save_chip(path, earlier, later, otherwise: "nothing was cleared")
  }
}

pub fn main() -> u8 {
  command = cli.read<Command>("reviver") catch e { return cli.report(e) }
  {
    match command {
      :run(source, options) => run(source.path(), options.eeprom?.path())
      :history(eeprom) => print_report(read_chip(eeprom.path()), account.report)
      :incidents(eeprom, options) => print_incidents(eeprom.path(), options.clear)
    }
  } catch e {
    return match e {
      Refusal(refusal) => io.report(1, "reviver: {system.unquoted_line(refusal.message)}")
      io.Error(error) => io.report(2, "reviver: {error}")
    }
  }

  0
}
