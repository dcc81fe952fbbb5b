// Reads a scenario: a line for each thing that happens, such as `1d2h hang kernel`.
import /src/allowance { day }
import /src/signals { Image, Stage }
import /src/storage { Address }
import ./server { Defect, Fault, Hang, Owner, Seconds }

pub type Images = main | spare | both

pub type Happening =
  | owner(Owner)
  | fault(Fault)
  | defect(Images, Defect?)
  | outage(Seconds)  // of the mains, for the server and the board
  | board_off(Seconds)
  | brownout(Size)  // the board loses power after this many more writes to its EEPROM
  | corrupt(Address)
  | wear_out
  | end

// `words` is the happening as it was written.
pub data Step { at: Seconds, happening: Happening, words: Text }

// The steps are in order of time.
pub data Scenario { steps: List<Step> }

pub table Problem | message: Str {
  bad_time        | "expected a time such as 90s or 2d4h30m, of at most 36500d"
  zero_length     | "a length of time has to be at least 1s"
  out_of_order    | "this is earlier than the line before it"
  after_end       | "nothing can come after the end"
  unknown         | "this isn't a known event, or has the wrong number of words"
  bad_stage       | "expected firmware, loader, kernel, disk-check, services, running, stopping or halting"
  bad_hang        | "expected services, kernel or hardware"
  bad_image       | "expected main, spare or both"
  shared_firmware | "the images share their firmware, so write both"
  bad_count       | "expected a number of writes"
  bad_address     | "expected an address from 0 to 511"
}

pub data BadLine { number: Int, problem: Problem }

// Without an `end`, a scenario runs for a day after its last step.
pub fn Scenario.length(self) -> Int {
  last = @steps.last() else return day
  if last.happening is :end { last.at } else { last.at + day }
}

pub fn parse(text: Str) -> Scenario fails BadLine {
  var steps = List<Step>()
  for index, line in text.lines() {
    words = line.cut('#').0.words().list()
    if words.is_empty() { continue }
    step = parse_step(words, steps.last()) catch problem {
      fail BadLine { number: index + 1, problem }
    }

    steps.push(step)
  }

  Scenario { steps }
}

fn parse_step(words: [Str], previous: Step?) -> Step fails Problem {
  at = parse_time(words[0]) else fail :bad_time
  if previous is some(earlier) {
    if earlier.happening is :end { fail :after_end }
    if at < earlier.at { fail :out_of_order }
  }

  Step { at, happening: parse_happening(words[1..]), words: words[1..].join(" ") }
}

fn parse_happening(words: [Str]) -> Happening fails Problem {
  match words {
    ["reboot"] => :owner(:reboot)
    ["shutdown"] => :owner(:shutdown)
    ["tap-button"] => :owner(:tap_button)
    ["hold-button"] => :owner(:hold_button)
    ["hang", kind] => :fault(:hang(Hang.from_name(kind) else fail :bad_hang))
    ["overload", length] => :fault(:overload(parse_length(length)))
    ["trip"] => :fault(:trip)
    ["stall", stage] => :fault(:stall(parse_stage(stage)))
    ["slow", stage, length] => :fault(:slow(parse_stage(stage), parse_length(length)))
    ["usual", stage, length] => :fault(:usual(parse_stage(stage), parse_length(length)))
    ["break", images, stage] => defect_in(images, :sticks(parse_stage(stage)))
    ["loop", images, stage] => defect_in(images, :restarts(parse_stage(stage)))
    ["repair", images] => defect_in(images, none)
    ["outage", length] => :outage(parse_length(length))
    ["board-restart"] => :board_off(0)
    ["board-off", length] => :board_off(parse_length(length))
    ["brownout", writes] => :brownout(Size.of(writes.to_int() else -1) else fail :bad_count)
    ["corrupt", address] => :corrupt(Address.of(address.to_int() else -1) else fail :bad_address)
    ["wear-out"] => :wear_out
    ["end"] => :end
    else => fail :unknown
  }
}

fn defect_in(word: Str, defect: Defect?) -> Happening fails Problem {
  images = Images.from_name(word) else fail :bad_image
  if images is not :both and defect is some(:sticks(:firmware) | :restarts(:firmware)) {
    fail :shared_firmware
  }

  :defect(images, defect)
}

pub fn Images.has(self, image: Image) -> Bool {
  match self {
    :main => image is :main
    :spare => image is :spare
    :both => true
  }
}

fn parse_stage(word: Str) -> Stage fails Problem {
  Stage.from_name(word.replace("-", "_")) else fail :bad_stage
}

fn parse_length(word: Str) -> Seconds fails Problem {
  length = parse_time(word) else fail :bad_time
  if length == 0 { fail :zero_length }
  length
}

const units: [(u8, Int); 4] = [('d', day), ('h', 60 * 60), ('m', 60), ('s', 1)]

fn parse_time(word: Str) -> Seconds? {
  var rest = word, total: Seconds = 0
  for (letter, seconds) in units {
    (digits, some(after)) = rest.cut(letter) else continue
    count = try Seconds.of(try digits.parse_digits(10))
    total = try Seconds.of(total + count * seconds)
    rest = after
  }

  if rest.is_empty() { total } else { none }
}
