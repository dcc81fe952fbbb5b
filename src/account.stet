// Puts the board's memory into plain words.
import ./allowance { day, uses_per_day }
import ./history { Entry }
import ./memory { Memory }
import ./signals
import ./timings
import ./watch { Symptom }

// What the board saw, and then what it did.
pub fn describe(entry: Entry) -> Text {
  boot_time = if entry.amount > 0 { " The boot took {time_in(entry)}." } else { "" }
  deed: Text = match entry.event {
    :first_start => "Started with a blank memory."
    :restarted if entry.amount == 1 => "The board restarted."
    :restarted => "The board restarted {at_least(entry)}{entry.amount} times."
    :memory_lost => "The board's memory was damaged. No power cycles for 24 hours, to be safe."
    :booted => "The server booted and stayed up.{boot_time}"
    :recovered => "The server is healthy again.{boot_time}"
    :waited => "Waited."
    :asked => "Asked the server to shut down."
    :reset => "Pressed reset."
    :cut => "Cut the power."
    :chose_spare => "Selected the spare image and pressed reset."
    :chose_main => "Went back to the main image and pressed reset."
    :powered_on => "Switched the server back on."
    :power_restored => "The server was off, and nobody had shut it down. Switched it on."
    :at_limit if entry.symptom is none => "The server was off. {at_limit}"
    :at_limit => at_limit
    :left_off => "Someone shut the server down on purpose. Left it alone."
    :found_off => "The server was off after an outage, perhaps on purpose. Left it alone."
    :resumed => "The server was on again. Went back to watching it."
    :came_back => "The server restarted instead of switching off. Left it alone unless it stays up."
  }

  if entry.symptom is some(symptom) { "{evidence(entry, symptom)} {deed}" } else { deed }
}

const at_limit = "Waited, since the limit on power cycles was reached."

fn evidence(entry: Entry, symptom: Symptom) -> Text {
  stage = signals.stage_of(entry.code)
  place = "{stage.title} (code 0x{entry.code.hex(2)})"
  time = time_in(entry)
  lack = if stage is :running { "No heartbeat" } else { "No progress in {place}" }
  match symptom {
    :silent => "{lack} for {time}, and the power draw was flat."
    :busy => "{lack} for {time}, but the power draw showed work."
    :moving => "After {time}, {place} was still making progress."
    :looping => "The server kept restarting before it was healthy."
  }
}

fn time_in(entry: Entry) -> Text { "{at_least(entry)}{duration(entry.amount)}" }

fn at_least(entry: Entry) -> Str {
  if entry.amount == u16.max_value() { "at least " } else { "" }
}

pub fn report(state: Memory) -> Text {
  var text = "What the board did, by the time that it had been awake:\n"
  if state.history.is_full {
    text.add("  (Only the latest {history.capacity} entries are kept.)\n")
  }

  for position in 0..state.history.size() {
    entry = state.history.get(position)
    text.add("{timestamp(entry.at)}  {describe(entry)}\n")
  }

  text.add("\nA usual boot:\n")
  for i, stage in timings.timed_stages {
    lap = state.timings.laps[i]
    text.add(
      "  {stage.name.pad_end(9)} {if lap == 0 { "not learned yet" } else { duration(lap) }}\n"
    )
  }

  text.add("\nAt {timestamp(state.clock).trim()}, the {state.image.name} image was selected. ")
  text.add(
    "Of {uses_per_day} a day, {state.cuts.left(state.clock).with_noun("power cut", "power cuts")} "
  )
  text.add("and {state.starts.left(state.clock).with_noun("power-on", "power-ons")} were left.\n")
  text
}

pub fn timestamp(seconds: Int) -> Text {
  (hour, minute, second) = (seconds % day / 3600, seconds % 3600 / 60, seconds % 60)
  "{seconds / day}d {hour.zero_pad(2)}:{minute.zero_pad(2)}:{second.zero_pad(2)}".pad_start(12)
}

fn duration(seconds: Int) -> Text {
  var text = ""
  if seconds >= 3600 { text.add("{seconds / 3600}h") }
  if seconds % 3600 >= 60 { text.add("{seconds % 3600 / 60}m") }
  if seconds % 60 > 0 or seconds == 0 { text.add("{seconds % 60}s") }
  text
}
