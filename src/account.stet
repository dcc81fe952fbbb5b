// Puts the board's memory into plain words.
import ./allowance { day, uses_per_day }
import ./history { Entry }
import ./incidents { Incident }
import ./memory { Memory }
import ./signals
import ./timings
import ./watch { Symptom }

// What the board saw, and then what it did.
pub fn describe(entry: Entry) -> Text {
  boot_time = if entry.amount > 0 { " The boot took {time_in(entry)}." } else { "" }
  deed: Text = match entry.event {
    :first_start => "Started with a blank memory."
    :restarted if entry.amount == 1 => "The board restarted."
    :restarted => "The board restarted {at_least(entry)}{entry.amount} times."
    :memory_lost => "The board's memory was damaged. No power cycles for 24 hours, to be safe."
    :booted => "The server booted and stayed up.{boot_time}"
    :recovered => "The server is healthy again.{boot_time}"
    :waited => "Waited."
    :asked => "Asked the server to shut down."
    :reset => "Pressed reset."
    :cut => "Cut the power."
    :chose_spare => "Selected the spare image and pressed reset."
    :chose_main => "Went back to the main image and pressed reset."
    :powered_on => "Switched the server back on."
    :power_restored => "The server was off, and nobody had shut it down. Switched it on."
    :at_limit if entry.symptom is none => "The server was off. {at_limit}"
    :at_limit => at_limit
    :shut_down => "Someone shut the server down on purpose. Left it alone."
    :off_after_outage => "The server was off after an outage, perhaps on purpose. Left it alone."
    :off_after_loss => "The server was off when the board lost its memory. Left it alone."
    :resumed => "The server was on again. Went back to watching it."
    :came_back => "The server restarted instead of switching off. Left it alone unless it stays up."
    :finished_shutdown => {
      "The server was still on 1h after it was shut down. Cut the power, and left it off."
    }
  }

  if entry.symptom is some(symptom) { "{evidence(entry, symptom)} {deed}" } else { deed }
}

const at_limit = "Waited, since the limit on power cycles was reached."

fn evidence(entry: Entry, symptom: Symptom) -> Text {
  stage = signals.stage_of(entry.code)
  place = "{stage.title} (code 0x{entry.code.hex(2)})"
  time = time_in(entry)
  lack = if stage is :running { "No heartbeat" } else { "No progress in {place}" }
  match symptom {
    :silent => "{lack} for {time}, and the power draw was flat."
    :busy => "{lack} for {time}, but the power draw showed work."
    :moving => "After {time}, {place} was still making progress."
    :looping => "The server kept restarting before it was healthy."
  }
}

fn time_in(entry: Entry) -> Text { "{at_least(entry)}{duration(entry.amount)}" }

fn at_least(entry: Entry) -> Str {
  if entry.amount == u16.max_value() { "at least " } else { "" }
}

pub fn report(state: Memory) -> Text {
  var text = "What the board did, by the time that it had been awake:\n"
  if state.history.is_full {
    text.add("  (Only the latest {history.capacity} entries are kept.)\n")
  }

  for position in 0..state.history.size() {
    entry = state.history.get(position)
    text.add("{timestamp(entry.at)}  {describe(entry)}\n")
  }

  text.add("\nA usual boot:\n")
  for i, stage in timings.timed_stages {
    lap = state.timings.laps[i]
    text.add(
      "  {stage.name.pad_end(9)} {if lap == 0 { "not learned yet" } else { duration(lap) }}\n"
    )
  }

  text.add("\nAt {timestamp(state.clock).trim()}, the {state.image.name} image was selected. ")
  text.add(
    "Of {uses_per_day} a day, {state.cuts.left(state.clock).with_noun("power cut", "power cuts")} "
  )
  text.add("and {state.starts.left(state.clock).with_noun("power-on", "power-ons")} were left.\n")
  text
}

pub fn incident_report(state: Memory) -> Text {
  all = state.incidents
  if all.count == 0 { return "No incidents.\n" }
  count = count_up_to(u16.max_value(), all.count)
  var text = "Incidents: {count}, lasting {duration(all.time_at(state.clock))} in all."
  if all.count > all.size() { text.add(" Only {incidents.capacity} are kept.") }
  text.add("\n")
  for incident in all.slots[..all.size()] {
    text.add("\n{timestamp(incident.cause.at)}  {describe(incident.cause)}\n")
    text.add("{margin}{attempts(incident)}\n{margin}{outcome(incident, state.clock)}\n")
  }

  text
}

const margin = "              "

fn attempts(incident: Incident) -> Text {
  counts = incident.counts
  [
    ("Shutdown requests", counts.requests),
    ("Resets", counts.resets),
    ("Power cuts", counts.cuts),
    ("Power-ons", counts.starts),
    ("Image changes", counts.image_changes),
  ]
    .map(((label, count)) => "{label}: {count_up_to(u8.max_value(), count)}.")
    .join(" ")
}

fn outcome(incident: Incident, now: Int) -> Text {
  length = duration(incident.length_at(now))
  match incident.ending {
    :open => "Still open after {length}."
    :healthy_on_main => "Healthy again after {length}, with the main image selected."
    :healthy_on_spare => "Healthy again after {length}, with the spare image selected."
    :shut_down => "Shut down on purpose after {length}."
  }
}

fn count_up_to(limit: Int, count: Int) -> Text {
  if count == limit { "at least {count}" } else { "{count}" }
}

pub fn timestamp(seconds: Int) -> Text {
  (hour, minute, second) = (seconds % day / 3600, seconds % 3600 / 60, seconds % 60)
  "{seconds / day}d {hour.zero_pad(2)}:{minute.zero_pad(2)}:{second.zero_pad(2)}".pad_start(12)
}

fn duration(seconds: Int) -> Text {
  var text = ""
  if seconds >= day { text.add("{seconds / day}d") }
  if seconds % day >= 3600 { text.add("{seconds % day / 3600}h") }
  if seconds % 3600 >= 60 { text.add("{seconds % 3600 / 60}m") }
  if seconds % 60 > 0 or seconds == 0 { text.add("{seconds % 60}s") }
  text
}
