// A slow, plain reading of the rules for incidents, which works from a log of every entry.
import ./history { Entry, Event }
import ./incidents { Counts, Ending, Incident, Incidents }
import ./signals { Image }

// An entry, and the image that was selected once it had been made.
pub data Logged { entry: Entry, image: Image }

const resets: [Event] = [:reset, :chose_spare, :chose_main]
const power_ons: [Event] = [:powered_on, :power_restored]
const other_causes: [Event] = [:asked, :cut, :at_limit, :off_after_outage, :off_after_loss]

fn is_cause(line: Logged) -> Bool {
  event = line.entry.event
  resets.has(event) or power_ons.has(event) or other_causes.has(event)
}

fn count_of(lines: [Logged], events: [Event]) -> u8 {
  u8(min(lines.count(line => events.has(line.entry.event)), 255))
}

fn sum_up(lines: [Logged]) -> Incident {
  (first, last) = (lines[0], lines[lines.size - 1])
  ending: Ending = match (last.entry.event, last.image) {
    (:recovered, :main) => :healthy_on_main
    (:recovered, :spare) => :healthy_on_spare
    (:shut_down, _) => :shut_down
    else => :open
  }

  Incident {
    cause: first.entry,
    counts: Counts {
      requests: count_of(lines, [:asked]),
      resets: count_of(lines, resets),
      cuts: count_of(lines, [:cut]),
      starts: count_of(lines, power_ons),
      image_changes: count_of(lines, [:chose_spare, :chose_main]),
    },
    ending,
    length: if ending is :open { 0 } else { last.entry.at - first.entry.at },
  }
}

fn every_incident(log: [Logged]) -> List<Incident> {
  var all = List<Incident>(), rest = log
  while rest.find_where(line => is_cause(line)) is some(first) {
    rest = rest[first..]
    last = rest.find_where(line => line.entry.event is :recovered | :shut_down) else rest.size - 1
    all.push(sum_up(rest[..last + 1]))
    rest = rest[last + 1..]
  }

  all
}

// What's kept is the first, the latest, and the longest two between them, the newer on a tie.
pub fn expect_agreement(found: Incidents, log: [Logged], now: Int) {
  all = every_incident(log)
  between = List.filled_by(max(all.size - 2, 0), i => i + 1)
  longest = between.sorted_by(i => (-Int(all[i].length), -i))
  kept = List
    .filled_by(all.size, i => i)
    .filter(i => i == 0 or i == all.size - 1 or longest.first_items(2).has(i))
  expect found.slots[..found.size()] == kept.map(i => all[i])
  expect found.count == min(all.size, 65_535)
  expect found.time_at(now)
    == all.sum(one => if one.ending is :open { now - one.cause.at } else { Int(one.length) })
}
