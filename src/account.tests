import ./allowance { Allowance }
import ./incidents { Counts, Incidents }
import ./timings { Timings }

expect [0, 59, 120, 3601, 5430].map(seconds => duration(seconds))
  == ["0s", "59s", "2m", "1h1s", "1h30m30s"]

expect [86_399, 86_400, 86_460, 108_058].map(seconds => duration(seconds))
  == ["23h59m59s", "1d", "1d1m", "1d6h58s"]

expect describe(Entry { at: 0, event: :waited, code: 0x6A, symptom: :moving, amount: 300 })
  == "After 5m, the disk check (code 0x6a) was still making progress. Waited."

expect describe(Entry { at: 0, event: :asked, code: 0xE0, symptom: :busy, amount: 65_535 })
  == "No heartbeat for at least 18h12m15s, but the power draw showed work. Asked the server to shut down."

test "a report has the history, the timings and what's left of the limit" {
  var state = Memory {
    clock: 90_600,
    cuts: Allowance {}.spent(80_000).spent(90_000),
    timings: Timings { laps: [20, 0, 12, 95] },
    image: :spare,
  }

  state.history.add(Entry { at: 600, event: :restarted, amount: 3 })
  state.history.add(Entry { at: 90_000, event: :cut, code: 0x10, symptom: :silent, amount: 600 })
  expect report(state) == """
    What the board did, by the time that it had been awake:
     0d 00:10:00  The board restarted 3 times.
     1d 01:00:00  No progress in the firmware (code 0x10) for 10m, and the power draw was flat. Cut the power.

    A usual boot:
      firmware  20s
      loader    not learned yet
      kernel    12s
      services  1m35s

    At 1d 01:10:00, the spare image was selected. Of 3 a day, 1 power cut and 3 power-ons were left.

    """
}

test "any memory makes a report, which says when entries have been overwritten" (state: Memory) {
  expect report(state).contains("Only the latest 16") == state.history.is_full
}

test "counts that have stopped say so, and an incident may have taken no time at all" {
  cause = Entry { at: 600, event: :at_limit }
  counts = Counts { requests: 1, resets: 255, cuts: 254, starts: 255, image_changes: 2 }
  var state = Memory { clock: 600 }
  state.incidents.record(cause, :main)
  state.incidents.slots[0].counts = counts
  expect incident_report(state) == """
    Incidents: 1, lasting 0s in all.

     0d 00:10:00  The server was off. Waited, since the limit on power cycles was reached.
                  Shutdown requests: 1. Resets: at least 255. Power cuts: 254. Power-ons: at least 255. Image changes: 2.
                  Still open after 0s.

    """
}

fn heading(count: u16) -> Text {
  slots = [Incident { cause: Entry { at: 0, event: :reset }, ending: :shut_down }; 4]
  state = Memory { clock: 90, incidents: Incidents { slots, count, finished_time: 90 } }
  incident_report(state).lines()[0]
}

test heading {
  0      => "No incidents."
  4      => "Incidents: 4, lasting 1m30s in all."
  5      => "Incidents: 5, lasting 1m30s in all. Only 4 are kept."
  65_534 => "Incidents: 65534, lasting 1m30s in all. Only 4 are kept."
  65_535 => "Incidents: at least 65535, lasting 1m30s in all. Only 4 are kept."
}

test "any memory makes a report of its incidents, with four lines for each" (state: Memory) {
  report = incident_report(state)
  expect report.lines().size == 1 + 4 * state.incidents.size() and not report.contains("after -")
}
