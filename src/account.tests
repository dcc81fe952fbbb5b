import ./allowance { Allowance }
import ./timings { Timings }

expect [0, 59, 120, 3601, 5430].map(seconds => duration(seconds))
  == ["0s", "59s", "2m", "1h1s", "1h30m30s"]

expect describe(Entry { at: 0, event: :waited, code: 0x6A, symptom: :moving, amount: 300 })
  == "After 5m, the disk check (code 0x6a) was still making progress. Waited."

expect describe(Entry { at: 0, event: :asked, code: 0xE0, symptom: :busy, amount: 65_535 })
  == "No heartbeat for at least 18h12m15s, but the power draw showed work. Asked the server to shut down."

test "a report has the history, the timings and what's left of the limit" {
  var state = Memory {
    clock: 90_600,
    cuts: Allowance {}.spent(80_000).spent(90_000),
    timings: Timings { laps: [20, 0, 12, 95] },
    image: :spare,
  }

  state.history.add(Entry { at: 600, event: :restarted, amount: 3 })
  state.history.add(Entry { at: 90_000, event: :cut, code: 0x10, symptom: :silent, amount: 600 })
  expect report(state) == """
    What the board did, by the time that it had been awake:
     0d 00:10:00  The board restarted 3 times.
     1d 01:00:00  No progress in the firmware (code 0x10) for 10m, and the power draw was flat. Cut the power.

    A usual boot:
      firmware  20s
      loader    not learned yet
      kernel    12s
      services  1m35s

    At 1d 01:10:00, the spare image was selected. Of 3 a day, 1 power cut and 3 power-ons were left.

    """
}

test "any memory makes a report, which says when entries have been overwritten" (state: Memory) {
  expect report(state).contains("Only the latest 16") == state.history.is_full
}
