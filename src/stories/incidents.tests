// What begins and ends an incident, over whole runs.
import /src/history { Event }
import ./player { expect_story, memory_of, played }

test "a server that its owner revives while the board is at its limit has recovered" {
  expect_story("1h trip; 2h trip; 3h trip; 4h trip; 5h tap-button; 6h end", [
    :power_restored,
    :recovered,
    :power_restored,
    :recovered,
    :power_restored,
    :recovered,
    :at_limit,
    :recovered,
  ])
}

test "five minutes of health ends an incident, even if the board pressed nothing" {
  lines = "1h trip; 1h outage 1m; 2h tap-button"
  outage: List<Event> = [:restarted, :off_after_outage, :resumed]
  expect_story(lines, outage + [Event.recovered])
  expect_story("{lines}; 2h3m board-restart", outage + [Event.restarted, :recovered])
  expect memory_of(played("{lines}; 2h5m end")).incidents.open() is not none
}

test "a wait, a reboot or a shutdown is no incident, but a wait for the limit is" {
  expect memory_of(played("1h overload 10m; 2h reboot; 3h shutdown")).incidents.count == 0
  found = memory_of(played("1h trip; 2h trip; 3h trip; 4h trip; 5h end")).incidents
  expect found.count == 4 and found.open()?.cause.event == :at_limit
}

test "a board that loses its memory forgets its incidents" {
  lines = "1h trip; 2h hang kernel; 2h3m corrupt 9; 2h3m corrupt 265; 2h3m board-restart; 2h4m end"
  expect memory_of(played(lines)).incidents.count == 0
}
