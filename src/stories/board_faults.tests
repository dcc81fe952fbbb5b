// Whole runs in which the board itself loses its power or its memory.
import /src/sim/bench { Presses }
import ./player { expect_story, played }

test "a board that restarts while it has the server off still switches it on" {
  expect_story("1h hang services; 1h2m20s board-off 2h", [
    :asked,
    :restarted,
    :powered_on,
    :recovered,
  ])
}

test "a hung reboot is reset, though the board last saw the server off after an outage" {
  lines = "1h trip; 1h outage 1m; 2h board-off 2h; 2h10m tap-button; 3h stall stopping; 3h reboot"
  expect_story(lines, [:restarted, :off_after_outage, :restarted, :resumed, :reset, :recovered])
}

test "losing power at any write in a rescue doesn't spoil it" {
  for writes in 0..200 {
    bench = played("1m hang hardware; 1m brownout {writes}; 2h end")
    expect bench.server.status() == :running and 1 <= bench.presses.cuts <= 2
  }
}

test "restarting the board, or damaging its memory, buys no more power cycles" {
  trouble = each("board-restart", "outage 1m", "corrupt 9", "corrupt 9; 9h corrupt 265")
  bench = played("0s break both firmware; 0s reboot; 9h {trouble}; 9h board-restart; 1d end")
  expect bench.presses.cuts == 3 and bench.presses.starts == 3
}

test "a board whose EEPROM has worn out presses nothing" {
  expect played("1h wear-out; 2h hang kernel; 3h board-restart").presses == Presses {}
}

const memory_loss = "1h corrupt 9; 1h corrupt 265; 1h board-restart"

test "a board that loses its memory leaves even a tripped server off, until it's started" {
  lines = "1h trip; {memory_loss}; 2d board-restart"
  expect_story(lines, [:off_after_loss, :restarted], :off)
  expect_story("{lines}; 3d tap-button; 4d trip", [
    :off_after_loss,
    :restarted,
    :resumed,
    :recovered,
    :power_restored,
    :recovered,
  ])
}

test "a board that has lost its memory remembers seeing the server on from the same second" {
  expect_story("{memory_loss}; 1h2s trip; 1h2s board-restart; 2d end", [
    :restarted,
    :at_limit,
    :power_restored,
    :recovered,
  ])
}
