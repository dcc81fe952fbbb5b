fn Server.after(edit self, seconds: Int) -> Status {
  for _ in 0..seconds { @advance() }
  @status()
}

test "a boot goes through each stage with rising codes, and ends in a heartbeat" {
  var server = Server.new(), codes = List<u8>()
  expect server.suffer(:slow(:disk_check, 1000))
  server.pulse_reset()
  while server.status() is not :running {
    codes.push(server.read().code)
    server.advance()
  }

  stages: List<Stage> = [:firmware, :loader, :kernel, :disk_check, :services]
  expect codes.is_sorted() and codes[0] == 1
  expect stages.map(stage => codes.count(code => signals.stage_of(code) == stage))
    == [20, 4, 12, 1000, 25]

  var beats = 0
  for _ in 0..50 {
    server.advance()
    if server.read().heartbeat { beats += 1 }
  }

  expect beats == 10
}

test "each kind of hang needs its own remedy" {
  hang = each(Hang.all)
  var server = Server.new()
  expect server.suffer(:hang(hang))

  var asked = copy server
  asked.tap_power()
  expect asked.take_press() == :request
  expect asked.after(100) == if hang is :services { :off } else { :hung }

  server.pulse_reset()
  expect server.take_press() == :reset
  expect server.after(100) == if hang is :hardware { :hung } else { :running }

  server.hold_power()
  expect server.take_press() == :cut
  server.tap_power()
  expect server.take_press() == :start
  expect server.after(100) == :running
}

test "a defect belongs to one image" {
  var server = Server.new()
  expect server.suffer(:defect(:main, each(Defect.sticks(:kernel), Defect.restarts(:kernel))))
  server.pulse_reset()
  expect server.after(1000) != :running
  server.select(:spare)
  server.pulse_reset()
  expect server.after(100) == :running and server.image == :spare
}

test "the signs of a deliberate shutdown last until an outage, and the server stays off" {
  var server = Server.new()
  expect server.obey(each(Owner.shutdown, Owner.tap_button, Owner.hold_button))
  expect server.after(100) == :off and server.read().is_deliberate()
  server.set_mains(false)
  server.set_mains(true)
  expect server.after(100) == :off and not server.read().is_deliberate()
  expect server.read().code == signals.no_code
}

test "a server that was on comes back after an outage" {
  var server = Server.new()
  server.set_mains(false)
  expect not server.obey(:tap_button)
  server.set_mains(true)
  expect server.after(100) == :running
}
