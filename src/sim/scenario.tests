test "comments, blank lines and spacing are ignored" {
  scenario = parse("# A bad night\n\n  90s\tslow  disk-check 2h # a big disk\r\n1d1s end\n")
  expect scenario.steps == [
    Step { at: 90, happening: :fault(:slow(:disk_check, 7200)), words: "slow disk-check 2h" },
    Step { at: 86_401, happening: :end, words: "end" },
  ]
  expect scenario.length() == 86_401
}

expect parse("").length() == day
expect parse("1h trip").length() == day + 3600

expect parse_time("2d4h30m5s") == 189_005
expect parse_time("36500d") == 36_500 * day

test "a time that's malformed or too large is refused" {
  word = each("5", "h", "1m1h", "1h1h", "-1s", "1.5h", "36500d1s", "99999999999999999999s", "1é")
  expect parse_time(word) is none
}

fn problem_in(line: Str) -> Problem? {
  _ = parse("1h reboot\n{line}") catch bad {
    expect bad.number == 2
    return bad.problem
  }

  none
}

expect problem_in("1h loop both firmware") is none
expect problem_in("soon reboot") == :bad_time
expect problem_in("2h outage 0s") == :zero_length
expect problem_in("59m reboot") == :out_of_order
expect problem_in("2h") == :unknown
expect problem_in("2h reboot now") == :unknown
expect problem_in("2h stall lunch") == :bad_stage
expect problem_in("2h hang gently") == :bad_hang
expect problem_in("2h repair all") == :bad_image
expect problem_in("2h break main firmware") == :shared_firmware
expect problem_in("2h brownout -1") == :bad_count
expect problem_in("2h corrupt 512") == :bad_address
expect parse("1h end\n1h trip") fails BadLine { number: 2, problem: :after_end }

test "a damaged scenario is read or refused, and never panics" (position: u8, character: Char) {
  text = "0s usual kernel 9s\n1d2h break main loader\n3d corrupt 17\n4d brownout 3\n5d end"
  at = Int(position) % text.size
  _ = parse("{text[..at]}{character}{text[at + 1..]}") catch bad {
    expect 1 <= bad.number <= 6
    return
  }
}
