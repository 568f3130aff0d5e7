import ./samples { beacon_at, heard, nominal }

fn capture_at(times: [u32]) -> Capture {
  heard("north", times.map(time => beacon_at(time, 0, nominal)))
}

expect find([]) is none
expect find([capture_at([7200, 3600, 0])]) is none

test "a step from one capture to the next isn't a reset" {
  expect find([capture_at([9000]), capture_at([0])]) is none
}

test "the largest reset counts, and on a tie the one from the later time" {
  var captures = [capture_at([5000, 0, 20_000, 16_000]), capture_at([15_000, 10_000])]
  captures.swap(0, each(0, 1))
  expect find(captures) == ClockReset { before: 15_000, after: 10_000 }
}

test "a frame exactly halfway along the step comes before the reset" {
  reset = ClockReset { before: 0xffff_ffff, after: 1 }
  expect is_after(beacon_at(0x7fff_ffff, 0, nominal), reset)
  expect not is_after(beacon_at(0x8000_0000, 0, nominal), reset)
}
