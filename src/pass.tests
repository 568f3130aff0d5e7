import ./frame { Frame }
import ./samples { beacon, file_of, heard, nominal, safe }

test "nothing in a frame whose checksum fails is used" {
  alarming = Frame { ..beacon(2, safe), battery_millivolts: 1, temperature_tenths: 999 }
  var file = file_of([beacon(1, nominal), alarming, beacon(3, nominal)])
  file[22 + each(0..22)] ^= 0x10

  mail = mail_for([capture.read("north", file)], Moment.epoch())
  expect mail.alerts == []
  expect mail.digest.body.contains("Battery      7.400 to 7.400 V\n")
  expect mail.digest.body.contains("Temperature  21.5 to 21.5 C\n")
  expect mail.digest.body.contains("Lost             1 ")
  expect mail.digest.body.contains("Failed checksum  1 ")
  expect mail.digest.body.ends_with(
    "history\n  2027-01-07T00:00:10Z to 2027-01-07T00:00:30Z  nominal\n"
  )
}

test "any frames give the same alerts from two stations as from one" (frames: List<Frame>) {
  north = capture.read("north", file_of(frames))
  south = capture.read("south", file_of(frames.reversed()))
  expect mail_for([north, south], Moment.epoch()).alerts == mail_for([north], Moment.epoch()).alerts
}

const alerts_warning = "safe-mode alerts may be missing or wrong"

test "the digest casts doubt on the alerts if the clock was reset" {
  after_reset = Frame { ..beacon(0, safe), time: 0 }
  mail =
    mail_for([heard("north", [beacon(8, safe), beacon(9, nominal), after_reset])], Moment.epoch())
  expect mail.digest.body.contains(alerts_warning)
}

test "the digest casts doubt on the alerts if the counter restarted within one second" {
  restarted = Frame { ..beacon(9, safe), counter: 0 }
  next = Frame { ..beacon(10, safe), counter: 1 }
  frames = [beacon(8, nominal), beacon(9, nominal), restarted, next]
  expect mail_for([heard("north", frames)], Moment.epoch()).digest.body.contains(alerts_warning)
}

// A narrow range makes for many ties, resets and restarts.
type Small = u32 where it < 3

data Sent { time: Small, counter: Small, is_safe: Bool }

test "whatever the clock and the counter do, the alerts are right or the digest doubts them" (
  sent: List<Sent>,
) {
  var frames = List<Frame>(), expected = List<Text>(), mode_before = "unknown"
  for next in sent {
    mode = if next.is_safe { safe } else { nominal }
    frames.push(Frame { ..beacon(0, mode), time: next.time, counter: next.counter })
    if next.is_safe and mode_before != "4" {
      expected.push_unique("alert-{next.time}-{mode_before}")
    }

    mode_before = "{mode}"
  }

  mail = mail_for([heard("north", frames)], Moment.epoch())
  expect mail.alerts.map(alert => alert.key) == expected
    or mail.digest.body.contains(alerts_warning)
}
