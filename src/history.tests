import ./samples { beacon, beacon_at, boot, heard, mail_alone, nominal, payload, safe, start_time }

fn keys_of(alerts: [Letter]) -> List<Text> { alerts.map(letter => letter.key) }

test "a stay keeps its alert word for word, even when an earlier frame of it comes late" {
  var history = History()
  alerts = history.add_frames([beacon(2, safe, 0x04)])
  expect keys_of(alerts) == ["alert-1799280020-unknown"]
  expect history.add_frames([beacon(0, nominal), beacon(1, safe, 0x01)]) == alerts
  expect history.add_frames([beacon(500, safe)]) == alerts
}

test "when two stays turn out to be one, it keeps the earlier frame's alert" {
  var history = History()
  later = history.add_frames([beacon(10_000, safe)])
  both = history.add_frames([beacon(0, safe)])
  expect both[1..] == later
  expect history.add_frames([beacon(5000, safe)]) == both[..1]
}

test "a run gets the alerts of the stays next to its frames, and of no others" {
  var history = History()
  alerts = history.add_frames([
    beacon(0, safe),
    beacon(1, nominal),
    beacon(3, safe),
    beacon(6, nominal),
    beacon(8, nominal),
    beacon(9, safe),
  ])
  expect history.add_frames([beacon(2, nominal)]) == [alerts[1]]
  expect history.add_frames([beacon(7, nominal)]) == []
  expect history.add_frames([beacon(1, nominal), beacon(20_000, nominal)]) == [alerts[0], alerts[2]]
}

test "an entry during a long silence says what was last heard" {
  var history = History()
  _ = history.add_frames([beacon(0, payload)])
  body = """
    The spacecraft went into safe mode.

    Spacecraft time: 2027-01-07T01:00:10Z (the first frame heard in safe mode)
    Mode before:     payload, last heard at 2027-01-07T00:00:00Z
    Flags set:       too hot (0x02)

    """
  expect history.add_frames([beacon(361, safe, 0x02)]) == [
    Letter {
      key: "alert-1799283610-unknown",
      subject: "SAFE MODE already entered by 2027-01-07T01:00:10Z",
      body,
    },
  ]
}

test "stays with the same time and mode before share one alert" {
  var history = History()
  frames = List.filled_by(4, i => beacon_at(start_time, i, if i % 2 == 0 { nominal } else { safe }))
  expect keys_of(history.add_frames(frames)) == ["alert-1799280000-1"]
}

fn History.run(edit self, frames: [Frame]) -> PassMail {
  @add_pass([heard("north.cap", frames)], Moment.epoch())
}

test "the digest says what was last heard before the pass, and which flags are new" {
  var history = History()
  _ = history.run([beacon(0, payload, 0x03)])
  frames = [beacon(1, nominal, 0x05), beacon(2, nominal, 0x80)]
  alone = mail_alone(frames).digest
  body = """
    {alone.body}
    Before this pass
      Last heard  2027-01-07T00:00:00Z, payload
      New flags   too cold, payload fault (0x84)

    """
  expect history.run(frames).digest == Letter { ..alone, body }
}

test "the subject says what became of the stay that came before the pass" {
  (frames, ending): (List<Frame>, Str) = each(
    ([beacon(2, safe)], "0 safe-mode entries, still safe since 2027-01-07T00:00:00Z"),
    ([beacon(2, safe), beacon(3, payload)], "0 safe-mode entries, recovered to payload"),
    ([beacon(2, nominal), beacon(3, safe)], "1 safe-mode entry, last mode safe"),
    ([beacon(2, boot), beacon(3, safe), beacon(4, boot)], "1 safe-mode entry, recovered to boot"),
    ([beacon(2, safe), beacon(9000, safe)], "1 safe-mode entry, last mode safe"),
  )
  var history = History()
  _ = history.run([beacon(0, safe), beacon(1, safe)])
  expect history.run(frames).digest.subject == "Pass digest 2027-01-07T00:00:20Z: {ending}"
}

test "a run with no valid frame gets the usual mail, and records nothing" {
  var history = History()
  _ = history.run([beacon(0, safe)])
  before = copy history
  expect history.run([]) == mail_alone([])
  expect history == before
}

test "a run with a reset or a frame from before 2000 gets the usual mail, and records a break" {
  frames = each(
    [beacon(400, safe), beacon(2, safe)],
    [beacon_at(946_684_799, 1, nominal), beacon(2, safe)],
  )
  var history = History()
  _ = history.run([beacon(0, safe), beacon(1, safe)])
  var expected = copy history
  expected.track.breaks.add(beacon(1, safe))
  expect history.run(frames) == mail_alone(frames)
  expect history == expected
}

test "a frame from the first second of 2000 is recorded" {
  var history = History()
  _ = history.run([beacon_at(946_684_800, 1, nominal)])
  expect history.track.frames.size == 1
}
