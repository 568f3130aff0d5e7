import ./samples { beacon, beacon_at, nominal, payload, safe, start_time }

fn keys_of(alerts: [Letter]) -> List<Text> { alerts.map(letter => letter.key) }

test "a stay keeps its alert word for word, even when an earlier frame of it comes late" {
  var history = History()
  alerts = history.add_frames([beacon(2, safe, 0x04)])
  expect keys_of(alerts) == ["alert-1799280020-unknown"]
  expect history.add_frames([beacon(0, nominal), beacon(1, safe, 0x01)]) == alerts
  expect history.add_frames([beacon(500, safe)]) == alerts
}

test "when two stays turn out to be one, it keeps the earlier frame's alert" {
  var history = History()
  later = history.add_frames([beacon(10_000, safe)])
  both = history.add_frames([beacon(0, safe)])
  expect both[1..] == later
  expect history.add_frames([beacon(5000, safe)]) == both[..1]
}

test "a run gets the alerts of the stays next to its frames, and of no others" {
  var history = History()
  alerts = history.add_frames([
    beacon(0, safe),
    beacon(1, nominal),
    beacon(3, safe),
    beacon(6, nominal),
    beacon(8, nominal),
    beacon(9, safe),
  ])
  expect history.add_frames([beacon(2, nominal)]) == [alerts[1]]
  expect history.add_frames([beacon(7, nominal)]) == []
  expect history.add_frames([beacon(1, nominal), beacon(20_000, nominal)]) == [alerts[0], alerts[2]]
}

test "an entry during a long silence says what was last heard" {
  var history = History()
  _ = history.add_frames([beacon(0, payload)])
  body = """
    The spacecraft went into safe mode.

    Spacecraft time: 2027-01-07T01:00:10Z (the first frame heard in safe mode)
    Mode before:     payload, last heard at 2027-01-07T00:00:00Z
    Flags set:       too hot (0x02)

    """
  expect history.add_frames([beacon(361, safe, 0x02)]) == [
    Letter {
      key: "alert-1799283610-unknown",
      subject: "SAFE MODE already entered by 2027-01-07T01:00:10Z",
      body,
    },
  ]
}

test "stays with the same time and mode before share one alert" {
  var history = History()
  frames = List.filled_by(4, i => beacon_at(start_time, i, if i % 2 == 0 { nominal } else { safe }))
  expect keys_of(history.add_frames(frames)) == ["alert-1799280000-1"]
}
