import ./samples { beacon, heard, nominal, payload, safe }
import ./timeline

fn digest_of(captures: [Capture], written: Moment = Moment.epoch()) -> Letter {
  frames = timeline.merge(captures)
  write(captures, frames, timeline.safe_entries(frames).size, written)
}

test "a digest has each reading's range, the frames lost and the mode history" {
  cold = Frame { ..beacon(2, nominal), battery_millivolts: 8005, temperature_tenths: -5 }
  drained = Frame { ..beacon(6, safe), battery_millivolts: 6100 }
  digest = digest_of([
    heard("north.cap", [beacon(1, nominal), cold, beacon(5, payload)], damaged_count: 2),
    heard("s.cap", [cold, drained, beacon(7, safe)], damaged_count: 1),
  ])
  expect digest.subject == "Pass digest 2027-01-07T00:00:10Z: 1 safe-mode entry, last mode safe"
  expect digest.body == """
    Pass from 2027-01-07T00:00:10Z to 2027-01-07T00:01:10Z, spacecraft time

    Readings
      Battery      6.100 to 8.005 V
      Temperature  -0.5 to 21.5 C

    Frames
      Received         5
      Lost             2 (no station received them intact)
      Failed checksum  3 (counted at each station, and not used)

    Stations
      north.cap  3 valid, 2 failed checksum
      s.cap      3 valid, 1 failed checksum

    Mode history
      2027-01-07T00:00:10Z to 2027-01-07T00:00:20Z  nominal
      2027-01-07T00:00:50Z to 2027-01-07T00:00:50Z  payload
      2027-01-07T00:01:00Z to 2027-01-07T00:01:10Z  safe

    """
}

test "each pass with no valid frame gets a digest of its own" {
  captures = [heard("north", [], damaged_count: 4)]
  expect digest_of(captures).subject == "Pass digest: no valid frames"
  expect digest_of(captures).body.contains("north  0 valid, 4 failed checksum")
  expect digest_of(captures).key != digest_of(captures, Moment.epoch() + 90m).key
}

test "passes with no valid frame differ by their noise, even if their files have the same time" {
  (hum, hiss) = (capture.read("north", "hum"), capture.read("north", "sss"))
  expect digest_of([hum]).key != digest_of([hiss]).key
}

test "a digest's key depends only on the frames" {
  (first, second) = (beacon(1, nominal), beacon(2, nominal))
  key = digest_of([heard("north", [first]), heard("south", [second])]).key
  expect digest_of([heard("both", [first, second])], Moment.epoch() + 90m).key == key
  expect digest_of([heard("both", [first, beacon(2, safe)])]).key != key
}

test "a digest warns when the counter restarts or the clock goes back" {
  restarted =
    digest_of([heard("north", [beacon(8, nominal), Frame { ..beacon(9, safe), counter: 0 }])])
  expect restarted.body.contains("Warning: the frame counter restarted 1 time,")

  stepped_back = digest_of([heard("north", [beacon(8, nominal), beacon(0, safe)])])
  expect stepped_back.body.contains("Warning: time goes backward in north.")

  quick = digest_of([heard("north", [beacon(8, nominal), Frame { ..beacon(8, safe), counter: 0 }])])
  expect quick.body.contains("Warning: the counter restarts within one second in north.")
}

test "a digest warns of each capture in which time goes backward, and of no other" {
  in_order = [beacon(1, nominal), beacon(1, nominal), beacon(2, nominal)]
  backward = [beacon(1, nominal), beacon(3, nominal), beacon(2, nominal)]
  stations = [
    ("north", each(false, true)),
    ("south", each(false, true)),
    ("east", each(false, true)),
  ]
  digest = digest_of(
    stations.map(((name, goes_back)) => heard(name, if goes_back { backward } else { in_order }))
  )
  for (name, goes_back) in stations {
    expect digest.body.count("Warning: time goes backward in {name}.")
      == if goes_back { 1 } else { 0 }
  }
}
