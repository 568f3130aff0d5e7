import ./samples { beacon, beacon_at, nominal, safe, start_time }

fn joins(seconds_later: u32, counter: Int) -> Bool {
  frames = [beacon_at(start_time, 5, safe), beacon_at(start_time + seconds_later, counter, safe)]
  Track { frames }.joined_before(1) == frames[0]
}

test "frames up to an hour apart are joined, whatever the counter does" {
  expect joins(each(1, 3600), each(4, 5, 6))
}

test "frames up to a day apart are joined only if the counter goes up" {
  seconds: u32 = each(3601, 86_400)
  expect joins(seconds, 6)
  expect not joins(seconds, each(4, 5))
}

test "frames more than a day apart are never joined" { expect not joins(86_401, 6) }

fn Track.spans(self) -> List<(Int, Int)> { @stays().map(stay => (stay.first, stay.last)) }

test "a stay ends at another mode, a break or a long silence" {
  var track = Track {}
  track.add([beacon(0, safe), beacon(1, safe), beacon(2, nominal), beacon(3, safe)])
  track.add_break()
  track.add([beacon(4, safe), beacon(5, safe), beacon(9000, safe)])
  expect track.spans() == [(0, 1), (3, 3), (4, 5), (6, 6)]
}

test "frames that come late take their places, and identical ones are merged" {
  var track = Track {}
  track.add([beacon(1, safe), beacon(3, safe)])
  expect track.spans() == [(0, 1)]
  track.add([beacon(0, safe), beacon(1, safe), beacon(2, nominal)])
  expect track.spans() == [(0, 1), (3, 3)]
}

test "a break before any frame is no break" {
  var track = Track {}
  track.add_break()
  expect track == Track {}
}
