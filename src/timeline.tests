import ./samples { beacon, heard, nominal, payload, safe }

fn entries_heard(north: [Frame], south: [Frame]) -> List<SafeEntry> {
  safe_entries(merge([heard("north", north), heard("south", south)]))
}

fn entry_at(counter: Int, mode_before: Mode?, flags: u8 = 0) -> SafeEntry {
  SafeEntry { id: EntryId { time: beacon(counter, safe).time, mode_before }, flags }
}

expect entries_heard([], []) == []

test "an entry that both stations heard is found once" {
  frames = [beacon(1, nominal), beacon(2, safe, 3), beacon(3, safe, 1)]
  expect entries_heard(frames, frames) == [entry_at(2, nominal, 3)]
}

test "a station that missed the frames around an entry doesn't add another" {
  north = [beacon(1, nominal), beacon(2, payload), beacon(3, safe)]
  south = [beacon(1, nominal), beacon(4, safe)]
  expect entries_heard(north, south) == [entry_at(3, payload)]
}

test "a pass that begins in safe mode is an entry with no mode before it" {
  expect entries_heard([beacon(1, safe)], [beacon(2, safe)]) == [entry_at(1, none)]
}

test "a capture needn't be in order" {
  north = [beacon(4, safe), beacon(3, payload), beacon(2, safe), beacon(1, nominal)]
  expect entries_heard(north, []) == [entry_at(2, nominal), entry_at(4, payload)]
}

test "entries in the same second differ only by the mode before them" {
  modes: List<Mode> = [nominal, safe, payload, safe, nominal, safe]
  frames = List.filled_by(modes.size, i => Frame { ..beacon(0, modes[i]), counter: u32(i) })
  expect entries_heard(frames, frames) == [entry_at(0, nominal), entry_at(0, payload)]
}

type Hearing = north | south | both

test "the entries don't depend on who heard which frame" (sent: List<(Bool, Hearing)>) {
  var north = List<Frame>(), south = List<Frame>(), expected = List<SafeEntry>()
  for i, (is_safe, hearing) in sent {
    next = beacon(i, if is_safe { safe } else { nominal })
    if hearing != :south { north.push(next) }
    if hearing != :north { south.push(next) }
    if is_safe and i == 0 { expected.push(entry_at(i, none)) }
    if is_safe and i > 0 and not sent[i - 1].0 { expected.push(entry_at(i, nominal)) }
  }

  expect entries_heard(north, south) == expected
}
