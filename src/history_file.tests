import ./samples { beacon, heard, nominal, safe }

test "a history with any byte changed, or that's cut short or added to, is refused" {
  var known = History()
  _ = known.add_pass([heard("north", [beacon(1, nominal), beacon(2, safe)])], Moment.epoch())
  saved = encode(known)
  expect saved.starts_with("beacon-mail history\n")
  expect decode(saved) == known
  expect decode(saved + [0]) fails NotAHistory {}
  for position in 0..saved.size {
    var damaged = copy saved
    damaged[position] ^= 0x01
    expect decode(damaged) fails NotAHistory {}
    if position > 0 { expect decode(saved[..position]) fails NotAHistory {} }
  }
}
