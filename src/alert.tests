import ./samples { payload, start_time }

test "an alert gives the spacecraft time, the mode before and the flags" {
  entry = SafeEntry { id: EntryId { time: start_time + 20, mode_before: payload }, flags: 0x05 }
  body = """
    The spacecraft went into safe mode.

    Spacecraft time: 2027-01-07T00:00:20Z (the first frame heard in safe mode)
    Mode before:     payload
    Flags set:       low battery, too cold (0x05)

    """
  expect write(entry) == Letter {
    key: "alert-1799280020-2",
    subject: "SAFE MODE entered at 2027-01-07T00:00:20Z",
    body,
  }
}

test "an alert says when the mode before isn't known" {
  alert = write(SafeEntry { id: EntryId { time: start_time, mode_before: none }, flags: 0 })
  expect alert.subject == "SAFE MODE already entered by 2027-01-07T00:00:00Z"
  expect alert.body.contains("Mode before:     unknown, as the pass began in safe mode\n")
  expect alert.body.contains("Flags set:       none (0x00)\n")
}

test "any entry's key fits a Message-ID" (entry: SafeEntry) {
  key = write(entry).key
  expect 8 <= key.size <= 60
  expect key.bytes.all(byte => byte.is_letter() or byte.is_digit() or byte == '-')
}
