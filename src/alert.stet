// Words the alert for an entry into safe mode.
import ./frame { mode_name, names_of_flags, time_text }
import ./letter { Letter }
import ./timeline { EntryId, SafeEntry }

pub fn write(entry: SafeEntry) -> Letter {
  claim result.key == key_text(entry.id)

  time = time_text(entry.id.time)
  (subject, mode_before) = if entry.id.mode_before is some(mode) {
    ("SAFE MODE entered at {time}", mode_name(mode))
  } else {
    ("SAFE MODE already entered by {time}", "unknown, as the pass began in safe mode")
  }

  flags = if entry.flags == 0 { "none" } else { names_of_flags(entry.flags).join(", ") }
  body = """
    The spacecraft went into safe mode.

    Spacecraft time: {time} (the first frame heard in safe mode)
    Mode before:     {mode_before}
    Flags set:       {flags} (0x{entry.flags.hex(2)})

    """
  Letter { key: key_of(entry.id), subject, body }
}

fn key_of(id: EntryId) -> Text {
  claim result == key_text(id)

  if id.mode_before is some(mode) { "alert-{id.time}-{mode}" } else { "alert-{id.time}-unknown" }
}

// Sent logs hold these keys, so a new spelling would send old alerts again.
pub spec fn key_text(id: EntryId) -> [u8] {
  "alert-".bytes + signed_decimal(id.time) + ['-'] + mode_text(id.mode_before)
}

spec fn mode_text(mode_before: frame.Mode?) -> [u8] {
  if mode_before is some(mode) { signed_decimal(mode) } else { "unknown".bytes }
}

// The sent log knows an alert only by its key, so two entries with one key would lose an alert.
pub proof fn keys_differ(a: EntryId, b: EntryId) {
  about key_text(a), key_text(b)
  claim (key_text(a) == key_text(b)) == (a == b)
}
