// Words the alert for an entry into safe mode.
import ./frame { mode_name, names_of_flags, time_text }
import ./letter { Letter }
import ./timeline { EntryId, SafeEntry }

pub fn write(entry: SafeEntry) -> Letter {
  time = time_text(entry.id.time)
  (subject, mode_before) = if entry.id.mode_before is some(mode) {
    ("SAFE MODE entered at {time}", mode_name(mode))
  } else {
    ("SAFE MODE already entered by {time}", "unknown, as the pass began in safe mode")
  }

  flags = if entry.flags == 0 { "none" } else { names_of_flags(entry.flags).join(", ") }
  body = """
    The spacecraft went into safe mode.

    Spacecraft time: {time} (the first frame heard in safe mode)
    Mode before:     {mode_before}
    Flags set:       {flags} (0x{entry.flags.hex(2)})

    """
  Letter { key: key_of(entry.id), subject, body }
}

fn key_of(id: EntryId) -> Text {
  if id.mode_before is some(mode) { "alert-{id.time}-{mode}" } else { "alert-{id.time}-unknown" }
}
