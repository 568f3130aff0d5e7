// Words the alert for an entry into safe mode.
import ./frame { Frame, flags_text, mode_name, time_text }
import ./letter { Letter }
import ./timeline { EntryId, SafeEntry }

pub fn write(entry: SafeEntry) -> Letter {
  claim result.key == key_text(entry.id)

  compose(
    entry,
    entry.id.mode_before.map(mode => mode_name(mode))
      else "unknown, as the pass began in safe mode",
  )
}

// For an entry that came at some time in a long silence, between these two frames.
pub fn write_after_silence(last_heard: Frame, first: Frame) -> Letter {
  claim result.key == key_text(EntryId { time: first.time, mode_before: none })

  entry = SafeEntry { id: EntryId { time: first.time, mode_before: none }, flags: first.flags }
  compose(entry, "{mode_name(last_heard.mode)}, last heard at {time_text(last_heard.time)}")
}

fn compose(entry: SafeEntry, mode_before: Str) -> Letter {
  time = time_text(entry.id.time)
  entered = if entry.id.mode_before is none { "already entered by" } else { "entered at" }
  body = """
    The spacecraft went into safe mode.

    Spacecraft time: {time} (the first frame heard in safe mode)
    Mode before:     {mode_before}
    Flags set:       {flags_text(entry.flags)}

    """
  Letter { key: key_of(entry.id), subject: "SAFE MODE {entered} {time}", body }
}

fn key_of(id: EntryId) -> Text {
  claim result == key_text(id)

  if id.mode_before is some(mode) { "alert-{id.time}-{mode}" } else { "alert-{id.time}-unknown" }
}

// Sent logs hold these keys, so a new spelling would send old alerts again.
pub spec fn key_text(id: EntryId) -> [u8] {
  "alert-".bytes + signed_decimal(id.time) + ['-'] + mode_text(id.mode_before)
}

spec fn mode_text(mode_before: frame.Mode?) -> [u8] {
  if mode_before is some(mode) { signed_decimal(mode) } else { "unknown".bytes }
}

// The sent log knows an alert only by its key, so two entries with one key would lose an alert.
pub proof fn keys_differ(a: EntryId, b: EntryId) {
  about key_text(a), key_text(b)
  claim (key_text(a) == key_text(b)) == (a == b)
}
