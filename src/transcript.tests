import unix { FakeStderr, Stderr }

with Stderr = FakeStderr.new()

// Returns what's shown of a relay that sends these pieces, and then hangs up.
fn shown_for(detail: Detail, pieces: [[u8]]) -> Text {
  start = Stderr.bytes.size
  var transcript = Transcript(detail)
  for piece in pieces { transcript.show_received(piece) }
  transcript.show_unfinished_line()
  Stderr.bytes[start..].utf8_lossy()
}

test "a reply's line is one line, wherever it's split" {
  reply = "250-Tromsø\r\n250-bare\n\r\n250 a\tb\rc\u{1b}[2J\r\n421 too bu\r".bytes
  at = each(0..reply.size)
  expect shown_for(:everything, [reply[..at], reply[at..]])
    == "< 250-Tromsø\n< 250-bare\n< \n< 250 a\u{fffd}b\u{fffd}c\u{fffd}[2J\n< 421 too bu\n"
}

test "a line is shown as soon as it's whole" {
  var transcript = Transcript(:everything)
  transcript.show_received("250-relay\r\n250 8BIT")
  expect Stderr.bytes.utf8_lossy() == "< 250-relay\n"
}

test "no reply can forge a line or act on the terminal" (lines: List<List<u8>>) {
  reply = lines.flat_map(line => concat([line, "\n"]))
  shown = shown_for(:everything, [reply])
  expect shown == shown_for(:everything, reply.chunks(1).list())
  expect shown.lines().size == reply.count(byte => byte == '\n')
  for line in shown.lines() {
    expect line.starts_with("< ") and not line.char_list().any(char => char.is_unsafe_to_print())
  }
}

test reply_line {
  :codes, "250-secret" => "250-(hidden)"
  :codes, "535 secret" => "535 (hidden)"
  :codes, "250"        => "250 (hidden)"
  :codes, "secret"     => "(hidden)"
  :codes, "250123"     => "(hidden)"
  :codes, "987 secret" => "(hidden)"
  :codes, "25"         => "(hidden)"
}

test "an IPv6 address is shown in its brackets" {
  address = settings.parse_peer("[::1]:25") else panic("it's an address")
  Transcript(:everything).show_connecting(address)
  expect Stderr.bytes.utf8_lossy() == "* connecting to [::1]:25\n"
}
