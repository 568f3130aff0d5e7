import printf
import ./capture { Capture }
import ./frame { Frame }
import ./pass

// `compose` panics on a letter that isn't valid, and the session on one that isn't ASCII.
test "any pass's letters can be composed, whatever its file is called" (
  name: Text,
  frames: List<Frame>,
) {
  station = printf.replace_control_chars("{name}{each("", "Tromsø ".repeat(200))}")
  mail = pass.mail_for([Capture { station, frames: copy frames, damaged_count: 0 }], Clock.now())
  for letter in mail.alerts + [mail.digest] {
    message = compose(letter, "ops@example.com", ["ann@example.com"])
    expect message.is_ascii()
    expect message.contains("<{letter.key}@example.com>")
  }
}
