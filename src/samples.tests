// Sample frames that the tests share, and the mail for them.
import ./capture { Capture }
import ./frame { Frame, Mode }
import ./letter { Letter }
import ./pass { PassMail }

pub const boot: Mode = 0
pub const nominal: Mode = 1
pub const payload: Mode = 2
pub const safe: Mode = 4

// 2027-01-07T00:00:00Z
pub const start_time: u32 = 1_799_280_000

// Returns a frame of a spacecraft that sends one every ten seconds from `start_time`.
pub fn beacon(counter: Int, mode: Mode, flags: u8 = 0) -> Frame {
  Frame {
    counter: u32(counter),
    time: start_time + u32(counter * 10),
    mode,
    flags,
    battery_millivolts: 7400,
    temperature_tenths: 215,
  }
}

pub fn beacon_at(time: u32, counter: Int, mode: Mode) -> Frame {
  Frame { ..beacon(counter, mode), time }
}

pub fn file_of(frames: [Frame]) -> List<u8> { frames.flat_map(sent => frame.encode(sent)) }

pub fn heard(station: Str, frames: [Frame], damaged_count: Int = 0) -> Capture {
  Capture { station, frames: copy frames, damaged_count }
}

// A pass's mail without a history.
pub fn mail_of(captures: [Capture]) -> PassMail { pass.mail_for(captures, Moment.epoch()) }

// The same, for a pass whose only capture is north.cap.
pub fn mail_alone(frames: [Frame]) -> PassMail { mail_of([heard("north.cap", frames)]) }

pub fn letters_of(mail: PassMail) -> List<Letter> { mail.alerts + [mail.digest] }

pub fn subjects_of(letters: [Letter]) -> List<Text> { letters.map(letter => letter.subject) }
