// A mail, before it's addressed. The key says what it's about, so it's the same in every run, and
// differs from any other letter's. It has 8 to 60 letters, digits and hyphens, to fit a Message-ID.
pub data Letter { key: Key, subject: Text, body: Text }

// In the sent log, a space ends the key.
pub type Key = Text where not it.has(' ')
