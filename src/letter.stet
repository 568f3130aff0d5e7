// A mail, before it's addressed. The key says what it's about, so it's the same in every run, and
// differs from any other letter's. It has 8 to 60 letters, digits and hyphens, to fit a Message-ID.
pub data Letter { key: Text, subject: Text, body: Text }
