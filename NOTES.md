# Notes

## Open questions about the spec

1. **What is the real frame layout?** SPEC.md names the fields, but not their sizes, their units, the
   mode numbers, the flags or the checksum. They are made up here, and all live in src/frame.stet.
   Check them against the flight software before trusting a digest.
2. **Is a pass that begins in safe mode an entry?** No mode was heard before it, but the spacecraft is
   out of contact for most of an orbit, so most real entries look like this. It gets an alert, which
   says that the mode before is unknown. So a spacecraft that stays in safe mode causes one such alert
   for each pass.
3. **Can the spacecraft's clock go back?** It's assumed to keep running through a restart, since the
   stations' frames are merged by it.

## Rules that must always hold

1. We get an alert for every entry into safe mode that either station heard.
2. One entry gives one alert, however many stations heard it.
3. Nobody gets a pass's digest before all of that pass's alerts.
4. A frame whose checksum fails is counted, and nothing in it is believed.
5. Decoding a valid frame and encoding it again gives back the same bytes.
6. The relay's password is never printed, and never sent without encryption.
