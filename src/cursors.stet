// What a client is given to ask for the next page. It's sealed, so that one that's miscopied is
// never believed. The seal is no secret, as a forged cursor changes only the answer to its request.
import crc

// The size shows any character that's added or dropped, and it comes first so that it shows any cut
// too. A CRC might miss those, but it never misses a change within two neighboring characters.
pub fn seal(body: Str) -> Text { "{body.size}:{crc.crc32(0, body)}:{body}" }

// Returns what was sealed, or none if the cursor isn't exactly as `seal` wrote it.
pub fn unseal(cursor: Str) -> Str? {
  (_, after_size) = cursor.cut(':')
  (_, after_checksum) = (try after_size).cut(':')
  body = try after_checksum
  if seal(body) == cursor { body } else { none }
}
