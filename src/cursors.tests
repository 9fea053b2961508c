import ./slips

test "a cursor gives back what was sealed" (body: Text) { expect unseal(seal(body)) == body[..] }

test "no slip goes unnoticed, even one that leaves the checksum as it was" {
  body = "past/all/FN31/IO52/20m/1809597865"
  expect crc.crc32(0, body) == crc.crc32(0, body[..body.size - 1])

  characters = List.filled_by(94, i => "{Char(u8(33 + i))}").join("") + "é"
  for miscopied in slips.of(seal(body), characters) { expect unseal(miscopied) is none }
}
