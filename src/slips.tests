// The ways in which a cursor may be miscopied.

// Returns each other word that one slip makes of the cursor: it's cut short, or has a character
// dropped, swapped with the next, changed to one of `characters` or added from them.
pub fn of(cursor: Str, characters: Str) -> List<Text> {
  var found = List<Text>()
  for at in 0..=cursor.size {
    (head, tail) = (cursor[..at], cursor[at..])
    for character in characters.chars { found.push("{head}{character}{tail}") }
    if tail.is_empty() { break }
    found.push(head)
    found.push("{head}{tail[1..]}")
    for character in characters.chars { found.push("{head}{character}{tail[1..]}") }
    if tail.size > 1 { found.push("{head}{tail[1..2]}{tail[..1]}{tail[2..]}") }
  }

  found.filter(it => it != cursor and not it.is_empty())
}

expect of("ab", "x") == ["xab", "b", "xb", "ba", "axb", "a", "a", "ax", "abx"]
