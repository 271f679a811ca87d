// The slips that a technician can make in copying a session's id.

const id_characters = "0123456789abcdef-"

// Every change of one character to another of these, and every swap of two different neighbors.
pub fn slips(id: Str, characters: Str = id_characters) -> List<Text> {
  var words = List<Text>()
  for i in 0..id.size {
    for wrong in characters.chars { words.push("{id[..i]}{wrong}{id[i + 1..]}") }
    if i > 0 {
      words.push("{id[..i - 1]}{id[i..i + 1]}{id[i - 1..i]}{id[i + 1..]}")
    }
  }

  words.filter(word => not word.equals_no_case_ascii(id))
}

expect slips("a11", "1b") == ["111", "b11", "ab1", "1a1", "a1b"]

// Whether it's groups of 8, 4, 4, 4 and 12 hex digits.
pub fn has_form_of_id(word: Str) -> Bool {
  word.split('-').map(group => group.size) == [8, 4, 4, 4, 12]
    and word.lower_ascii().bytes.all(byte => id_characters.has(byte))
}
