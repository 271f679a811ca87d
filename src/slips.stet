// Proves that a slip in copying a session's id always makes it invalid. It's about the characters
// that are typed, where the check works on numbers.
part of session_id

// Whether `typed` is `id` with just the character at `at` wrong. A capital isn't a mistake.
spec fn has_wrong_character(typed: [u8], id: [u8], at: Int) -> Bool {
  typed.size == id.size
    and 0 <= at < id.size
    and every i in 0..id.size { is_same(typed[i], id[i]) == (i != at) }
}

spec fn has_swap(typed: [u8], id: [u8], at: Int) -> Bool {
  typed.size == id.size
    and 0 <= at < id.size - 1
    and is_same(typed[at], id[at + 1])
    and is_same(typed[at + 1], id[at])
    and every i in 0..id.size { is_same(typed[i], id[i]) == (i != at and i != at + 1) }
}

spec fn is_same(a: u8, b: u8) -> Bool { a.lower_ascii() == b.lower_ascii() }

pub proof fn slip_is_invalid(id: Uuid, typed: [u8], at: Int) {
  require kind(id) is :checked
  require has_wrong_character(typed, "{id}", at) or has_swap(typed, "{id}", at)

  // **A slip is never read as an id, new or older.**
  claim if uuid.parse(typed) is some(misread) { kind(misread) is :invalid }

  if uuid.parse(typed) is some(misread) {
    spec issued = uuid.text_of(id)
    digits_give_id(issued, id)
    digits_give_id(typed, misread)
    slip_changes_remainder(typed, issued, at)
  }
}

// The number that these hex digits and hyphens spell.
spec fn number(word: [u8]) -> Int {
  claim result >= 0

  last = word.last() else return 0
  before = number(word[..word.size - 1])
  if last == '-' { before } else { 16 * before + digit_of(last) }
}

proof fn digits_give_id(word: [u8], id: Uuid) {
  require uuid.is_uuid_text(word) and uuid.parsed_bytes(word) == uuid.bytes_of(id)

  claim number(word) == id.high * (1 << 64) + id.low
  claim digit_of(word[14]) == id.version() and digit_of(word[19]) == id.low >> 60

  spec high = big_endian_bytes(id.high, 8)
  spec low = big_endian_bytes(id.low, 8)
  digits_give_bytes(word, 16)
  prove word[..36] == word and uuid.parsed_bytes(word)[..16] == high + low
  big_endian_join(high, low)
  digits_give_bytes(word, 7)
  digits_give_bytes(word, 9)
  prove low[0] == id.low >> 56 by { unfold big_endian_bytes(id.low, 8) 9 }
}

// How many characters spell an id's first `count` bytes.
spec fn width(count: Int) -> Int {
  hyphens = match count {
    0..=4 => 0
    5..=6 => 1
    7..=8 => 2
    9..=10 => 3
    else => 4
  }

  2 * count + hyphens
}

proof fn digits_give_bytes(word: [u8], count: Int) {
  require uuid.is_uuid_text(word) and 0 <= count <= 16

  spec bytes = uuid.parsed_bytes(word)
  spec end = width(count)

  claim if count > 0 {
    bytes[count - 1] == 16 * digit_of(word[end - 2]) + digit_of(word[end - 1])
  }

  claim number(word[..end]) == big_endian(bytes[..count])

  if count > 0 {
    digits_give_bytes(word, count - 1)
    prove bytes[count - 1] == 16 * digit_of(word[end - 2]) + digit_of(word[end - 1]) by {
      cases count
    }

    prove number(word[..end - 2]) == number(word[..width(count - 1)])
    prove number(word[..end - 1]) == 16 * number(word[..end - 2]) + digit_of(word[end - 2])
    prove number(word[..end]) == 16 * number(word[..end - 1]) + digit_of(word[end - 1])
    prove big_endian(bytes[..count]) == 256 * big_endian(bytes[..count - 1]) + bytes[count - 1]
  }
}

proof fn same_digits_give_same_number(a: [u8], b: [u8]) {
  require a.size == b.size and every i in 0..a.size { is_same(a[i], b[i]) }

  claim number(a) == number(b)

  if a.size > 0 {
    same_digits_give_same_number(a[..a.size - 1], b[..b.size - 1])
  }
}

proof fn slip_changes_remainder(typed: [u8], id: [u8], at: Int) {
  require has_wrong_character(typed, id, at) or has_swap(typed, id, at)
  require every i in 0..id.size {
    if id[i] == '-' { typed[i] == '-' } else { digit_of(id[i]) < 16 and digit_of(typed[i]) < 16 }
  }

  claim number(typed) % modulus != number(id) % modulus

  spec last = id.size - 1
  if is_same(typed[last], id[last]) {
    slip_changes_remainder(typed[..last], id[..last], at)
  } else {
    same_digits_give_same_number(typed[..at], id[..at])
  }
}
