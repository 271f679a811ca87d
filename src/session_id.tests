import ./typing

const printable = List.filled_by(95, i => "{Char(u8(' ' + i))}").join("")

fn kind_of(word: Str) -> Kind? { kind(try uuid.parse(word)) }

test "a new id passes its check, and no slip in it is taken for an id" (random: [u8; 16]) {
  id = "{new(random)}"
  expect kind_of(id) == :checked and kind_of(id.upper_ascii()) == :checked
  for word in typing.slips(id, printable) {
    expect kind_of(word) == if typing.has_form_of_id(word) { :invalid } else { none }
  }
}

test "an older id is recognized, and no slip in it passes the check" (random: [u8; 16]) {
  id = "{uuid.v4(random)}"
  expect kind_of(id) == :older
  for word in typing.slips(id) { expect kind_of(word) != :checked }
}

// The ids that have been issued must stay good in later builds.
expect "{new([0; 16])}" == "00000000-0000-c000-c000-00000af1e7bc"
expect "{new([0xff; 16])}" == "ffffffff-ffff-cfff-cfff-ffff661cfa37"
