// Technicians copy session ids by hand, so each id carries a check. That lets the server recognize
// its ids after a restart, without having to save one whenever a session opens.
//
// An id's third and fourth groups begin with `c`, and its last eight digits make the whole 128-bit
// number a multiple of `modulus`. The other 22 digits are random.
part slips

import uuid { Uuid }

// A prime that fits in eight hex digits. One that's close to a power of two would let some pairs of
// wrong digits cancel out.
const modulus = 4_000_000_007

// An `older` id is a version 4 UUID, as the server issued before ids had a check. It differs from a
// `checked` id in both of the marked digits, so one slip can't turn either kind into the other.
pub type Kind = checked | older | invalid

pub fn new(random: [u8]) -> Uuid {
  require random.size == 16
  claim kind(result) is :checked

  Uuid { high, low } = uuid.from_bytes(random)
  marked = Uuid {
    high: (high & 0xffff_ffff_ffff_0fff) | 0xc000,
    low: (low & 0x0fff_ffff_0000_0000) | 0xc000_0000_0000_0000,
  }

  Uuid { ..marked, low: marked.low + u64(modulus - remainder(marked)) }
}

pub fn kind(id: Uuid) -> Kind {
  match (id.version(), id.low >> 60) {
    (0xc, 0xc) if remainder(id) == 0 => :checked
    (4, 8..=0xb) => :older
    else => :invalid
  }
}

fn remainder(id: Uuid) -> i128 { (i128(id.high % modulus) * (1 << 64) + id.low) % modulus }
