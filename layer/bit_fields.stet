// Numbers of up to 33 bits, packed into bytes at any bit.

pub type Width = Int where 1 <= it <= 33
pub type Value = u64 where it < 1 << 33

// A field is loaded as the 8 bytes that begin where it does.
pub const padding = 8

// The number that `width` bits hold, starting at `bit`.
pub spec fn value_at(bytes: [u8], bit: Int, width: Width) -> Value {
  opaque

  if not has_room(bytes, bit) { return 0 }
  (bytes.load_le64(bit >> 3) >> (bit & 7)) & mask(width)
}

pub spec fn has_room(bytes: [u8], bit: Int) -> Bool {
  0 <= bit and (bit >> 3) + padding <= bytes.size
}

pub inline fn load(bytes: [u8], bit: Int, width: Width) -> Value {
  claim result == value_at(bytes, bit, width)

  (bytes.load_le64(bit >> 3) >> (bit & 7)) & mask(width)
}

pub fn store(edit bytes: [u8], bit: Int, width: Width, value: u64) {
  proved require value < 1 << width

  claim value_at(bytes, bit, width) == value
  claim every other: Int {
    if other + width <= bit or bit + width <= other {
      value_at(bytes, other, width) == value_at(old bytes, other, width)
    }
  }

  before = bytes.load_le64(bit >> 3)
  after = (before & ~(mask(width) << (bit & 7))) | (value << (bit & 7))
  bytes.store_le64(bit >> 3, after)

  proof {
    word_is_its_bytes(old bytes, bit >> 3)
    word_is_its_bytes(bytes, bit >> 3)
    replaced_bits(before, bit & 7, width, value)
    prove every n in 0..8 * bytes.size {
      bit_at(bytes, n)
        == if bit <= n < bit + width { has_bit(value, n - bit) } else { bit_at(old bytes, n) }
    } by {
      if 8 * (bit >> 3) <= n < 8 * (bit >> 3) + 64 {
        prove bit_at(bytes, n) == has_bit(after, n - 8 * (bit >> 3))
      }
    }

    no_high_bits(value, width)
    same_bits(value_at(bytes, bit, width), value)
    prove every other: Int {
      if other + width <= bit or bit + width <= other {
        value_at(bytes, other, width) == value_at(old bytes, other, width)
      }
    } by {
      if has_room(bytes, other) {
        field_is_its_bits(bytes, other, width)
        field_is_its_bits(old bytes, other, width)
        same_bits(value_at(bytes, other, width), value_at(old bytes, other, width))
      }
    }
  }
}

fn mask(width: Width) -> u64 { (u64(1) << width) - 1 }

spec fn bit_at(bytes: [u8], n: Int) -> Bool {
  0 <= n < 8 * bytes.size and has_bit(bytes[n >> 3], n & 7)
}

proof fn word_is_its_bytes(bytes: [u8], at: Int) {
  require 0 <= at, at + 8 <= bytes.size
  claim every k in 0..64 { has_bit(bytes.load_le64(at), k) == bit_at(bytes, 8 * at + k) }
}

proof fn field_is_its_bits(bytes: [u8], bit: Int, width: Width) {
  require has_room(bytes, bit)
  claim every k in 0..64 {
    has_bit(value_at(bytes, bit, width), k) == (k < width and bit_at(bytes, bit + k))
  }

  word_is_its_bytes(bytes, bit >> 3)
}

proof fn replaced_bits(word: u64, shift: Int, width: Width, value: u64) {
  require 0 <= shift < 8, value < 1 << width
  claim every k in 0..64 {
    has_bit((word & ~(mask(width) << shift)) | (value << shift), k)
      == if shift <= k < shift + width { has_bit(value, k - shift) } else { has_bit(word, k) }
  }
}

proof fn no_high_bits(value: u64, width: Width) {
  require value < 1 << width
  claim every k in width..64 { not has_bit(value, k) }
}

proof fn same_bits(a: u64, b: u64) {
  require every k in 0..64 { has_bit(a, k) == has_bit(b, k) }
  claim a == b
}
