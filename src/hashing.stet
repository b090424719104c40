// The hashes that the program's tables and filters share.

pub inline fn hash(key: [u64]) -> u64 {
  var mixed: u64 = 0
  for word in key {
    mixed ^= word
    mixed = (mixed ^ (mixed >> 29)) *% 0x9e37_79b9_7f4a_7c15
  }

  mixed
}

// A set of hashes that has a few others by mistake.
pub type Filter { bits: List<u64>, shift: Int where 0 <= it < 64 }

pub fn Filter.new(count: Size) -> Filter {
  size_bits = u64(count).bit_width()
  Filter { bits: List.filled(1 << size_bits, u64(0)), shift: 58 - size_bits }
}

pub fn Filter.add(edit self, key: [u64]) {
  at = hash(key) >> @shift
  @bits[Int(at / 64)] |= u64(1) << Int(at % 64)
}

pub inline fn Filter.has(self, key: [u64]) -> Bool {
  at = hash(key) >> @shift
  (@bits[Int(at / 64)] >> Int(at % 64)) & 1 == 1
}
