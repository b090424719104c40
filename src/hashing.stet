// The hashes that the program's tables and filters share.

pub inline fn hash(key: [u64]) -> u64 {
  var mixed: u64 = 0
  for word in key {
    mixed ^= word
    mixed = (mixed ^ (mixed >> 29)) *% 0x9e37_79b9_7f4a_7c15
  }

  mixed
}

// Spreads a small number over all 64 bits, so that different sets of numbers seldom have the same
// sum or exclusive or.
pub fn scrambled(number: Size) -> u64 {
  mixed = u64(number + 1) *% 0x9e37_79b9_7f4a_7c15
  (mixed ^ (mixed >> 31)) *% 0xbf58_476d_1ce4_e5b9
}

// A set of hashes that has a few others by mistake.
pub type Filter { bits: List<u64>, shift: Int where 0 <= it < 64 }

pub fn Filter.new(count: Size) -> Filter {
  size_bits = u64(count).bit_width()
  Filter { bits: List.filled(1 << size_bits, u64(0)), shift: 58 - size_bits }
}

pub fn Filter.add(edit self, key: [u64]) {
  at = hash(key) >> @shift
  @bits[Int(at / 64)] |= u64(1) << Int(at % 64)
}

pub inline fn Filter.has(self, key: [u64]) -> Bool {
  at = hash(key) >> @shift
  (@bits[Int(at / 64)] >> Int(at % 64)) & 1 == 1
}
