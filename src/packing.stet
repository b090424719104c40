// How a mask is packed into machine words where speed matters. The top 48 bits of each word are
// letters, which leaves the low 16 for whoever holds it.

pub const spare_bits = 16
pub const letters_per_word = 64 - spare_bits

// The number of words in a mask.
pub fn width(letter_count: Size) -> Size { max(1, letter_count.ceil_div(letters_per_word)) }

pub fn word_of(letter: Size) -> Size { letter / letters_per_word }

pub fn bit_of(letter: Size) -> Int { spare_bits + letter % letters_per_word }

pub spec fn is_set(bits: u64, k: Int) -> Bool { 0 <= k < 64 and (bits >> k) & 1 == 1 }

pub inline fn with_bit(bits: u64, k: Int) -> u64 {
  require spare_bits <= k < 64
  claim every other in 0..64 { is_set(result, other) == (other == k or is_set(bits, other)) }
  claim result & 0xffff == bits & 0xffff

  bits | (u64(1) << k)
}

// The mask has the bits of these letters, and no others. `bit_of` says where each letter goes.
pub spec fn is_mask(mask: [u64], bit_of: [Size], letters: [Size]) -> Bool {
  mask.size == max(1, bit_of.size.ceil_div(letters_per_word))
    and every word, bits in mask { has_letters(bits, word, bit_of, letters) }
}

// This word of a mask has a bit for each of these letters that belongs in it, and for no other.
pub spec fn has_letters(bits: u64, word: Int, bit_of: [Size], letters: [Size]) -> Bool {
  every k in spare_bits..64 {
    is_set(bits, k) == any letter in letters {
      bit_of.get(letter) is some(bit) and bit == letters_per_word * word + k - spare_bits
    }
  }
}

pub fn word_of_mask(word: Int, bit_of: [Size], letters: [Size]) -> u64 {
  claim has_letters(result, word, bit_of, letters) and result & 0xffff == 0

  var bits: u64 = 0
  for letter in letters {
    bit = bit_of[letter]
    if word_of(bit) == word { bits = with_bit(bits, spare_bits + bit % letters_per_word) }
  }

  bits
}

// The lowest bit is set, so that the mask can be a tally's key.
pub fn pack(letters: [Size], bit_of: [Size]) -> List<u64> {
  claim is_mask(result, bit_of, letters)

  var words = List.filled_by(width(bit_of.size), word => word_of_mask(word, bit_of, letters))
  words[0] |= 1
  words
}

// Returns the highest letter in a mask that has one.
pub inline fn last_letter(mask: [u64]) -> Int {
  var last = mask[0].bit_width()
  for word in 1..mask.size {
    last = if mask[word] == 0 { last } else { word * letters_per_word + mask[word].bit_width() }
  }

  last - spare_bits - 1
}

// Returns the bits for letters that stay in the alphabet's order.
pub fn in_order(letter_count: Size) -> List<Size> { List.filled_by(letter_count, at => Size(at)) }

expect last_letter(pack([3, 47], in_order(100))) == 47
  and last_letter(pack([3, 48], in_order(100))) == 48

expect pack([0, 47, 49], in_order(50)) == [0x8000_0000_0001_0001, 0x2_0000]
