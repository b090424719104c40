// How a mask is packed into machine words where speed matters. The top 48 bits of each word are
// letters, which leaves the low 16 for whoever holds it.

pub const spare_bits = 16
pub const letters_per_word = 64 - spare_bits

// The number of words in a mask.
pub fn width(letter_count: Size) -> Size { max(1, letter_count.ceil_div(letters_per_word)) }

pub fn word_of(letter: Size) -> Size { letter / letters_per_word }

pub fn bit_of(letter: Size) -> Int { spare_bits + letter % letters_per_word }

// The lowest bit is set, so that the mask can be a tally's key.
pub fn pack(letters: [Size], letter_count: Size) -> List<u64> {
  var words = List.filled(width(letter_count), u64(0))
  words[0] = 1
  for letter in letters { words[word_of(letter)] |= u64(1) << bit_of(letter) }
  words
}

// Returns the highest letter in a mask that has one.
pub inline fn last_letter(mask: [u64]) -> Int {
  var last = mask[0].bit_width()
  for word in 1..mask.size {
    last = if mask[word] == 0 { last } else { word * letters_per_word + mask[word].bit_width() }
  }

  last - spare_bits - 1
}

expect last_letter(pack([3, 47], 100)) == 47 and last_letter(pack([3, 48], 100)) == 48
expect pack([0, 47, 49], 50) == [0x8000_0000_0001_0001, 0x2_0000]
