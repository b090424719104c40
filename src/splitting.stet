// The rule for splitting a word into letters, for claims to use. None of this is built.
//
// `keys` are the alphabet's letters, and a word has been normalized. Its pieces are its letters in
// order, with none for each mark or hyphen between them.
import ./alphabet { Letter }

// Returns none if the word can't be spelled. The longest match never backs up.
pub spec fn pieces_of(keys: [Text], word: [u8]) -> List<Letter?>? {
  decreases word.size

  if word.size == 0 { return some([]) }
  if longest(keys, word) is some(letter) {
    return some([some(letter)] + try pieces_of(keys, word[keys[letter].size..]))
  }

  if word[0] is not '|' | '-' { return none }
  some([none] + try pieces_of(keys, word[1..]))
}

pub spec fn letters_of(keys: [Text], word: [u8]) -> List<Letter>? {
  some((try pieces_of(keys, word)).filter_map(piece => piece))
}

pub spec fn longest(keys: [Text], rest: [u8]) -> Letter? {
  claim if result is some(letter) { letter < keys.size and is_longest(keys, rest, keys[letter]) }

  Letter.of(try keys.find_where(key => is_longest(keys, rest, key)))
}

pub spec fn is_longest(keys: [Text], rest: [u8], key: [u8]) -> Bool {
  matches(rest, key) and every other in keys { not matches(rest, other) or other.size <= key.size }
}

// An accent belongs to the character before it, so a letter can't end between the two.
pub spec fn matches(rest: [u8], key: [u8]) -> Bool {
  0 < key.size <= rest.size and rest[..key.size] == key and not accent_at(rest, key.size)
}

// The accents begin at U+0300, whose first byte is 0xcc.
pub spec fn accent_at(text: [u8], at: Int) -> Bool {
  0 <= at < text.size
    and text[at] >= 0xcc
    and utf8_whole(text, at)
    and alphabet.is_accent(utf8_point(text, at))
}

// Some letter begins with all of this text, and is longer.
pub spec fn could_go_on(keys: [Text], text: [u8]) -> Bool {
  any key in keys { key.size > text.size and key.bytes[..text.size] == text }
}

// It has only characters before U+0300. None is an accent, and normalizing never joins them.
pub spec fn is_simple(text: [u8]) -> Bool {
  every byte in text { byte < 0xcc }
}

pub spec fn typed(chars: [Char]) -> [u8] { chars.flat_map(c => utf8_of(Int(c))) }

pub spec fn folded(chars: [Char]) -> [u8] {
  chars.flat_map(c => utf8_of(Int(alphabet.plain_char(c))))
}

spec fn without_gaps(text: [u8]) -> [u8] { text.filter(byte => byte is not '|' | '-') }

spec fn written(keys: [Text], pieces: [Letter?]) -> [u8] {
  if pieces.size == 0 { return [] }
  rest = written(keys, pieces[1..])
  if pieces[0] is some(letter) and keys.get(letter) is some(key) { key.bytes + rest } else { rest }
}

// Nothing in a word escapes being taught: its letters write all of it, but for marks and hyphens.
pub proof fn letters_write_the_word(keys: [Text], word: [u8]) {
  decreases word.size
  claim if pieces_of(keys, word) is some(pieces) {
    without_gaps(written(keys, pieces)) == without_gaps(word)
  }

  if longest(keys, word) is some(letter) {
    letters_write_the_word(keys, word[keys[letter].size..])
  } else if word.size > 0 {
    letters_write_the_word(keys, word[1..])
  }
}

// The team's mark always wins over the longest match: each side of it is split by itself.
pub proof fn a_mark_keeps_letters_apart(keys: [Text], before: [u8], after: [u8]) {
  require every key in keys { not key.bytes.has('|') }
  decreases before.size
  claim if pieces_of(keys, before) is some(left) and pieces_of(keys, after) is some(right) {
    pieces_of(keys, before + ['|'] + after) == some(left + [none] + right)
  } else {
    pieces_of(keys, before + ['|'] + after) is none
  }

  word = before + ['|'] + after
  prove every key in keys { matches(word, key) == matches(before, key) }
  prove longest(keys, word) == longest(keys, before)
  if before.size > 0 {
    size = if longest(keys, before) is some(letter) { keys[letter].size } else { 1 }
    a_mark_keeps_letters_apart(keys, before[size..], after)
  }
}
