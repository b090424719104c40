// Finds the words of a story, by telling them from the punctuation around them. It copies nothing.
//
// Spaces and dashes divide a text into tokens, each of which is a word with some punctuation around
// it, or only punctuation. Two or more hyphens in a row are a dash too.
//
// There are three ways to ask for the words. They agree, and differ in what they cost:
// - `each_word` says where each one starts and makes no list, which suits the many short texts that
//   the automaton can't spell.
// - `words` returns a list, which a claim can speak of. It uses vectors, which suits a long text.
// - `first_word` stops there, so it can be given all the rest of a file.
import unicode
import ./alphabet { Alphabet }
import ./apostrophes { Edged }

// Only these may be printed without being taught. Any other character counts as part of a word, so
// that a digit, or a letter that the team forgot to list, can't slip into a lesson.
const usual_punctuation = ".,;:!?…¿¡()[]\"'“”„«»‹›<>-–—"

// The usual punctuation that no letter is written with, in each way that it may be typed.
pub type Punctuation {
  pub readonly chars: List<Char>,
  is_ascii_among: [Bool; 128],
  is_word_edge: [Bool; 256],  // No punctuation or mark begins or ends with this byte.
  edged: Edged,
}

pub fn Punctuation.of(letters: Alphabet, word_list: Str) -> Punctuation {
  // Some apostrophes, such as ꞌ, are only ever letters, even if the team hasn't listed one.
  chars = usual_punctuation.char_list()
    .filter(c => not letters.writes_with(c))
    .flat_map(c => alphabet.typed_forms(c))
    .filter(c => not unicode.is_letter(c))
  var is_ascii_among = [false; 128], is_word_edge = [true; 256]
  is_word_edge[alphabet.mark] = false
  for c in chars {
    for byte in "{c}".bytes { is_word_edge[byte] = false }
    if Int(c) < 128 { is_ascii_among[Int(c)] = true }
  }

  Punctuation { chars, is_ascii_among, is_word_edge, edged: Edged.of(letters, word_list) }
}

pub inline fn Punctuation.has(self, c: Char) -> Bool {
  if Int(c) < 128 { @is_ascii_among[Int(c)] } else { @chars.has(c) }
}

// Says whether it takes a look in the word list to tell this punctuation from part of a word.
pub fn Punctuation.depends_on_word(self, c: Char) -> Bool {
  apostrophes.is_apostrophe(c) and not @edged.is_empty()
}

// What lies between spaces and dashes. Its word still has its marks, and is empty if there's none.
pub data Token { opening: Str, word: Str, closing: Str }

pub inline fn Punctuation.token(self, text: Str) -> Token {
  from text

  (opening, rest) = unicode.split_prefix_where(text, c => @has(c))
  (word, closing) = unicode.split_suffix_where(rest, c => @has(c))
  if word.bytes.all(byte => byte == alphabet.mark) { return Token { opening, word: "", closing } }
  if @edged.is_empty() { return Token { opening, word, closing } }

  (before, after) = @edged.reach(opening, word, closing)
  (start, end) = (opening.size - before, text.size - closing.size + after)
  Token { opening: text[..start], word: text[start..end], closing: text[end..] }
}

// Returns the size of the space or dash that a text begins with, or 0 if it begins with neither.
fn Punctuation.gap_size(self, text: Str) -> Size {
  (c, size) = text.bytes.decode_char(0) else return 0
  if c.is_space() or (c is '–' | '—' and @has(c)) { return size }
  if not @has('-') { return 0 }
  hyphens = unicode.split_prefix_where(text, next => alphabet.plain_char(next) == '-').0
  if hyphens.size > size { hyphens.size } else { 0 }
}

// Returns what comes before the first space or dash, and what comes after it.
inline fn Punctuation.cut(self, text: Str) -> (Str, Str) {
  from text

  for at, byte in text.bytes {
    if not may_begin_gap(byte) { continue }
    size = @gap_size(text[at..])
    if size > 0 { return (text[..at], text[at + size..]) }
  }

  (text, "")
}

inline fn may_begin_gap(byte: u8) -> Bool {
  (byte <= ' ') | (byte == '-') | (byte == 0xc2) | (byte -% 0xe1 <= 2)
}

// Visits the text of each token, with where it starts.
pub inline fn Punctuation.each_token<E>(self, text: Str, visit: fn(Size, Str) fails E) {
  var rest = text
  while not rest.is_empty() {
    (written, after) = @cut(rest)
    if not written.is_empty() { visit(text.size - rest.size, written) }
    rest = after
  }
}

// Visits each word, with where it starts.
pub inline fn Punctuation.each_word<E>(self, text: Str, visit: fn(Size, Str) fails E) {
  @each_token(text, (start, written) => {
    Token { opening, word, .. } = @token(written)
    if not word.is_empty() { visit(start + opening.size, word) }
  })
}

// Returns all the words. It looks at 64 bytes at a time for what divides them.
pub fn Punctuation.words(self, text: Str) -> List<Str> {
  from text

  var found = List<Str>(), start: Size = 0
  found.reserve(text.size / 4)
  for first in 0..text.size by 64 {
    var bits = may_divide(text.bytes[first..].first_items(64))
    while bits != 0 {
      at = first + bits.trailing_zeros()
      bits &= bits - 1
      if at < start { continue }  // It's inside a row of hyphens.
      size = if text[at] == ' ' { 1 } else { @gap_size(text[at..]) }
      if size == 0 { continue }
      if @word_in(text[start..at]) is some(word) { found.push(word) }
      start = at + size
    }
  }

  if @word_in(text[start..]) is some(word) { found.push(word) }
  found
}

// Returns a bit for each byte that could begin a space or a dash.
simd fn may_divide(bytes: [u8]) -> u64 {
  require bytes.size <= 64

  var bits: u64 = 0
  for k in 0..bytes.size {
    bits |= if may_begin_gap(bytes[k]) { u64(1) << k } else { 0 }
  }

  bits
}

inline fn Punctuation.word_in(self, written: Str) -> Str? {
  from written

  if written.is_empty() { return none }
  if @is_word_edge[written[0]] & @is_word_edge[written[written.size - 1]] { return written }
  word = @token(written).word
  if word.is_empty() { none } else { word }
}

// Returns the first word, without reading any further. It's empty if there's none.
pub fn Punctuation.first_word(self, text: Str) -> Str {
  from text

  var rest = text
  while not rest.is_empty() {
    (written, after) = @cut(rest)
    word = @token(written).word
    if not word.is_empty() { return word }
    rest = after
  }

  ""
}
