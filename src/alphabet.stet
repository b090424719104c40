// The language's letters, and how a written word splits into them.
import unicode
import ./source
import ./splitting { accent_at, folded, is_simple, letters_of, matches, pieces_of }

// Keeps two letters apart that would otherwise be read as one, as in san|gu.
pub const mark: u8 = '|'

// A letter's position in the team's list, and so its bit in a mask.
pub type Letter = Size

// The longest match at some point in a word is no letter at all. `at` is the character there.
pub data Unspellable { at: Char }

pub type Alphabet {
  pub readonly names: List<Text>,  // as they're printed
  pub readonly keys: List<Text>,   // as they're matched
  by_first_byte: List<List<Letter>>,
}
  claim @by_first_byte.size == 256
  claim every letter, key in @keys { key.size > 0 and @by_first_byte[key[0]].has(letter) }
  // No letter is listed twice, or has a mark in it.
  claim every letter, key in @keys { @keys.find(key) == letter and not key.bytes.has(mark) }

// Reads letters that are separated by spaces or lines. "A a" lists one letter.
pub fn Alphabet.parse(file: Str) -> Alphabet {
  var alphabet = Alphabet { names: [], keys: [], by_first_byte: List.filled(256, List<Letter>()) }
  for line in source.lines(file) {
    for name in unicode.words(line.text) {
      if name.has(',') {
        fail line.mistake("separate letters with spaces, and not with commas")
      }

      key = normalize(name)
      if key.has(mark) {
        fail line.mistake("| keeps letters apart, so it can't be part of one")
      }

      if name.chars.any(c => c.is_unsafe_to_print()) {
        fail line.mistake("a letter can't have a control character")
      }

      // Such a letter would look right and never match, so its words would be offered too early.
      if name.chars.first_where(c => unicode.is_default_ignorable(c)) is some(unseen) {
        fail line.mistake("a letter can't have the invisible character {code_of(unseen)}")
      }

      if has_accent_at(name, 0) {
        fail line.mistake("write an accent together with its letter")
      }

      if not alphabet.keys.has(key) { alphabet.add(unicode.lower(name), key) }
    }
  }

  alphabet
}

fn Alphabet.add(edit self, take name: Text, take key: Text) {
  require key.size > 0
  proved require not @keys.has(key) and not key.bytes.has(mark)

  @by_first_byte[key[0]].push(@keys.size)
  @keys.push(key)
  @names.push(name)
}

pub fn Alphabet.size(self) -> Size { @keys.size }

pub fn Alphabet.find(self, name: Str) -> Letter? { @keys.find(normalize(name)) }

// Says whether any letter is written with this character, as a long vowel may be with a colon.
pub fn Alphabet.writes_with(self, c: Char) -> Bool {
  plain = "{plain_char(c)}"
  @keys.any(key => key.contains(plain))
}

pub fn Alphabet.show(self, letters: [Letter]) -> Text {
  letters.map(letter => @names[letter][..]).join(" ")
}

// Returns the letters of a word as it's written.
pub fn Alphabet.spell(self, written: Str) -> List<Letter> {
  claim if letters_of(@keys, normalize(written)) is some(found) {
    succeeds and result == found
  } else {
    fails
  }

  @split(normalize(written)).filter_map(piece => piece)
}

// Splits a word that's been normalized into letters, from left to right. A mark, or a hyphen that
// isn't a letter, only stops a match from reaching across it, and gives a none.
pub fn Alphabet.split(self, word: Str) -> List<Letter?> {
  claim if pieces_of(@keys, word) is some(pieces) { succeeds and result == pieces } else { fails }

  var pieces = List<Letter?>(), at: Size = 0
  pieces.reserve(word.size)
  while at < word.size {
    invariant if pieces_of(@keys, word.bytes[at..]) is some(rest) {
      pieces_of(@keys, word) == some(pieces + rest)
    } else {
      pieces_of(@keys, word) is none
    }

    if @longest_match(word.bytes[at..]) is some(letter) {
      pieces.push(letter)
      at += @keys[letter].size
    } else if word[at] == mark or word[at] == '-' {
      pieces.push(none)
      at += 1
    } else {
      (next, _) = word.bytes.decode_char(at) else panic("a letter is made of whole characters")
      fail Unspellable { at: next }
    }
  }

  pieces
}

// Returns the letter that some text begins with, unless what follows could make it a longer one.
pub fn Alphabet.sure_match(self, text: [u8]) -> Letter? {
  claim if result is not none {
    result == splitting.longest(@keys, text) and not splitting.could_go_on(@keys, text)
  }

  candidates = @by_first_byte[try text.first()]
  if candidates.any(
    letter => @keys[letter].size > text.size and @keys[letter].bytes.starts_with(text)
  ) {
    return none
  }

  @longest_match(text)
}

fn Alphabet.longest_match(self, rest: [u8]) -> Letter? {
  require rest.size > 0
  claim if result is some(letter) { letter < @keys.size and matches(rest, @keys[letter]) }
  claim every key in @keys {
    if matches(rest, key) { result is some(letter) and @keys[letter].size >= key.size }
  }

  claim result == splitting.longest(@keys, rest)

  var longest: Letter? = none, longest_size = 0
  candidates = @by_first_byte[rest[0]]
  for done, letter in candidates {
    invariant if longest is some(found) {
      found < @keys.size and longest_size == @keys[found].size and matches(rest, @keys[found])
    } else {
      longest_size == 0
    }

    invariant every tried in candidates[..done] {
      tried < @keys.size and if matches(rest, @keys[tried]) { longest_size >= @keys[tried].size }
    }

    key = @keys[letter]
    if key.size > longest_size and begins_with(rest, key) {
      longest = letter
      longest_size = key.size
    }
  }

  longest
}

fn begins_with(rest: [u8], key: Str) -> Bool {
  claim key.size == 0 or result == matches(rest, key)

  rest.starts_with(key) and not has_accent_at(rest, key.size)
}

fn has_accent_at(text: [u8], at: Int) -> Bool {
  claim result == accent_at(text, at)

  if text.get(at) is not some(0xcc..=0xff) { return false }
  (c, _) = text.decode_char(at) else return false
  prove Int(c) == utf8_point(text, at)
  is_accent(Int(c))
}

pub fn code_of(c: Char) -> Text { "U+{Int(c).hex(4).upper_ascii()}" }

pub fn is_accent(code: Int) -> Bool {
  u32.of(code) is some(number)
    and Char.of(number) is some(c)
    and unicode.category(c) == :nonspacing_mark
}

// Returns the form in which text is compared. It hides the differences that come from capitals,
// keyboards and word processors.
pub fn normalize(written: Str) -> Text {
  claim if is_simple(folded(written.chars.remaining())) {
    result == folded(written.chars.remaining())
  }

  if written.is_ascii() {
    proof ascii_is_folded(written)
    return written.lower_ascii()
  }

  var plain = ""
  plain.reserve(written.size)
  for c in written.chars {
    invariant plain.bytes + folded(_rest.chars.remaining()) == folded(written.chars.remaining())

    plain.push_char(plain_char(c))
  }

  // The accents begin at U+0300, whose first byte is 0xcc, and nothing before them ever changes.
  if plain.bytes.all(byte => byte < 0xcc) { plain } else { with_accents_joined(plain) }
}

// İ is the only capital whose small form takes two characters, so it serves as their plain form.
fn with_accents_joined(plain: Str) -> Text {
  small = "i\u{307}"
  unicode.nfc(plain.replace("İ", small)).replace(small, "İ")
}

// This is what `normalize` returns, in a form that a proof can use without calling it.
pub spec fn normal_form(written: Str) -> [u8] {
  plain = folded(written.chars.remaining())
  if is_simple(plain) { plain } else { normalize(written).bytes }
}

proof fn ascii_is_folded(text: Str) {
  require text.is_ascii()
  decreases text.size
  claim folded(text.chars.remaining()) == text.lower_ascii().bytes

  if text.size > 0 { ascii_is_folded(text[1..]) }
}

// A glottal stop gets typed as any of these apostrophes. If one were taken for punctuation, a
// lesson could offer it untaught.
pub fn plain_char(c: Char) -> Char {
  match c {
    '\u{0}'..='\u{7f}' => c.lower_ascii()
    '‘' | '’' | 'ʻ' | 'ʼ' | 'Ꞌ' | 'ꞌ' => '\''
    '\u{2010}' | '\u{2011}' => '-'
    '\u{345}' => c  // Folding would turn this Greek accent into a letter.
    else => unicode.fold_char(c)
  }
}

// Returns the usual ways to type a character that's in its plain form.
pub fn typed_forms(plain: Char) -> List<Char> {
  var forms = List<Char>()
  for c in [
    plain,
    unicode.upper_char(plain),
    unicode.title_char(plain),
    unicode.lower_char(plain),
  ] {
    if plain_char(c) == plain { forms.push_unique(c) }
  }

  if plain is '\'' | '-' {
    forms.extend(look_alikes.filter(c => plain_char(c) == plain))
  }

  forms
}

// All that `plain_char` takes for an apostrophe or a hyphen, from U+0080 to U+FFFF. They're found
// when the program is built.
const look_alikes: List<Char> = find_look_alikes()

fn find_look_alikes() -> List<Char> {
  var found = List<Char>()
  for code in 0x80..=0xffff {
    if Char.of(u32(code)) is some(c) and plain_char(c) is '\'' | '-' { found.push(c) }
  }

  found
}
