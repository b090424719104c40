// Decides how each word is read. Most come straight from the automaton. The rest are spelled by the
// plain code, or else set aside for a Vocabulary: those that can't be spelled, and every use of a
// word that's marked anywhere, or that has such a word for a part.
import parallel
import unicode
import ./alphabet { Alphabet, Letter, Unspellable }
import ./audit
import ./automaton { Automaton, Step }
import ./blocks { Speller }
import ./joining
import ./packing
import ./punctuation { Punctuation }
import ./skimming
import ./splitting { is_simple, letters_of, pieces_of, typed }
import ./tally
import ./texts { Piece, Texts }
import ./vocabulary { Uses }

// A line of the word list isn't a word and a count.
pub type Malformed {}

pub type Reader {
  pub readonly letters: read Alphabet,
  pub readonly punctuation: Punctuation,
  pub readonly speller: Speller,
  pub readonly bit_of: List<Size>,
  aside: read Set<Text>,  // the normalized words to set aside

  // A word from the automaton is only looked up among those if it gets past both of these. Its mask
  // is at hand, but many words share it.
  suspect_masks: Filter,
  suspect_keys: Filter,
}
  claim audit.is_faithful(@speller.machine, @letters.keys, @punctuation)
    and @speller.bit_of == @bit_of

// The mask has exactly the letters that the longest match finds in a chunk, where spaces and
// punctuation only keep letters apart. It says nothing of a chunk that isn't simple.
pub spec fn Reader.is_mask_of(self, chunk: [u8], mask: [u64]) -> Bool {
  every chars: List<Char> {
    if typed(chars) == chunk and is_simple(audit.seen(@punctuation, chars)) {
      letters_of(@letters.keys, audit.seen(@punctuation, chars)) is some(found)
        and packing.is_mask(mask, @bit_of, found)
    }
  }
}

pub proof fn the_speller_is_right(reader: Reader, chunk: [u8], mask: [u64]) {
  require reader.speller.finds(chunk, mask), chunk.last() is some(last) and automaton.is_space(last)
  claim reader.is_mask_of(chunk, mask)

  prove every chars: List<Char> {
    if typed(chars) == chunk and is_simple(audit.seen(reader.punctuation, chars)) {
      letters_of(reader.letters.keys, audit.seen(reader.punctuation, chars))
        == some(audit.walk(reader.speller.machine, automaton.start, chunk).letters)
    }
  } by {
    last = chars[chars.size - 1]
    prove chunk == typed(chars[..chars.size - 1]) + utf8_of(Int(last))
    audit.spells_as_the_rule_does(
      reader.speller.machine, reader.letters.keys, reader.punctuation, automaton.start, chars,
    )
  }
}

// A set of hashes that has a few others by mistake.
type Filter { bits: List<u64>, shift: Int where 0 <= it < 64 }

fn Filter.new(count: Size) -> Filter {
  size_bits = u64(count).bit_width()
  Filter { bits: List.filled(1 << size_bits, u64(0)), shift: 58 - size_bits }
}

fn Filter.add(edit self, key: [u64]) {
  at = tally.hash(key) >> @shift
  @bits[Int(at / 64)] |= u64(1) << Int(at % 64)
}

inline fn Filter.has(self, key: [u64]) -> Bool {
  at = tally.hash(key) >> @shift
  (@bits[Int(at / 64)] >> Int(at % 64)) & 1 == 1
}

// `order` has every letter once, and gives the order of a mask's bits.
pub fn Reader.new(
  letters: Alphabet,
  take punctuation: Punctuation,
  machine: Automaton,
  order: [Letter],
  aside: Set<Text>,
) -> Reader {
  from letters, aside
  proved require audit.is_faithful(machine, letters.keys, punctuation)
  claim every letter in order {
    result.bit_of.get(letter) is some(own) and order.get(own) == letter
  }

  var bit_of = List.filled(order.size, Size(0))
  for bit, letter in order { bit_of[letter] = bit }

  var reader = Reader {
    letters,
    punctuation,
    speller: Speller.new(machine, bit_of, automaton.digit_base(letters)),
    bit_of,
    aside,
    suspect_masks: Filter.new(aside.size),
    suspect_keys: Filter.new(4 * aside.size),
  }

  for traits in parallel.map(aside.keys(), word => reader.traits(word)) {
    (mask, key) = traits else continue
    reader.suspect_masks.add(mask)
    reader.suspect_keys.add([key])
  }

  reader
}

// Returns a normalized word's mask, and the low bits of its digits read as a number.
fn Reader.traits(self, word: Str) -> (List<u64>, u64)? {
  pieces = @letters.split(word) catch Unspellable(_) { return none }
  var key: u64 = 0
  for piece in pieces {
    key = key *% u64(automaton.digit_base(@letters)) +% u64(automaton.digit_of(@letters, piece))
  }

  (@pack(pieces.filter_map(piece => piece)), key)
}

pub fn Reader.pack(self, letters: [Letter]) -> List<u64> {
  claim packing.is_mask(result, @bit_of, letters)

  packing.pack(letters, @bit_of)
}

// Sets a flag on each mask that a word that's set aside may have.
pub fn Reader.flag_suspects(self, masks: [u64], edit flags: [u8], flag: u8) {
  claim every at, before in old flags { flags[at] == before or flags[at] == before | flag }

  if @aside.is_empty() { return }
  width = @speller.width()
  if width == 1 {
    for at in 0..flags.size {
      flags[at] |= flag * u8(Int(@suspect_masks.has(masks.chunk(at, 1))))
    }
  } else {
    for at in 0..flags.size {
      flags[at] |= flag * u8(Int(@suspect_masks.has(masks.chunk(at, width))))
    }
  }
}

// Takes a closer look at a suspect's chunk, which has to include the space after it.
pub fn Reader.may_be_aside(self, chunk: [u8]) -> Bool {
  @suspect_keys.has([@speller.wrapped_key(chunk)])
}

// The team's marks. One is loose if taking it out would change where its word begins or ends.
pub data Marks {
  words: Set<Text> = Set(),  // the normalized form of every word that one may reach
  any_is_loose: Bool = false,
  any_is_carried: Bool = false,  // Some joined word has a marked word for a part.
}

pub fn find_marks(punctuation: Punctuation, texts: Texts) -> Marks {
  found = parallel.map(texts.batches(1 << 17, :between_words), batch => {
    var marks = Marks {}
    for piece in batch {
      if texts.may_have_marks(piece) { marks.add(punctuation, piece) }
    }

    marks
  })

  var all = Marks { any_is_loose: found.any(marks => marks.any_is_loose) }
  for marks in found { all.words.add_all(marks.words) }
  all
}

fn Marks.add(edit self, punctuation: Punctuation, piece: Piece) {
  is_list = piece.story is none
  each_with(piece.text, is_list, "|", text => {
    var unmarked = List<Text>()
    each_written(punctuation, text, is_list, (_, written, _) => {
      word = vocabulary.without_marks(written)
      if word.size < written.size { _ = @words.add(alphabet.normalize(word)) }
      unmarked.push(word)
    }) catch Malformed(_) {}  // The census reports it.

    if not is_list {
      var bare = List<Text>()
      punctuation.each_word(vocabulary.without_marks(text), (_, word) => bare.push(word))
      if bare != unmarked { @any_is_loose = true }
    }
  })
}

// Adds every joined word that has a marked word for a part. Stems decides which marks hold there.
pub fn Marks.carried(
  take self,
  letters: Alphabet,
  punctuation: Punctuation,
  machine: Automaton,
  texts: Texts,
) -> Marks {
  if @words.is_empty() or not joining.hyphens_join(letters) { return self }
  sieve = Sieve.new(letters, machine, @words)
  hyphens = alphabet.typed_forms('-').map(c => "{c}")
  found = parallel.map(texts.batches(1 << 17, :between_words), batch => {
    var joined = Set<Text>()
    for piece in batch {
      is_list = piece.story is none
      for hyphen in hyphens {
        each_with(piece.text, is_list, hyphen, text => {
          if not sieve.may_have_part(text) { return }
          each_written(punctuation, text, is_list, (_, written, _) => {
            word = vocabulary.key_of(written)
            if word.split('-').any(part => @words.has(part)) { joined.put(word) }
          }) catch Malformed(_) {}  // The census reports it.
        })
      }
    }

    joined
  })

  @any_is_carried = found.any(joined => not joined.is_empty())
  for joined in found { @words.add_all(joined) }
  self
}

// Rules out most joined words without the plain code, by the weight of each part's letters.
type Sieve { machine: read Automaton, weights: List<u64>, suspects: Filter }

fn Sieve.new(letters: Alphabet, machine: Automaton, words: Set<Text>) -> Sieve {
  from machine

  var weights = List.filled(automaton.digit_base(letters), u64(0))
  for letter in 0..letters.size() {
    weights[automaton.digit_of(letters, letter)] = skimming.weight_of(letter)
  }

  var suspects = Filter.new(4 * words.size)
  for word in words {
    pieces = letters.split(word) catch Unspellable(_) { continue }
    suspects.add([pieces.sum(piece => weights[automaton.digit_of(letters, piece)])])
  }

  Sieve { machine, weights, suspects }
}

// Says whether a text's first chunk may have one of the words for a part.
fn Sieve.may_have_part(self, text: [u8]) -> Bool {
  hyphen = @weights.size - 1
  var state = automaton.start, flags: u8 = 0, weight: u64 = 0
  for at in 0..=text.size {
    byte = text.get(at) else ' '
    Step { next, flags: raised, digits, .. } = @machine.step(state, byte)

    // A hyphen's digit waits for the letter after it, so it's always the first of its step.
    if digits[0] == hyphen {
      if @suspects.has([weight]) { return true }
      weight = 0
    }

    weight += @weights[digits[0]] + @weights[digits[1]] + @weights[digits[2]]
    (state, flags) = (next, flags | raised)
    if automaton.is_space(byte) { break }
  }

  @suspects.has([weight]) or flags & automaton.unusual != 0
}

// Visits each line of the list, or chunk of a story, that has a certain character.
pub inline fn each_with(text: Str, is_list: Bool, character: Str, visit: fn(Str)) {
  var rest = text
  while rest.bytes.find_bytes(character) is some(at) {
    start = (last_boundary(rest.bytes[..at], is_list) else -1) + 1
    end = at + next_boundary(rest.bytes[at..], is_list)
    visit(rest[start..end])
    rest = rest[end..]
  }
}

// The word list is read a line at a time, and a story a chunk at a time.
pub fn last_boundary(text: [u8], is_list: Bool) -> Size? {
  if is_list {
    text.find_last('\n')
  } else {
    text.find_last_where(byte => automaton.is_space(byte))
  }
}

pub fn next_boundary(text: [u8], is_list: Bool) -> Size {
  if is_list { text.find_or_end('\n') } else { text.find_in_or_end(texts.spaces) }
}

// Visits the word on a line of the list, or those in a chunk of a story, with where each starts.
pub fn each_written(
  punctuation: Punctuation,
  text: Str,
  is_list: Bool,
  visit: fn(Size, Str, Uses),
) {
  if is_list {
    each_listed(text, visit)
  } else {
    punctuation.each_word(text, (start, written) => visit(start, written, 1))
  }
}

pub fn each_listed(line: Str, visit: fn(Size, Str, Uses)) {
  (margin, entry) = unicode.split_prefix_where(line.cut('#').0, c => c.is_space())
  if entry.is_empty() { return }
  (written, uses) = vocabulary.parse_entry(unicode.trim(entry)) else fail Malformed {}
  visit(margin.size, written, uses)
}

// Returns the word that's been found at an offset before, perhaps after some punctuation.
pub fn word_at(punctuation: Punctuation, texts: Texts, offset: Size) -> Str {
  from texts

  rest = texts.rest_of_file(offset)
  if offset >= texts.word_list.size { return punctuation.first_word(rest) }
  unicode.split_prefix_where(rest, c => not c.is_space() and c != '#').0
}

// A word's letters with none for each hyphen, or else its normalized form.
pub type Verdict = spelled(List<Letter?>) | set_aside(Text)

// Spells a word with the plain code.
pub fn Reader.spell(self, written: Str) -> Verdict {
  claim if result is :spelled(pieces) {
    pieces_of(@letters.keys, alphabet.normalize(written)) == some(pieces)
  }

  if written.has(alphabet.mark) { return :set_aside(vocabulary.key_of(written)) }
  word = alphabet.normalize(written)
  if @aside.has(word) { return :set_aside(word) }
  pieces = @letters.split(word) catch Unspellable(_) { return :set_aside(word) }
  if pieces.all(piece => piece is none) { :set_aside(word) } else { :spelled(pieces) }
}
