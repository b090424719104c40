// Decides how each word is read. Most come straight from the automaton. The rest are spelled by the
// plain code, or else set aside for a Vocabulary: those that can't be spelled, and every use of a
// word that's marked anywhere, or that has such a word for a part.
import parallel
import ./alphabet { Alphabet, Letter, Unspellable }
import ./audit
import ./automaton { Automaton, Step }
import ./blocks { Speller }
import ./hashing { Filter }
import ./packing
import ./punctuation { Punctuation }
import ./splitting { is_simple, letters_of, pieces_of, typed }
import ./vocabulary

pub type Reader {
  pub readonly letters: read Alphabet,
  pub readonly punctuation: Punctuation,
  pub readonly speller: Speller,
  pub readonly bit_of: List<Size>,
  aside: read Set<Text>,  // the normalized words to set aside

  // A word from the automaton is only looked up among those if it gets past both of these. Its mask
  // is at hand, but many words share it.
  suspect_masks: Filter,
  suspect_keys: Filter,
}
  claim audit.is_faithful(@speller.machine, @letters.keys, @punctuation)
    and @speller.bit_of == @bit_of

// The mask has exactly the letters that the longest match finds in a chunk, where spaces and
// punctuation only keep letters apart. It says nothing of a chunk that isn't simple.
pub spec fn Reader.is_mask_of(self, chunk: [u8], mask: [u64]) -> Bool {
  every chars: List<Char> {
    if typed(chars) == chunk and is_simple(audit.seen(@punctuation, chars)) {
      letters_of(@letters.keys, audit.seen(@punctuation, chars)) is some(found)
        and packing.is_mask(mask, @bit_of, found)
    }
  }
}

pub proof fn the_speller_is_right(reader: Reader, chunk: [u8], mask: [u64]) {
  require reader.speller.finds(chunk, mask), chunk.last() is some(last) and automaton.is_space(last)
  claim reader.is_mask_of(chunk, mask)

  prove every chars: List<Char> {
    if typed(chars) == chunk and is_simple(audit.seen(reader.punctuation, chars)) {
      letters_of(reader.letters.keys, audit.seen(reader.punctuation, chars))
        == some(audit.walk(reader.speller.machine, automaton.start, chunk).letters)
    }
  } by {
    last = chars[chars.size - 1]
    prove chunk == typed(chars[..chars.size - 1]) + utf8_of(Int(last))
    audit.spells_as_the_rule_does(
      reader.speller.machine, reader.letters.keys, reader.punctuation, automaton.start, chars,
    )
  }
}

// `order` has every letter once, and gives the order of a mask's bits.
pub fn Reader.new(
  letters: Alphabet,
  take punctuation: Punctuation,
  machine: Automaton,
  order: [Letter],
  aside: Set<Text>,
) -> Reader {
  from letters, aside
  proved require audit.is_faithful(machine, letters.keys, punctuation)
  claim every letter in order {
    result.bit_of.get(letter) is some(own) and order.get(own) == letter
  }

  var bit_of = List.filled(order.size, Size(0))
  for bit, letter in order { bit_of[letter] = bit }

  var reader = Reader {
    letters,
    punctuation,
    speller: Speller.new(machine, bit_of, automaton.digit_base(letters)),
    bit_of,
    aside,
    suspect_masks: Filter.new(aside.size),
    suspect_keys: Filter.new(4 * aside.size),
  }

  for traits in parallel.map(aside.keys(), word => reader.traits(word)) {
    (mask, key) = traits else continue
    reader.suspect_masks.add(mask)
    reader.suspect_keys.add([key])
  }

  reader
}

// Returns a normalized word's mask, and the low bits of its digits read as a number.
fn Reader.traits(self, word: Str) -> (List<u64>, u64)? {
  pieces = @letters.split(word) catch Unspellable(_) { return none }
  var key: u64 = 0
  for piece in pieces {
    key = key *% u64(automaton.digit_base(@letters)) +% u64(automaton.digit_of(@letters, piece))
  }

  (@pack(pieces.filter_map(piece => piece)), key)
}

pub fn Reader.pack(self, letters: [Letter]) -> List<u64> {
  claim packing.is_mask(result, @bit_of, letters)

  packing.pack(letters, @bit_of)
}

// Sets a flag on each mask that a word that's set aside may have.
pub fn Reader.flag_suspects(self, masks: [u64], edit flags: [u8], flag: u8) {
  claim every at, before in old flags { flags[at] == before or flags[at] == before | flag }

  if @aside.is_empty() { return }
  width = @speller.width()
  if width == 1 {
    for at in 0..flags.size {
      flags[at] |= flag * u8(Int(@suspect_masks.has(masks.chunk(at, 1))))
    }
  } else {
    for at in 0..flags.size {
      flags[at] |= flag * u8(Int(@suspect_masks.has(masks.chunk(at, width))))
    }
  }
}

// Takes a closer look at a suspect's chunk, which has to include the space after it.
pub fn Reader.may_be_aside(self, chunk: [u8]) -> Bool {
  @suspect_keys.has([@speller.wrapped_key(chunk)])
}

// A word's letters with none for each hyphen, or else its normalized form.
pub type Verdict = spelled(List<Letter?>) | set_aside(Text)

// Spells a word with the plain code.
pub fn Reader.spell(self, written: Str) -> Verdict {
  claim if result is :spelled(pieces) {
    pieces_of(@letters.keys, alphabet.normalize(written)) == some(pieces)
  }

  if written.has(alphabet.mark) { return :set_aside(vocabulary.key_of(written)) }
  word = alphabet.normalize(written)
  if @aside.has(word) { return :set_aside(word) }
  pieces = @letters.split(word) catch Unspellable(_) { return :set_aside(word) }
  if pieces.all(piece => piece is none) { :set_aside(word) } else { :spelled(pieces) }
}
