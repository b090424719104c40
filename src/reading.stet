// Finds the words in a piece of text, each with its mask. Most come straight from the automaton.
// The rest are spelled by the plain code, or else set aside for a Vocabulary: those that can't be
// spelled, and every use of a word that's marked anywhere.
import hint
import parallel
import unicode
import ./alphabet { Alphabet, Letter, Unspellable }
import ./automaton { Automaton }
import ./blocks { Block, Speller, block_size }
import ./packing
import ./prose { Punctuation }
import ./tally
import ./texts { Piece, Texts }
import ./vocabulary { Uses }

// A word where it's written, in the list or in a story.
pub data Use { offset: Size, size: Size, uses: Uses }

// A line of the word list isn't a word and a count.
pub type Malformed {}

pub type Reader {
  pub readonly letters: read Alphabet,
  pub readonly punctuation: Punctuation,
  pub readonly speller: Speller,
  bit_of: List<Size>,
  aside: read Set<Text>,  // the normalized words to set aside

  // A word from the automaton is only looked up among those if it gets past both of these. Its mask
  // is at hand, but many words share it.
  suspect_masks: Filter,
  suspect_keys: Filter,
}

// A set of hashes that has a few others by mistake.
type Filter { bits: List<u64>, shift: Int where 0 <= it < 64 }

fn Filter.new(count: Size) -> Filter {
  size_bits = u64(count).bit_width()
  Filter { bits: List.filled(1 << size_bits, u64(0)), shift: 58 - size_bits }
}

fn Filter.add(edit self, key: [u64]) {
  at = tally.hash(key) >> @shift
  @bits[Int(at / 64)] |= u64(1) << Int(at % 64)
}

inline fn Filter.has(self, key: [u64]) -> Bool {
  at = tally.hash(key) >> @shift
  (@bits[Int(at / 64)] >> Int(at % 64)) & 1 == 1
}

// `order` has every letter once, and gives the order of a mask's bits.
pub fn Reader.new(
  letters: Alphabet,
  machine: Automaton,
  order: [Letter],
  aside: Set<Text>,
) -> Reader {
  from letters, aside

  var bit_of = List.filled(order.size, Size(0))
  for bit, letter in order { bit_of[letter] = bit }

  var reader = Reader {
    letters,
    punctuation: Punctuation.of(letters),
    speller: Speller.new(machine, bit_of, automaton.digit_base(letters)),
    bit_of,
    aside,
    suspect_masks: Filter.new(aside.size),
    suspect_keys: Filter.new(4 * aside.size),
  }

  for (mask, key) in parallel
      .map(aside.keys(), word => reader.traits(word))
      .filter_map(each => each) {
    reader.suspect_masks.add(mask)
    reader.suspect_keys.add([key])
  }

  reader
}

// Returns a normalized word's mask, and the low bits of its digits read as a number.
fn Reader.traits(self, word: Str) -> (List<u64>, u64)? {
  var letters = List<Letter>(), key: u64 = 0
  @letters.split(word, piece => {
    if piece is some(letter) { letters.push(letter) }
    key = key *% u64(automaton.digit_base(@letters)) +% u64(automaton.digit_of(@letters, piece))
  }) catch Unspellable(_) {
    return none
  }

  (@pack(letters), key)
}

pub fn Reader.pack(self, letters: [Letter]) -> List<u64> {
  packing.pack(letters.map(letter => @bit_of[letter]), @bit_of.size)
}

inline fn Reader.is_suspect(self, mask: [u64], block: Block, start: Size, end: Size) -> Bool {
  @aside.size > 0
    and @suspect_masks.has(mask)
    and @suspect_keys.has([@speller.wrapped_key(block.bytes()[start..=end])])
}

// The team's marks. One is loose if taking it out would change where its word begins or ends.
pub data Marks {
  words: Set<Text> = Set(),  // the normalized form of every word that has one somewhere
  any_is_loose: Bool = false,
}

pub fn find_marks(punctuation: Punctuation, texts: Texts) -> Marks {
  found = parallel.map(texts.batches(1 << 17, :between_words), batch => {
    var marks = Marks {}
    for piece in batch { marks.add(punctuation, piece) }
    marks
  })

  var all = Marks { any_is_loose: found.any(marks => marks.any_is_loose) }
  for marks in found { all.words.add_all(marks.words) }
  all
}

fn Marks.add(edit self, punctuation: Punctuation, piece: Piece) {
  is_list = piece.story is none
  var rest = piece.text
  while rest.bytes.find(alphabet.mark) is some(at) {
    start = (rest.bytes[..at].find_last_where(byte => is_boundary(byte, is_list)) else -1) + 1
    end = at + next_boundary(rest.bytes[at..], is_list)
    var unmarked = List<Text>()
    each_written(punctuation, rest[start..end], is_list, (_, written, _) => {
      word = vocabulary.without_marks(written)
      if word.size < written.size { _ = @words.add(alphabet.normalize(word)) }
      unmarked.push(word)
    }) catch Malformed(_) {}  // The census reports it.

    if not is_list {
      var bare = List<Text>()
      punctuation.each_word(
        vocabulary.without_marks(rest[start..end]),
        (_, word) => bare.push(word),
      )
      if bare != unmarked { @any_is_loose = true }
    }

    rest = rest[end..]
  }
}

// The word list is read a line at a time, and a story a chunk at a time.
inline fn is_boundary(byte: u8, is_list: Bool) -> Bool {
  if is_list { byte == '\n' } else { automaton.is_space(byte) }
}

fn next_boundary(text: [u8], is_list: Bool) -> Size {
  if is_list { text.find_or_end('\n') } else { text.find_in_or_end(texts.spaces) }
}

// Visits the word on a line of the list, or those in a chunk of a story, with where each starts.
pub fn each_written(
  punctuation: Punctuation,
  text: Str,
  is_list: Bool,
  visit: fn(Size, Str, Uses),
) {
  if not is_list {
    punctuation.each_word(text, (start, written) => visit(start, written, 1))
    return
  }

  (margin, entry) = unicode.split_prefix_where(text.cut('#').0, c => c.is_space())
  if entry.is_empty() { return }
  (written, uses) = vocabulary.parse_entry(unicode.trim(entry)) else fail Malformed {}
  visit(margin.size, written, uses)
}

// Returns the first word of the line or the chunk that starts at an offset.
pub fn word_at(punctuation: Punctuation, texts: Texts, offset: Size) -> Text {
  is_list = offset < texts.word_list.size
  rest = texts.rest_of_file(offset)
  var first: Text? = none
  each_written(punctuation, rest[..next_boundary(rest, is_list)], is_list, (_, written, _) => {
    if first is none { first = Text(written) }
  }) catch Malformed(_) {}

  first else panic("a word was found here before")
}

// Spells a word with the plain code, and returns none if it has to be set aside.
pub fn Reader.spell(self, written: Str) -> List<Letter?>? {
  if written.has(alphabet.mark) { return none }
  word = alphabet.normalize(written)
  if @aside.has(word) { return none }
  var pieces = List<Letter?>()
  @letters.split(word, piece => pieces.push(piece)) catch Unspellable(_) { return none }
  if pieces.all(piece => piece is none) { none } else { pieces }
}

// A word that the automaton spelled, within its block. In a story, the range is its whole chunk.
pub data Hit { start: u16, end: u16, uses: u32 }

// A line or a chunk that it didn't, and how many hits come before it.
data Miss { start: Size, end: Size, hits_before: Size }

// One worker's memory for reading. Its hits are those of the latest block.
pub type Scanner {
  pub readonly block: Block,
  hits: List<Hit> = List.filled(block_size, Hit { start: 0, end: 0, uses: 0 }),
  masks: List<u64>,
  misses: List<Miss> = [],
}

pub fn Scanner.new(reader: Reader, with_keys: Bool = false) -> Scanner {
  Scanner {
    block: Block.new(reader.speller, with_keys),
    masks: List.filled(block_size * reader.speller.width(), u64(0)),
  }
}

// Hits that follow each other, with their masks end to end. `base` is where their block starts.
pub data Run { block: read Block, base: Size, hits: [Hit], masks: [u64] }

// Goes through a piece in order. It passes each run of usual words to `usual`, and the start and
// end of every other line or chunk to `other`.
pub inline fn Reader.scan<C: Any>(
  self,
  piece: Piece,
  edit scanner: Scanner,
  edit context: C,
  usual: fn(edit C, Run),
  other: fn(edit C, Size, Size),
) {
  text = piece.text.bytes
  width = @speller.width()
  var base: Size = 0
  while base < text.size {
    size = block_end(text[base..], piece.story is none)
    for ahead in 0..block_size by 64 { text.prefetch(base + 2 * block_size + ahead) }
    scanner.load(self, text[base..base + size], piece.story is none)

    var first: Size = 0
    for Miss { start, end, hits_before } in scanner.misses {
      if first < hits_before {
        usual(edit context, Run {
          block: scanner.block,
          base,
          hits: scanner.hits[first..hits_before],
          masks: scanner.masks[first * width..hits_before * width],
        })
      }

      if start < end { other(edit context, base + start, base + end) }
      first = hits_before
    }

    base += size + 1
  }
}

// Returns how much fits in a block, or the size of a first line or chunk that's too long for one.
fn block_end(text: [u8], is_list: Bool) -> Size {
  if text.size < block_size { return text.size }
  text[..block_size].find_last_where(byte => is_boundary(byte, is_list))
    else next_boundary(text, is_list)
}

// Sorts a block's text into hits and misses. It always ends with a miss, which may be empty.
fn Scanner.load(edit self, reader: Reader, text: [u8], is_list: Bool) {
  @misses.clear()
  if text.size >= block_size {
    @misses.push(Miss { start: 0, end: text.size, hits_before: 0 })
    return
  }

  @block.load(reader.speller, text)

  // The usual width gets copies of the loops in which it's a constant.
  hit_count = match (is_list, reader.speller.width()) {
    (true, 1) => sort_lines(reader, @block, 1, edit @hits, edit @masks, edit @misses)
    (true, width) => sort_lines(reader, @block, width, edit @hits, edit @masks, edit @misses)
    (false, 1) => sort_chunks(reader, @block, 1, edit @hits, edit @masks, edit @misses)
    (false, width) => sort_chunks(reader, @block, width, edit @hits, edit @masks, edit @misses)
  }

  @misses.push(Miss { start: 0, end: 0, hits_before: hit_count })
}

inline fn sort_chunks(
  reader: Reader,
  block: Block,
  width: Size,
  edit hits: [Hit],
  edit masks: [u64],
  edit misses: List<Miss>,
) -> Size {
  var start: u16 = 0, count: Size = 0
  for end in block.spaces() {
    edit mask = masks.chunk(count, width)
    block.read_mask(end, edit mask)
    if block.flags(end) & automaton.unusual == 0
        and not reader.is_suspect(mask, block, start, end) {
      hits[count] = Hit { start, end, uses: 1 }
      count += 1
    } else if start < end {
      hint.cold_path()
      misses.push(Miss { start, end, hits_before: count })
    }

    start = end + 1
  }

  count
}

// A usual line has a word, and perhaps one space or tab and some digits.
inline fn sort_lines(
  reader: Reader,
  block: Block,
  width: Size,
  edit hits: [Hit],
  edit masks: [u64],
  edit misses: List<Miss>,
) -> Size {
  bytes = block.bytes()
  spaces = block.spaces()
  var start: u16 = 0, count: Size = 0, at = 0
  while at < spaces.size {
    end = spaces[at]
    var uses: Int? = 1, stop = end
    if bytes[end] is ' ' | '\t' {
      at += 1
      stop = spaces[at]
      uses = bytes[end + 1..stop].parse_digits(10)
    }

    if bytes[stop] == '\r' and bytes[stop + 1] == '\n' { (at, stop) = (at + 1, stop + 1) }
    edit mask = masks.chunk(count, width)
    block.read_mask(end, edit mask)
    if bytes[stop] == '\n'
        and uses is some(number)
        and number <= u32.max_value()
        and block.flags(end) == 0
        and not reader.is_suspect(mask, block, start, end) {
      hits[count] = Hit { start, end, uses: u32(number) }
      count += 1
    } else {
      hint.cold_path()
      while bytes[spaces[at]] != '\n' { at += 1 }
      stop = spaces[at]
      misses.push(Miss { start, end: stop, hits_before: count })
    }

    start = stop + 1
    at += 1
  }

  count
}
