// Finds the words in a piece of text, each with its mask. Most come straight from the automaton.
// The rest are spelled by the plain code, or else set aside for a Vocabulary: those that can't be
// spelled, and every use of a word that's marked anywhere.
import parallel
import unicode
import ./alphabet { Alphabet, Letter, Unspellable }
import ./automaton { Automaton }
import ./blocks { Block, Speller, block_size }
import ./packing
import ./prose { Punctuation }
import ./tally
import ./texts { Piece, Texts }
import ./vocabulary { Uses }

// A word where it's written, in the list or in a story.
pub data Use { offset: Size, size: Size, uses: Uses }

// A line of the word list isn't a word and a count.
pub type Malformed {}

pub type Reader {
  pub readonly letters: read Alphabet,
  pub readonly punctuation: Punctuation,
  pub readonly speller: Speller,
  bit_of: List<Size>,
  aside: read Set<Text>,  // the normalized words to set aside
  suspects: List<u64>,    // has the bit for the hash of each one's mask, and few others
}

// `order` has every letter once, and gives the order of a mask's bits.
pub fn Reader.new(
  letters: Alphabet,
  machine: Automaton,
  order: [Letter],
  aside: Set<Text>,
) -> Reader {
  from letters, aside

  var bit_of = List.filled(order.size, Size(0))
  for bit, letter in order { bit_of[letter] = bit }

  var reader = Reader {
    letters,
    punctuation: Punctuation.of(letters),
    speller: Speller.new(machine, bit_of),
    bit_of,
    aside,
    suspects: List.filled(1 << u64(4 * aside.size).bit_width(), u64(0)),
  }

  for word in aside {
    mask = reader.pack(letters.spell(word) catch Unspellable(_) { continue })
    (at, bit) = reader.suspect_bit(mask)
    reader.suspects[at] |= bit
  }

  reader
}

pub fn Reader.pack(self, letters: [Letter]) -> List<u64> {
  packing.pack(letters.map(letter => @bit_of[letter]), @bit_of.size)
}

inline fn Reader.suspect_bit(self, mask: [u64]) -> (Int, u64) {
  hash = tally.hash(mask)
  (Int(hash >> 26) & (@suspects.size - 1), u64(1) << Int(hash >> 58))
}

inline fn Reader.is_suspect(self, mask: [u64]) -> Bool {
  (at, bit) = @suspect_bit(mask)
  @suspects[at] & bit != 0
}

pub fn Reader.add_keys(edit self, machine: Automaton) {
  @speller.add_keys(machine, automaton.digit_base(@letters))
}

// The team's marks. One is loose if taking it out would change where its word begins or ends.
pub data Marks {
  words: Set<Text> = Set(),  // the normalized form of every word that has one somewhere
  any_is_loose: Bool = false,
}

pub fn find_marks(punctuation: Punctuation, texts: Texts) -> Marks {
  found = parallel.map(texts.batches(1 << 17, :between_words), batch => {
    var marks = Marks {}
    for piece in batch { marks.add(punctuation, piece) }
    marks
  })

  var all = Marks { any_is_loose: found.any(marks => marks.any_is_loose) }
  for marks in found { all.words.add_all(marks.words) }
  all
}

fn Marks.add(edit self, punctuation: Punctuation, piece: Piece) {
  is_list = piece.story is none
  var rest = piece.text
  while rest.bytes.find(alphabet.mark) is some(at) {
    start = (rest.bytes[..at].find_last_where(byte => is_boundary(byte, is_list)) else -1) + 1
    end = at + next_boundary(rest.bytes[at..], is_list)
    var unmarked = List<Text>()
    each_written(punctuation, rest[start..end], is_list, (_, written, _) => {
      word = vocabulary.without_marks(written)
      if word.size < written.size { _ = @words.add(alphabet.normalize(word)) }
      unmarked.push(word)
    }) catch Malformed(_) {}  // The census reports it.

    if not is_list {
      var bare = List<Text>()
      punctuation.each_word(
        vocabulary.without_marks(rest[start..end]),
        (_, word) => bare.push(word),
      )
      if bare != unmarked { @any_is_loose = true }
    }

    rest = rest[end..]
  }
}

// The word list is read a line at a time, and a story a chunk at a time.
inline fn is_boundary(byte: u8, is_list: Bool) -> Bool {
  if is_list { byte == '\n' } else { automaton.is_space(byte) }
}

fn next_boundary(text: [u8], is_list: Bool) -> Size {
  if is_list { text.find_or_end('\n') } else { text.find_in_or_end(texts.spaces) }
}

// Visits the word on a line of the list, or those in a chunk of a story, with where each starts.
pub fn each_written(
  punctuation: Punctuation,
  text: Str,
  is_list: Bool,
  visit: fn(Size, Str, Uses),
) {
  if not is_list {
    punctuation.each_word(text, (start, written) => visit(start, written, 1))
    return
  }

  (margin, entry) = unicode.split_prefix_where(text.cut('#').0, c => c.is_space())
  if entry.is_empty() { return }
  (written, uses) = vocabulary.parse_entry(unicode.trim(entry)) else fail Malformed {}
  visit(margin.size, written, uses)
}

// Returns the first word of the line or the chunk that starts at an offset.
pub fn word_at(punctuation: Punctuation, texts: Texts, offset: Size) -> Text {
  is_list = offset < texts.word_list.size
  rest = texts.rest_of_file(offset)
  var first: Text? = none
  each_written(punctuation, rest[..next_boundary(rest, is_list)], is_list, (_, written, _) => {
    if first is none { first = Text(written) }
  }) catch Malformed(_) {}

  first else panic("a word was found here before")
}

// Spells a word with the plain code, and returns none if it has to be set aside.
pub fn Reader.spell(self, written: Str) -> List<Letter?>? {
  if written.has(alphabet.mark) { return none }
  word = alphabet.normalize(written)
  if @aside.has(word) { return none }
  var pieces = List<Letter?>()
  @letters.split(word, piece => pieces.push(piece)) catch Unspellable(_) { return none }
  if pieces.all(piece => piece is none) { none } else { pieces }
}

// A word that the automaton spelled, in a block that starts at `base` within its piece. In a story,
// the range is its whole chunk.
pub data Hit { base: Size, start: Size, end: Size, uses: Uses, is_punctuated: Bool }

// Goes through a piece in order. It puts each usual word's mask in `mask` and passes it to `usual`,
// and passes the start and end of every other line or chunk to `other`.
pub inline fn Reader.scan<C: Any>(
  self,
  piece: Piece,
  edit block: Block,
  edit mask: [u64],
  edit context: C,
  usual: fn(edit C, Hit, [u64], Block),
  other: fn(edit C, Size, Size),
) {
  text = piece.text.bytes
  is_list = piece.story is none
  var base: Size = 0
  while base < text.size {
    size = block_end(text[base..], is_list)
    if size >= block_size {
      other(edit context, base, base + size)
    } else {
      block.load(@speller, text[base..base + size])
      if is_list {
        @scan_lines(block, base, edit mask, edit context, usual, other)
      } else {
        @scan_chunks(block, base, edit mask, edit context, usual, other)
      }
    }

    base += size + 1
  }
}

// Returns how much fits in a block, or the size of a first line or chunk that's too long for one.
fn block_end(text: [u8], is_list: Bool) -> Size {
  if text.size < block_size { return text.size }
  text[..block_size].find_last_where(byte => is_boundary(byte, is_list))
    else next_boundary(text, is_list)
}

inline fn Reader.scan_chunks<C: Any>(
  self,
  block: Block,
  base: Size,
  edit mask: [u64],
  edit context: C,
  usual: fn(edit C, Hit, [u64], Block),
  other: fn(edit C, Size, Size),
) {
  var start: Size = 0
  for end in block.spaces() {
    flags = block.flags(end)
    block.read_mask(end, edit mask)
    if flags & automaton.unusual == 0 and not @is_suspect(mask) {
      usual(edit context, Hit { base, start, end, uses: 1, is_punctuated: flags != 0 }, mask, block)
    } else if start < end {
      other(edit context, base + start, base + end)
    }

    start = Int(end) + 1
  }
}

// A usual line has a word, and perhaps one space or tab and some digits.
inline fn Reader.scan_lines<C: Any>(
  self,
  block: Block,
  base: Size,
  edit mask: [u64],
  edit context: C,
  usual: fn(edit C, Hit, [u64], Block),
  other: fn(edit C, Size, Size),
) {
  bytes = block.bytes()
  spaces = block.spaces()
  var start: Size = 0, at = 0
  while at < spaces.size {
    end: Size = spaces[at]
    var uses: Int? = 1
    if bytes[end] is ' ' | '\t' {
      at += 1
      uses = bytes[end + 1..spaces[at]].parse_digits(10)
    }

    if bytes[spaces[at]] == '\r' and bytes[Int(spaces[at]) + 1] == '\n' { at += 1 }
    block.read_mask(end, edit mask)
    if bytes[spaces[at]] == '\n'
        and uses is some(count)
        and block.flags(end) == 0
        and not @is_suspect(mask) {
      usual(edit context, Hit { base, start, end, uses: count, is_punctuated: false }, mask, block)
    } else {
      while bytes[spaces[at]] != '\n' { at += 1 }
      other(edit context, base + start, base + spaces[at])
    }

    start = Int(spaces[at]) + 1
    at += 1
  }
}
