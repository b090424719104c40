// Goes through a piece of text a block at a time, and sorts it into the words that the automaton
// has spelled and the lines or chunks that need the plain code.
//
// Each step is a loop of its own over a block's entries, which keeps it short enough for vectors.
import ./automaton
import ./blocks { Block, block_size, is_chunk, start_after }
import ./entries
import ./reading { Reader }
import ./texts { Kind, Piece }

// Vector loops may run this far past the last entry.
const room = block_size + 64

// One worker's memory for reading. An entry is a line of the word list, or a chunk of a story.
pub type Scanner {
  block: Block,
  starts: List<u16> = List.filled(room, u16(0)),
  ends: List<u16> = List.filled(room, u16(0)),  // On a line, this is where the word ends.
  uses: List<u64> = List.filled(room, u64(0)),
  masks: List<u64>,                             // the entries' packed masks, end to end
  doubts: List<u8> = List.filled(room, u8(0)),  // why the automaton's answer may not do
}

// A doubt is made of these bits.
const is_unusual: u8 = automaton.unusual
const is_suspect: u8 = 2

pub fn Scanner.new(reader: Reader, with_keys: Bool = false) -> Scanner {
  Scanner {
    block: Block.new(reader.speller, with_keys),
    masks: List.filled(room * reader.speller.width(), u64(0)),
  }
}

// Usual words that follow each other in a block, which starts at `base` within its piece. In a
// story, a word's range is its whole chunk.
pub type Run {
  reader: read Reader,
  pub readonly block: read Block,
  pub readonly base: Size,
  pub readonly starts: [u16],
  pub readonly ends: [u16],
  pub readonly uses: [u64],
  pub readonly masks: [u64],
}
  // Each word is a whole chunk of the block, and its mask has exactly its letters.
  claim @starts.size == @uses.size
    and @ends.size == @uses.size
    and @masks.size == @uses.size * @reader.speller.width()
  claim every at in 0..@uses.size { is_word(@reader, @block, @starts, @ends, @masks, at) }

spec fn is_word(
  reader: Reader,
  block: Block,
  starts: [u16],
  ends: [u16],
  masks: [u64],
  at: Int,
) -> Bool {
  width = reader.speller.width()
  is_whole_chunk(block.bytes(), starts, ends, at)
    and (at + 1) * width <= masks.size
    and reader.is_mask_of(
      block.bytes()[starts[at]..ends[at] + 1],
      masks[at * width..(at + 1) * width],
    )
}

spec fn is_whole_chunk(bytes: [u8], starts: [u16], ends: [u16], at: Int) -> Bool {
  starts.get(at) is some(start)
    and ends.get(at) is some(end)
    and is_chunk(bytes, start, end)
    and automaton.is_space(bytes[end])
}

// Each of the first `count` entries is unusual, or has the right mask.
spec fn Scanner.is_loaded(self, reader: Reader, count: Int) -> Bool {
  count <= @doubts.size and every at in 0..count {
    @doubts[at] & is_unusual != 0 or is_word(reader, @block, @starts, @ends, @masks, at)
  }
}

pub fn Run.size(self) -> Size { @uses.size }

pub inline fn Run.is_punctuated(self, at: Size) -> Bool {
  @block.flags(@ends[at]) & automaton.punctuated != 0
}

// Goes through a piece in order. It passes each run of usual words to `usual`, and the start and
// end of every other line or chunk to `other`.
pub inline fn Scanner.scan<C: Any>(
  edit self,
  reader: Reader,
  piece: Piece,
  edit context: C,
  usual: fn(edit C, Run),
  other: fn(edit C, Size, Size),
) {
  text = piece.text.bytes
  var base: Size = 0
  while base < text.size {
    size = block_end(text[base..], piece.kind)
    if size >= block_size {
      other(edit context, base, base + size)
    } else {
      for ahead in 0..block_size by 64 { text.prefetch(base + 2 * block_size + ahead) }
      count = @load(reader, text[base..base + size], piece.kind)
      var first: Size = 0
      while first < count {
        miss = @next_miss(reader, first, count)
        if first < miss { usual(edit context, @run(reader, base, first, miss)) }
        if miss < count and @starts[miss] + 1 < @starts[miss + 1] {
          other(edit context, base + @starts[miss], base + @starts[miss + 1] - 1)
        }

        first = miss + 1
      }
    }

    base += size + 1
  }
}

inline fn Scanner.run(self, reader: Reader, base: Size, first: Size, end: Size) -> Run {
  from self, reader
  claim result.size() == end - first
  proved require every at in first..end { is_word(reader, @block, @starts, @ends, @masks, at) }

  width = reader.speller.width()
  (starts, ends, masks) =
    (@starts[first..end], @ends[first..end], @masks[first * width..end * width])

  Run { reader, block: @block, base, starts, ends, uses: @uses[first..end], masks }
}

// Returns how much fits in a block, or the size of a first line or chunk that's too long for one.
fn block_end(text: [u8], kind: Kind) -> Size {
  if text.size < block_size { return text.size }
  entries.last_boundary(text[..block_size], kind) else entries.next_boundary(text, kind)
}

// Fills in the entries for a block's text, and returns how many there are.
fn Scanner.load(edit self, reader: Reader, text: [u8], kind: Kind) -> Size {
  claim @is_loaded(reader, result)

  @block.load(reader.speller, text)
  @starts[0] = 0
  count = match kind {
    :word_list => split_lines(@block, edit @starts, edit @ends, edit @uses, edit @doubts)
    :story => split_chunks(@block.spaces(), edit @starts, edit @ends, edit @uses, edit @doubts)
  }

  // The word list may have no punctuation around its words.
  forbidden = match kind {
    :word_list => automaton.unusual | automaton.punctuated
    :story => automaton.unusual
  }

  @block.read_masks(@ends[..count], forbidden, edit @masks, edit @doubts)
  prove every at in 0..count {
    if @doubts[at] & is_unusual == 0 { is_word(reader, @block, @starts, @ends, @masks, at) }
  } by {
    mask = @masks.chunk(at, @block.width())
    blocks.a_mask_is_its_chunks(
      @block,
      reader.speller,
      text.size,
      @starts[at],
      @ends[at],
      mask,
      @doubts[at],
    )
    reading.the_speller_is_right(reader, @block.bytes()[@starts[at]..@ends[at] + 1], mask)
  }

  reader.flag_suspects(@masks, edit @doubts[..count], is_suspect)
  count
}

// An entry's word ends at one of the spaces, and starts just after the one before.
spec fn is_entry(spaces: [u16], start: u16, end: u16, at: Int) -> Bool {
  spaces.get(at) == end and start == start_after(spaces, at)
}

simd fn split_chunks(
  spaces: [u16],
  edit starts: [u16],
  edit ends: [u16],
  edit uses: [u64],
  edit doubts: [u8],
) -> Size {
  require spaces.size < room,
    starts.size == room,
    ends.size == room,
    uses.size == room,
    doubts.size == room
  proved require starts[0] == 0
  claim result <= room and every at in 0..result { is_entry(spaces, starts[at], ends[at], at) }

  for at, space in spaces { starts[at + 1] = space + 1 }
  ends[..spaces.size].copy_from(spaces)
  uses[..spaces.size].fill(1)
  doubts[..spaces.size].fill(0)
  spaces.size
}

// A usual line has a word, and perhaps one space or tab and up to eight digits.
simd fn split_lines(
  block: Block,
  edit starts: [u16],
  edit ends: [u16],
  edit uses: [u64],
  edit doubts: [u8],
) -> Size {
  require starts.size == room, ends.size == room, uses.size == room, doubts.size == room
  proved require starts[0] == 0
  claim result <= room and every line in 0..result {
    any at in 0..block.spaces().size { is_entry(block.spaces(), starts[line], ends[line], at) }
  }

  bytes = block.bytes()
  spaces = block.spaces()
  var count: Size = 0, at: Size = 0
  while at < spaces.size {
    invariant count < room and starts[count] == start_after(spaces, at)

    end: Size = spaces[at]
    var number: u32? = 1, stop = end
    if bytes[end] is ' ' | '\t' {
      at += 1
      stop = spaces[at]
      number = parse_count(bytes.load_le64(end + 1), stop - end - 1)
    }

    if bytes[stop] != '\n' {
      if bytes[stop] != '\r' or bytes[stop + 1] != '\n' { number = none }
      while bytes[spaces[at]] != '\n' { at += 1 }
      stop = spaces[at]
    }

    // A word of only hyphens is a mistake, even where the automaton can spell it.
    if bytes[starts[count]] == '-' { number = none }

    ends[count] = u16(end)
    uses[count] = number else 0
    doubts[count] = if number is none { is_unusual } else { 0 }
    count += 1
    starts[count] = u16(stop + 1)
    at += 1
  }

  count
}

// Reads the first `size` of eight bytes as a number, all at once.
inline fn parse_count(bytes: u64, size: Int) -> u32? {
  if not 1 <= size <= 8 { return none }
  digits = (bytes ^ 0x3030_3030_3030_3030) <<% (64 - 8 * size)
  if (digits | (digits +% 0x0606_0606_0606_0606)) & 0xf0f0_f0f0_f0f0_f0f0 != 0 { return none }
  pairs = ((digits *% (10 << 8 | 1)) >> 8) & 0x00ff_00ff_00ff_00ff
  fours = ((pairs *% (100 << 16 | 1)) >> 16) & 0x0000_ffff_0000_ffff
  u32((fours *% (10_000 << 32 | 1)) >> 32)
}

// Returns the next entry that needs the plain code, or `count` if there's none.
fn Scanner.next_miss(self, reader: Reader, from: Size, count: Size) -> Size {
  claim result <= count and every at in from..result { @doubts[at] & is_unusual == 0 }

  var at = from
  loop {
    invariant every passed in from..at {
      passed < @doubts.size and @doubts[passed] & is_unusual == 0
    }

    at = first_nonzero(@doubts, at, count)
    if at == count
        or @doubts[at] != is_suspect
        or reader.may_be_aside(@block.bytes()[@starts[at]..=@ends[at]]) {
      return at
    }

    at += 1
  }
}

simd fn first_nonzero(bytes: [u8], from: Size, end: Size) -> Size {
  require bytes.size == room, end <= block_size
  claim result <= end and every at in from..result { bytes[at] == 0 }

  for first in from..end by 64 {
    var bits: u64 = 0
    for k in 0..64 {
      bits |= if bytes[first + k] != 0 { u64(1) << k } else { 0 }
    }

    if bits != 0 { return min(first + bits.trailing_zeros(), end) }
  }

  end
}

test "a count is read as parse_digits reads it" (bytes: [u8; 8], size: u8, is_numeric: Bool) {
  text = bytes.map(byte => if is_numeric { '/' + byte % 12 } else { byte })
  expect parse_count(text.load_le64(0), size % 9).map(count => Int(count))
    == text[..size % 9].parse_digits(10)
}
