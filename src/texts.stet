// The word list and the stories as they were read, and how they're shared out among the cores.
//
// An offset counts bytes as if the files lay end to end, so it also says which word came first.
import parallel
import ./alphabet

pub type Story { pub readonly name: Text, pub readonly text: Text, has_marks: Bool }

// This is the cheapest time to look for marks, since the text has only just been read.
pub fn Story.new(take name: Text, take text: Text) -> Story {
  Story { has_marks: text.has(alphabet.mark), name, text }
}

pub fn Story.body(self) -> Str { @text.trim_prefix("\u{feff}") }

pub type Texts {
  pub readonly word_list: Text,
  list_has_marks: Bool,
  pub readonly stories: List<Story>,
  offsets: List<Size>,  // where each story starts, and then where the last one ends
}

// Whole lines of the word list, or a part of one story.
pub data Piece { text: Str, offset: Size, story: Size? }

// Where a story may be cut into pieces.
pub type Cut = between_words | between_sentences

// The word list is read in the same way as a story, though its name isn't needed.
pub fn Texts.new(take list: Story, take stories: List<Story>) -> Texts {
  Story { text: word_list, has_marks: list_has_marks, .. } = take list
  var offsets: List<Size> = [word_list.size]
  for at, story in stories { offsets.push(offsets[at] + story.text.size) }
  Texts { word_list, list_has_marks, stories, offsets }
}

pub fn Texts.size(self) -> Size { @offsets[@stories.size] }

pub fn Texts.may_have_marks(self, piece: Piece) -> Bool {
  if piece.story is some(at) { @stories[at].has_marks } else { @list_has_marks }
}

// Returns the number of lines in the word list.
pub fn Texts.line_count(self) -> Size {
  parallel.map(@word_list.bytes.chunks(1 << 17).list(), part => count_newlines(part)).sum() + 1
}

simd fn count_newlines(text: [u8]) -> Size {
  require text.size <= 1 << 17

  var count: u32 = 0
  for byte in text { count += u32(Int(byte == '\n')) }
  count
}

pub fn Texts.rest_of_file(self, offset: Size) -> Str {
  if offset < @word_list.size { return @word_list[offset..] }
  story = @offsets.partition_point(start => start <= offset) - 1
  @stories[story].text[offset - @offsets[story]..]
}

pub fn Texts.slice(self, offset: Size, size: Size) -> Str { @rest_of_file(offset)[..size] }

// Returns all of the text in order, in batches of about `size` bytes.
pub fn Texts.batches(self, size: Size, cut: Cut) -> List<List<Piece>> {
  from self

  var batches = List<List<Piece>>(), room = 0
  for file in 0..=@stories.size {
    story = Size.of(file - 1)
    text = if story is some(at) { @stories[at].text[..] } else { @word_list[..] }
    var rest = text.trim_prefix("\u{feff}")
    while not rest.is_empty() {
      if room <= 0 {
        batches.push([])
        room = size
      }

      taken = if rest.size <= room {
        rest.size
      } else {
        room + next_cut(rest.bytes[room..], story is none, cut)
      }

      batches[batches.size - 1].push(Piece {
        text: rest[..taken],
        offset: @offsets[file] - rest.size,
        story,
      })

      rest = rest[taken..]
      room -= taken
    }
  }

  batches
}

// Cuts a long text at spaces, into shares for the cores.
pub fn shares(text: Str, size: Size = 1 << 16) -> List<Str> {
  from text
  require size > 0
  claim result.flat_map(share => share.bytes) == text.bytes

  var found = List<Str>(), rest = text
  while not rest.is_empty() {
    end = if rest.size <= size {
      rest.size
    } else {
      size + rest.bytes[size..].find_in_or_end(spaces)
    }

    found.push(rest[..end])
    rest = rest[end..]
  }

  found
}

pub const spaces = ascii_set(" \t\n\u{b}\u{c}\r")

fn next_cut(text: [u8], is_list: Bool, cut: Cut) -> Size {
  if is_list { return text.find_or_end('\n') }
  if cut == :between_words { return text.find_in_or_end(spaces) }

  // Only a blank line ends a sentence whatever came before it.
  var at = text.find_or_end('\n')
  while at < text.size {
    next = text.skip(at + 1, spaces)
    if text[at + 1..next].has('\n') { return at }
    at = next + text[next..].find_or_end('\n')
  }

  text.size
}

test "batches cover the text, and are cut only where they may be" {
  texts = Texts.new(Story.new("", "a 1\nb 2\nc"), [Story.new("", "\u{feff}d e\nf\r\n\r\ng")])
  shown = [Cut.between_words, :between_sentences].map(cut => {
    pieces = texts.batches(2, cut).flatten()
    expect pieces.all(piece => texts.slice(piece.offset, piece.text.size) == piece.text)
    pieces.map(piece => piece.text).join("/")
  })

  expect shown[0] == "a 1/\nb 2/\nc/d e/\nf/\r\n/\r\ng"
  expect shown[1] == "a 1/\nb 2/\nc/d e\nf\r/\n\r\ng"
}
