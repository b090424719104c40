// The word list and the stories as they were read, and how they're shared out among the cores.
//
// An offset counts bytes as if the files lay end to end, so it also says which word came first.
import parallel
import ./alphabet

// The word list is read a line at a time, and a story a chunk at a time.
pub type Kind = word_list | story

// What a file of either kind holds.
pub type Contents { pub readonly text: Text, has_marks: Bool }

// This is the cheapest time to look for marks, since the text has only just been read.
pub fn Contents.new(take text: Text) -> Contents {
  Contents { has_marks: text.has(alphabet.mark), text }
}

// A file can begin with two byte-order marks, if an editor added one without seeing the first.
// Reading it drops one, and `Str.lines` drops the other, so what's read without `lines` has to drop
// it too. Otherwise the census and `spell` would disagree on the list's first word.
fn Contents.body(self) -> Str { @text.trim_prefix("\u{feff}") }

pub data Story { name: Text, contents: Contents }

pub fn Story.body(self) -> Str { @contents.body() }

pub type Texts {
  list: Contents,
  pub readonly stories: List<Story>,
  offsets: List<Size>,  // where each story starts, and then where the last one ends
}

// Whole lines of the word list, or a part of one story.
pub data Piece { text: Str, offset: Size, kind: Kind, may_have_marks: Bool }

// Where a story may be cut into pieces.
pub type Cut = between_words | between_sentences

pub fn Texts.new(take list: Contents, take stories: List<Story>) -> Texts {
  var offsets: List<Size> = [list.text.size]
  for at, story in stories { offsets.push(offsets[at] + story.contents.text.size) }
  Texts { list, stories, offsets }
}

// It still has any second byte-order mark, which `lines` will drop.
pub fn Texts.word_list(self) -> Str { @list.text }

pub fn Texts.size(self) -> Size { @offsets[@stories.size] }

pub fn Texts.kind_at(self, offset: Size) -> Kind {
  if offset < @list.text.size { :word_list } else { :story }
}

// Returns the number of lines in the word list.
pub fn Texts.line_count(self) -> Size {
  parallel.map(@list.text.bytes.chunks(1 << 17).list(), part => count_newlines(part)).sum() + 1
}

simd fn count_newlines(text: [u8]) -> Size {
  require text.size <= 1 << 17

  var count: u32 = 0
  for byte in text { count += u32(Int(byte == '\n')) }
  count
}

pub fn Texts.rest_of_file(self, offset: Size) -> Str {
  if @kind_at(offset) == :word_list { return @list.text[offset..] }
  story = @offsets.partition_point(start => start <= offset) - 1
  @stories[story].contents.text[offset - @offsets[story]..]
}

pub fn Texts.slice(self, offset: Size, size: Size) -> Str { @rest_of_file(offset)[..size] }

// Returns all of the text in order, in batches of about `size` bytes.
pub fn Texts.batches(self, size: Size, cut: Cut) -> List<List<Piece>> {
  from self

  var batches = List<List<Piece>>(), room = 0
  for file in 0..=@stories.size {
    kind: Kind = if file == 0 { :word_list } else { :story }
    contents = if file == 0 { @list } else { @stories[file - 1].contents }
    var rest = contents.body()
    while not rest.is_empty() {
      if room <= 0 {
        batches.push([])
        room = size
      }

      taken = if rest.size <= room {
        rest.size
      } else {
        room + next_cut(rest.bytes[room..], kind, cut)
      }

      batches[batches.size - 1].push(Piece {
        text: rest[..taken],
        offset: @offsets[file] - rest.size,
        kind,
        may_have_marks: contents.has_marks,
      })

      rest = rest[taken..]
      room -= taken
    }
  }

  batches
}

// Cuts a long text at spaces, into shares for the cores.
pub fn shares(text: Str, size: Size = 1 << 16) -> List<Str> {
  from text
  require size > 0
  claim result.flat_map(share => share.bytes) == text.bytes

  var found = List<Str>(), rest = text
  while not rest.is_empty() {
    end = if rest.size <= size {
      rest.size
    } else {
      size + rest.bytes[size..].find_in_or_end(spaces)
    }

    found.push(rest[..end])
    rest = rest[end..]
  }

  found
}

pub const spaces = ascii_set(" \t\n\u{b}\u{c}\r")

fn next_cut(text: [u8], kind: Kind, cut: Cut) -> Size {
  if kind == :word_list { return text.find_or_end('\n') }
  if cut == :between_words { return text.find_in_or_end(spaces) }

  // Only a blank line ends a sentence whatever came before it.
  var at = text.find_or_end('\n')
  while at < text.size {
    next = text.skip(at + 1, spaces)
    if text[at + 1..next].has('\n') { return at }
    at = next + text[next..].find_or_end('\n')
  }

  text.size
}

test "batches cover the text, and are cut only where they may be" {
  story = Story { name: "", contents: Contents.new("\u{feff}d e\nf\r\n\r\ng") }
  texts = Texts.new(Contents.new("a 1\nb 2\nc"), [story])
  shown = [Cut.between_words, :between_sentences].map(cut => {
    pieces = texts.batches(2, cut).flatten()
    expect pieces.all(piece => texts.slice(piece.offset, piece.text.size) == piece.text)
    pieces.map(piece => piece.text).join("/")
  })

  expect shown[0] == "a 1/\nb 2/\nc/d e/\nf/\r\n/\r\ng"
  expect shown[1] == "a 1/\nb 2/\nc/d e\nf\r/\n\r\ng"
}
