// Splits a story into sentences, and those into words. It copies nothing, and says where they are.
//
// A chunk is what lies between spaces. Dashes divide it into parts, each of which is a word with
// some punctuation around it, or only punctuation. Two or more hyphens in a row are a dash too.
import unicode
import ./alphabet { Alphabet }
import ./apostrophes { Edged }
import ./speech { Side, Speech }
import ./texts

// Only these may be printed without being taught. Any other character counts as part of a word, so
// that a digit, or a letter that the team forgot to list, can't slip into a lesson.
const usual_punctuation = ".,;:!?…¿¡()[]\"'“”„«»‹›<>-–—"

// The usual punctuation that no letter is written with, in each way that it may be typed.
pub type Punctuation {
  pub readonly chars: List<Char>,
  is_ascii_among: [Bool; 128],
  is_word_edge: [Bool; 256],  // No punctuation or mark begins or ends with this byte.
  edged: Edged,
}

pub fn Punctuation.of(letters: Alphabet, word_list: Str) -> Punctuation {
  // Some apostrophes, such as ꞌ, are only ever letters, even if the team hasn't listed one.
  chars = usual_punctuation.char_list()
    .filter(c => not letters.writes_with(c))
    .flat_map(c => alphabet.typed_forms(c))
    .filter(c => not unicode.is_letter(c))
  var is_ascii_among = [false; 128], is_word_edge = [true; 256]
  is_word_edge[alphabet.mark] = false
  for c in chars {
    for byte in "{c}".bytes { is_word_edge[byte] = false }
    if Int(c) < 128 { is_ascii_among[Int(c)] = true }
  }

  Punctuation { chars, is_ascii_among, is_word_edge, edged: Edged.of(letters, word_list) }
}

pub inline fn Punctuation.has(self, c: Char) -> Bool {
  if Int(c) < 128 { @is_ascii_among[Int(c)] } else { @chars.has(c) }
}

// Says whether it takes a look in the word list to tell this punctuation from part of a word.
pub fn Punctuation.depends_on_word(self, c: Char) -> Bool {
  apostrophes.is_apostrophe(c) and not @edged.is_empty()
}

// Visits each chunk, with where it starts.
pub inline fn each_chunk<E>(text: Str, visit: fn(Size, Str) fails E) {
  var rest = text
  while not rest.is_empty() {
    (chunk, after) = unicode.split_prefix_where(rest, c => not c.is_space())
    if not chunk.is_empty() { visit(text.size - rest.size, chunk) }
    rest = unicode.split_prefix_where(after, c => c.is_space()).1
  }
}

// The word is empty if there's none. It still has its marks.
data Part { opening: Str, word: Str, closing: Str }

inline fn Punctuation.part(self, text: Str) -> Part {
  from text

  (opening, rest) = unicode.split_prefix_where(text, c => @has(c))
  (word, closing) = unicode.split_suffix_where(rest, c => @has(c))
  if word.bytes.all(byte => byte == alphabet.mark) { return Part { opening, word: "", closing } }
  if @edged.is_empty() { return Part { opening, word, closing } }

  (before, after) = @edged.reach(opening, word, closing)
  (start, end) = (opening.size - before, text.size - closing.size + after)
  Part { opening: text[..start], word: text[start..end], closing: text[end..] }
}

// Returns the size of the space or dash that a text begins with, or 0 if it begins with neither.
fn Punctuation.gap_size(self, text: Str) -> Size {
  (c, size) = text.bytes.decode_char(0) else return 0
  if c.is_space() or (c is '–' | '—' and @has(c)) { return size }
  if not @has('-') { return 0 }
  hyphens = unicode.split_prefix_where(text, next => alphabet.plain_char(next) == '-').0
  if hyphens.size > size { hyphens.size } else { 0 }
}

// Returns what comes before the first space or dash, and what comes after it.
inline fn Punctuation.cut(self, text: Str) -> (Str, Str) {
  from text

  for at, byte in text.bytes {
    if not may_begin_gap(byte) { continue }
    size = @gap_size(text[at..])
    if size > 0 { return (text[..at], text[at + size..]) }
  }

  (text, "")
}

inline fn may_begin_gap(byte: u8) -> Bool {
  (byte <= ' ') | (byte == '-') | (byte == 0xc2) | (byte -% 0xe1 <= 2)
}

// Visits each part, with where it starts.
inline fn Punctuation.each_part<E>(self, text: Str, visit: fn(Size, Str) fails E) {
  var rest = text
  while not rest.is_empty() {
    (run, after) = @cut(rest)
    if not run.is_empty() { visit(text.size - rest.size, run) }
    rest = after
  }
}

// Visits each word, with where it starts.
pub inline fn Punctuation.each_word<E>(self, text: Str, visit: fn(Size, Str) fails E) {
  @each_part(text, (start, run) => {
    Part { opening, word, .. } = @part(run)
    if not word.is_empty() { visit(start + opening.size, word) }
  })
}

// Returns the words that `each_word` visits. It looks at 64 bytes at a time for what divides them.
pub fn Punctuation.words(self, text: Str) -> List<Str> {
  from text

  var found = List<Str>(), start: Size = 0
  found.reserve(text.size / 4)
  for first in 0..text.size by 64 {
    var bits = may_divide(text.bytes[first..].first_items(64))
    while bits != 0 {
      at = first + bits.trailing_zeros()
      bits &= bits - 1
      if at < start { continue }  // It's inside a row of hyphens.
      size = if text[at] == ' ' { 1 } else { @gap_size(text[at..]) }
      if size == 0 { continue }
      if @word_in(text[start..at]) is some(word) { found.push(word) }
      start = at + size
    }
  }

  if @word_in(text[start..]) is some(word) { found.push(word) }
  found
}

// Returns a bit for each byte that could begin a space or a dash.
simd fn may_divide(bytes: [u8]) -> u64 {
  require bytes.size <= 64

  var bits: u64 = 0
  for k in 0..bytes.size {
    bits |= if may_begin_gap(bytes[k]) { u64(1) << k } else { 0 }
  }

  bits
}

inline fn Punctuation.word_in(self, run: Str) -> Str? {
  from run

  if run.is_empty() { return none }
  if @is_word_edge[run[0]] & @is_word_edge[run[run.size - 1]] { return run }
  word = @part(run).word
  if word.is_empty() { none } else { word }
}

// Cuts a long text at spaces, so that the cores can share it.
pub fn parts(text: Str, size: Size = 1 << 16) -> List<Str> {
  from text
  require size > 0
  claim result.flat_map(part => part.bytes) == text.bytes

  var found = List<Str>(), rest = text
  while not rest.is_empty() {
    end = if rest.size <= size {
      rest.size
    } else {
      size + rest.bytes[size..].find_in_or_end(texts.spaces)
    }

    found.push(rest[..end])
    rest = rest[end..]
  }

  found
}

// Returns the first word, without reading any further. It's empty if there's none.
pub fn Punctuation.first_word(self, text: Str) -> Str {
  from text

  var rest = text
  while not rest.is_empty() {
    (run, after) = @cut(rest)
    word = @part(run).word
    if not word.is_empty() { return word }
    rest = after
  }

  ""
}

// Returns each sentence as it's written in the story.
pub fn Punctuation.sentences(self, story: Str) -> List<Str> {
  from story

  var found = List<Str>(), draft = Draft {}
  each_chunk(story, (start, chunk) => {
    if draft.ends_before(self, story, start) {
      if draft.word_count > 0 { found.push(story[draft.start..draft.end]) }
      draft.restart(start)
    }

    draft.add(self, start, chunk)
  })

  if draft.word_count > 0 { found.push(story[draft.start..draft.end]) }
  found
}

// Returns a sentence on one line, without its marks.
pub fn printed(sentence: Str) -> Text { unicode.words(sentence).join(" ").replace("|", "") }

// A sentence that's being read, a chunk at a time. It's no sentence unless it has a word.
pub type Draft {
  pub readonly start: Size = 0,
  pub readonly end: Size = 0,
  pub readonly word_count: Size = 0,
  stop: Stop = :absent,
  speech: Speech = Speech.new(),
  ahead: Ahead = Ahead {},
}

// What has followed the last word. A pause is …, or a stop inside closing quotes or brackets.
type Stop = absent | full | pause

// The word that was last looked for, after a pause. It's kept so that a long run of punctuation is
// only searched once.
data Ahead { start: Size = 0, is_small: Bool = false }

pub fn Draft.new() -> Draft { Draft {} }

// Begins the next sentence of the same text.
pub inline fn Draft.restart(edit self, start: Size) {
  self = Draft { start, end: start, ahead: @ahead }
}

// Says whether the chunk at `next` begins another sentence. Speech is kept whole, and so is what
// follows it in: "Kam!" – em i tok.
pub inline fn Draft.ends_before(
  edit self,
  punctuation: Punctuation,
  story: Str,
  next: Size,
) -> Bool {
  if next - @end > 1 and story.bytes[@end..next].count(byte => byte == '\n') > 1 { return true }
  if @stop == :absent or @speech.is_open() { return false }
  if @ahead.is_small and next <= @ahead.start { return false }  // It's on its way to that word.
  if @stop == :full {
    return story[@end - 1] is '.' | '!' | '?' or not begins_small(story[next..])
  }

  if next > @ahead.start { @ahead = punctuation.look_ahead(story, next) }
  not @ahead.is_small
}

// Passes over spaces, marks and punctuation to the next word, but stops at a blank line.
fn Punctuation.look_ahead(self, story: Str, next: Size) -> Ahead {
  var start = next, line_ends = 0
  for c in story[next..].chars {
    if c.is_space() {
      line_ends += Int(c == '\n')
      if line_ends > 1 { break }
    } else if @has(c) or c == Char(alphabet.mark) {
      line_ends = 0
    } else {
      break
    }

    start += c.utf8_size()
  }

  Ahead { start, is_small: begins_small(story[start..]) }
}

// A word that begins with a glottal stop may have its capital on the next letter.
fn begins_small(text: Str) -> Bool {
  for c in text.chars {
    if unicode.is_upper(c) { return false }
    if alphabet.plain_char(c) == '\'' { continue }
    if unicode.is_lower(c) { return true }
    if not unicode.is_letter(c) { return false }
  }

  false
}

pub fn Draft.add(edit self, punctuation: Punctuation, start: Size, chunk: Str) {
  var done: Size = 0  // where the last word ended
  punctuation.each_part(chunk, (at, run) => {
    Part { opening, word, .. } = punctuation.part(run)
    if word.is_empty() { return }
    if done > 0 {
      @follow(chunk[done..at], :after)
      done = at
    }

    @follow(chunk[done..at + opening.size], :before)
    done = at + opening.size + word.size
    @add_words(1, start + done)
  })

  @follow(chunk[done..], if done > 0 { :after } else { :apart })
  @end = start + chunk.size
}

// This is `add` for a chunk that's known to have just one word.
pub inline fn Draft.add_word(edit self, punctuation: Punctuation, start: Size, chunk: Str) {
  Part { opening, closing, .. } = punctuation.part(chunk)
  @follow(opening, :before)
  @add_words(1, start + chunk.size)
  @follow(closing, :after)
}

// This is `add` for chunks that are known to be words with no punctuation.
pub inline fn Draft.add_words(edit self, count: Size, end: Size) {
  @word_count += count
  @stop = :absent
  @end = end
}

inline fn Draft.follow(edit self, punctuation: Str, side: Side) {
  if punctuation.is_empty() { return }
  for c in punctuation.chars { @stop = stop_after(@stop, c) }
  @speech.follow(punctuation, side)
}

table stop_after(stop: Stop, c: Char) -> Stop {
  _     | '.' or '!' or '?' => :full
  _     | '…'               => :pause
  :full | '”' or '"' or '“' or '’' or '\'' or '»' or '›' or '>' or ')' or ']' => :pause
  _     | _                 => stop
}
