// Decides where a story's sentences end. It reads a chunk at a time, which is what lies between
// spaces, since a sentence only ends at a space.
import unicode
import ./alphabet
import ./punctuation { Punctuation, Token }
import ./speech { Side, Speech }

// Visits each chunk, with where it starts.
pub inline fn each_chunk<E>(text: Str, visit: fn(Size, Str) fails E) {
  var rest = text
  while not rest.is_empty() {
    (chunk, after) = unicode.split_prefix_where(rest, c => not c.is_space())
    if not chunk.is_empty() { visit(text.size - rest.size, chunk) }
    rest = unicode.split_prefix_where(after, c => c.is_space()).1
  }
}

// Returns each sentence as it's written in the story.
pub fn split(punctuation: Punctuation, story: Str) -> List<Str> {
  from story

  var spans = List<Span>(), open = OpenSentence {}
  each_chunk(story, (start, chunk) => {
    if open.advance(punctuation, story, start) is some(ended) { spans.push(ended) }
    open.add(punctuation, start, chunk)
  })

  if open.span() is some(last) { spans.push(last) }
  spans.map(span => story[span.start..span.end])
}

// Returns a sentence on one line, without its marks.
pub fn printed(sentence: Str) -> Text { unicode.words(sentence).join(" ").replace("|", "") }

// Where a sentence is in its text.
pub data Span { start: Size, end: Size, word_count: Size }

// A sentence that's being read. For each chunk, call `advance` and then `add`.
pub type OpenSentence {
  start: Size = 0,
  end: Size = 0,
  word_count: Size = 0,
  stop: Stop = :absent,
  speech: Speech = Speech.new(),
  ahead: Ahead = Ahead {},
}

// What has followed the last word. A pause is …, or a stop inside closing quotes or brackets.
type Stop = absent | full | pause

// The word that was last looked for, after a pause. It's kept so that a long run of punctuation is
// only searched once.
data Ahead { start: Size = 0, is_small: Bool = false }

// The space before a chunk, with a case for each rule on where a sentence ends.
type Space =
  | blank_line
  | in_speech           // “Kam. Go.”
  | between_words       // kam, go
  | after_stop          // kam. go
  | after_covered_stop  // kam.— go
  | after_pause         // “Kam!” – em i tok, at either of its first two spaces

pub fn OpenSentence.new() -> OpenSentence { OpenSentence {} }

// Returns what's been read so far, which is no sentence unless it has a word.
pub inline fn OpenSentence.span(self) -> Span? {
  if @word_count == 0 { return none }
  Span { start: @start, end: @end, word_count: @word_count }
}

// Moves on to the chunk at `next`. If a sentence ends there, it returns that and opens the next.
pub inline fn OpenSentence.advance(
  edit self,
  punctuation: Punctuation,
  story: Str,
  next: Size,
) -> Span? {
  goes_on = match @space_before(story, next) {
    :blank_line | :after_stop => false
    :in_speech | :between_words => true
    :after_covered_stop => begins_small(story[next..])
    :after_pause => {
      if next > @ahead.start { @ahead = look_ahead(punctuation, story, next) }
      @ahead.is_small
    }
  }

  if goes_on { return none }
  ended = @span()
  self = OpenSentence { start: next, end: next, ahead: @ahead }
  ended
}

inline fn OpenSentence.space_before(self, story: Str, next: Size) -> Space {
  if next - @end > 1 and story.bytes[@end..next].count(byte => byte == '\n') > 1 {
    return :blank_line
  }

  if @speech.is_open() { return :in_speech }
  match @stop {
    :absent => :between_words
    :pause => :after_pause
    // A pause lasts until the word that carries it on, even past a stop, as in “Kam!” ... em i tok.
    :full if @ahead.is_small and next <= @ahead.start => :after_pause
    :full if story[@end - 1] is '.' | '!' | '?' => :after_stop
    :full => :after_covered_stop
  }
}

// Passes over spaces, marks and punctuation to the next word, but stops at a blank line.
fn look_ahead(punctuation: Punctuation, story: Str, next: Size) -> Ahead {
  var start = next, line_ends = 0
  for c in story[next..].chars {
    if c.is_space() {
      line_ends += Int(c == '\n')
      if line_ends > 1 { break }
    } else if punctuation.has(c) or c == Char(alphabet.mark) {
      line_ends = 0
    } else {
      break
    }

    start += c.utf8_size()
  }

  Ahead { start, is_small: begins_small(story[start..]) }
}

// A word that begins with a glottal stop may have its capital on the next letter.
fn begins_small(text: Str) -> Bool {
  for c in text.chars {
    if unicode.is_upper(c) { return false }
    if alphabet.plain_char(c) == '\'' { continue }
    if unicode.is_lower(c) { return true }
    if not unicode.is_letter(c) { return false }
  }

  false
}

pub fn OpenSentence.add(edit self, punctuation: Punctuation, start: Size, chunk: Str) {
  var done: Size = 0  // where the last word ended
  punctuation.each_token(chunk, (at, written) => {
    Token { opening, word, .. } = punctuation.token(written)
    if word.is_empty() { return }
    if done > 0 {
      @follow(chunk[done..at], :after)
      done = at
    }

    @follow(chunk[done..at + opening.size], :before)
    done = at + opening.size + word.size
    @add_words(1, start + done)
  })

  @follow(chunk[done..], if done > 0 { :after } else { :apart })
  @end = start + chunk.size
}

// This is `add` for a chunk that's known to have just one word.
pub inline fn OpenSentence.add_word(edit self, punctuation: Punctuation, start: Size, chunk: Str) {
  Token { opening, closing, .. } = punctuation.token(chunk)
  @follow(opening, :before)
  @add_words(1, start + chunk.size)
  @follow(closing, :after)
}

// This is `add` for chunks that are known to be words with no punctuation.
pub inline fn OpenSentence.add_words(edit self, count: Size, end: Size) {
  @word_count += count
  @stop = :absent
  @end = end
}

inline fn OpenSentence.follow(edit self, punctuation: Str, side: Side) {
  if punctuation.is_empty() { return }
  for c in punctuation.chars { @stop = stop_after(@stop, c) }
  @speech.follow(punctuation, side)
}

table stop_after(stop: Stop, c: Char) -> Stop {
  _     | '.' or '!' or '?' => :full
  _     | '…'               => :pause
  :full | '”' or '"' or '“' or '’' or '\'' or '»' or '›' or '>' or ')' or ']' => :pause
  _     | _                 => stop
}
