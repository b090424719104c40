// Decides where a story's sentences end. It reads a chunk at a time, which is what lies between
// spaces, since a sentence only ends at a space.
import unicode
import ./alphabet
import ./punctuation { Punctuation, Token }
import ./speech { Side, Speech }

// Visits each chunk, with where it starts.
pub inline fn each_chunk<E>(text: Str, visit: fn(Size, Str) fails E) {
  var rest = text
  while not rest.is_empty() {
    (chunk, after) = unicode.split_prefix_where(rest, c => not c.is_space())
    if not chunk.is_empty() { visit(text.size - rest.size, chunk) }
    rest = unicode.split_prefix_where(after, c => c.is_space()).1
  }
}

// Returns each sentence as it's written in the story.
pub fn split(punctuation: Punctuation, story: Str) -> List<Str> {
  from story

  var found = List<Str>(), open = OpenSentence {}
  each_chunk(story, (start, chunk) => {
    if open.ends_before(punctuation, story, start) {
      if open.word_count > 0 { found.push(story[open.start..open.end]) }
      open.restart(start)
    }

    open.add(punctuation, start, chunk)
  })

  if open.word_count > 0 { found.push(story[open.start..open.end]) }
  found
}

// Returns a sentence on one line, without its marks.
pub fn printed(sentence: Str) -> Text { unicode.words(sentence).join(" ").replace("|", "") }

// A sentence that's being read, a chunk at a time. It's no sentence unless it has a word.
pub type OpenSentence {
  pub readonly start: Size = 0,
  pub readonly end: Size = 0,
  pub readonly word_count: Size = 0,
  stop: Stop = :absent,
  speech: Speech = Speech.new(),
  ahead: Ahead = Ahead {},
}

// What has followed the last word. A pause is …, or a stop inside closing quotes or brackets.
type Stop = absent | full | pause

// The word that was last looked for, after a pause. It's kept so that a long run of punctuation is
// only searched once.
data Ahead { start: Size = 0, is_small: Bool = false }

pub fn OpenSentence.new() -> OpenSentence { OpenSentence {} }

// Begins the next sentence of the same text.
pub inline fn OpenSentence.restart(edit self, start: Size) {
  self = OpenSentence { start, end: start, ahead: @ahead }
}

// Says whether the chunk at `next` begins another sentence. Speech is kept whole, and so is what
// follows it in: "Kam!" – em i tok.
pub inline fn OpenSentence.ends_before(
  edit self,
  punctuation: Punctuation,
  story: Str,
  next: Size,
) -> Bool {
  if next - @end > 1 and story.bytes[@end..next].count(byte => byte == '\n') > 1 { return true }
  if @stop == :absent or @speech.is_open() { return false }
  if @ahead.is_small and next <= @ahead.start { return false }  // It's on its way to that word.
  if @stop == :full {
    return story[@end - 1] is '.' | '!' | '?' or not begins_small(story[next..])
  }

  if next > @ahead.start { @ahead = look_ahead(punctuation, story, next) }
  not @ahead.is_small
}

// Passes over spaces, marks and punctuation to the next word, but stops at a blank line.
fn look_ahead(punctuation: Punctuation, story: Str, next: Size) -> Ahead {
  var start = next, line_ends = 0
  for c in story[next..].chars {
    if c.is_space() {
      line_ends += Int(c == '\n')
      if line_ends > 1 { break }
    } else if punctuation.has(c) or c == Char(alphabet.mark) {
      line_ends = 0
    } else {
      break
    }

    start += c.utf8_size()
  }

  Ahead { start, is_small: begins_small(story[start..]) }
}

// A word that begins with a glottal stop may have its capital on the next letter.
fn begins_small(text: Str) -> Bool {
  for c in text.chars {
    if unicode.is_upper(c) { return false }
    if alphabet.plain_char(c) == '\'' { continue }
    if unicode.is_lower(c) { return true }
    if not unicode.is_letter(c) { return false }
  }

  false
}

pub fn OpenSentence.add(edit self, punctuation: Punctuation, start: Size, chunk: Str) {
  var done: Size = 0  // where the last word ended
  punctuation.each_token(chunk, (at, written) => {
    Token { opening, word, .. } = punctuation.token(written)
    if word.is_empty() { return }
    if done > 0 {
      @follow(chunk[done..at], :after)
      done = at
    }

    @follow(chunk[done..at + opening.size], :before)
    done = at + opening.size + word.size
    @add_words(1, start + done)
  })

  @follow(chunk[done..], if done > 0 { :after } else { :apart })
  @end = start + chunk.size
}

// This is `add` for a chunk that's known to have just one word.
pub inline fn OpenSentence.add_word(edit self, punctuation: Punctuation, start: Size, chunk: Str) {
  Token { opening, closing, .. } = punctuation.token(chunk)
  @follow(opening, :before)
  @add_words(1, start + chunk.size)
  @follow(closing, :after)
}

// This is `add` for chunks that are known to be words with no punctuation.
pub inline fn OpenSentence.add_words(edit self, count: Size, end: Size) {
  @word_count += count
  @stop = :absent
  @end = end
}

inline fn OpenSentence.follow(edit self, punctuation: Str, side: Side) {
  if punctuation.is_empty() { return }
  for c in punctuation.chars { @stop = stop_after(@stop, c) }
  @speech.follow(punctuation, side)
}

table stop_after(stop: Stop, c: Char) -> Stop {
  _     | '.' or '!' or '?' => :full
  _     | '…'               => :pause
  :full | '”' or '"' or '“' or '’' or '\'' or '»' or '›' or '>' or ')' or ']' => :pause
  _     | _                 => stop
}
