// The plain way to split a story into sentences and words, which the tests compare the fast one
// with.
import unicode
import ./alphabet { Alphabet }
import ./source
import ./vocabulary { key_of }

// The text is on one line. It and the words still have their marks.
pub data Sentence { text: Text, words: List<Str> }

// Only these may be printed without being taught. Any other character counts as token of a word, so
// that a digit, or a letter that the team forgot to list, can't slip into a lesson.
const usual_punctuation = ".,;:!?…¿¡()[]\"'“”„«»‹›<>-–—"

pub fn sentences(letters: Alphabet, word_list: Str, story: Str) -> List<Sentence> {
  from story

  listed = Set.of(source.lines(word_list).map(line => key_of(unicode.words(line.text)[0])))
  punctuation = usual_punctuation.char_list().filter(c => not letters.writes_with(c))
  var found = List<Sentence>(), sentence = OpenSentence {}
  for chunks in paragraphs(story) {
    for at, chunk in chunks {
      if sentence.ends_before(chunks[at..], punctuation) { sentence.finish(edit found) }
      sentence.add(chunk, punctuation, listed)
    }

    sentence.finish(edit found)
  }

  found
}

// Returns the chunks of each.
fn paragraphs(story: Str) -> List<List<Str>> {
  from story

  var found = [List<Str>()].list()
  for line in story.lines() {
    chunks = unicode.words(line)
    if chunks.is_empty() { found.push([]) } else { found[found.size - 1].append(chunks) }
  }

  found
}

// A sentence that's being read, a chunk at a time. A chunk is what lies between spaces.
type OpenSentence {
  text: Text = "",
  words: List<Str> = [],
  tail: Text = "",            // the punctuation since the last word
  awaits_word: Bool = false,  // It's been settled that the sentence goes on to another.
  open: List<Text> = [],      // the opening quote of each speech that it's in, outermost first
}

// Speech is kept whole, and so is what follows it in: "Kam!" em i tok.
fn OpenSentence.ends_before(edit self, ahead: [Str], punctuation: [Char]) -> Bool {
  tail = @tail.char_list()
  stop = tail.find_last_where(c => c is '.' | '!' | '?' | '…') else return false
  if @awaits_word or not @open.is_empty() { return false }
  if tail[stop] != '…' and not tail[stop..].any(c => "”\"“’'»›>)]".char_list().has(c)) {
    return @text.bytes.last() is some('.' | '!' | '?') or not begins_small(ahead[0])
  }

  bare = ahead.map(
    chunk => unicode.split_prefix_where(chunk, c => c == '|' or is_among(punctuation, c)).1
  )
  @awaits_word =
    bare.first_where(chunk => not chunk.is_empty()) is some(word) and begins_small(word)
  not @awaits_word
}

fn begins_small(chunk: Str) -> Bool {
  first = chunk.chars.first_where(c => {
    is_caseless = unicode.is_letter(c) and not unicode.is_lower(c) and not unicode.is_upper(c)
    not is_caseless and c is not '\'' | '‘' | '’' | 'ꞌ'
  })

  first is some(c) and unicode.is_lower(c)
}

fn OpenSentence.add(edit self, chunk: Str, punctuation: [Char], listed: Set<Text>) {
  from chunk

  if not @text.is_empty() { @text.push(' ') }
  @text.add(chunk)

  tokens = between_dashes(chunk, punctuation)
  places = tokens.map(token => word_in(token, punctuation, listed))
  for at, token in tokens {
    if places[at] is some((start, end)) {
      @follow(token[..start], :before)
      @words.push(token[start..end])
      @tail = ""
      @awaits_word = false
      @follow(token[end..], :after)
    } else if places[..at].any(place => place is not none) {
      @follow(token, :after)
    } else {
      @follow(token, if places.any(place => place is not none) { :before } else { :apart })
    }
  }
}

// Returns where the word of a token starts and ends.
fn word_in(token: Str, punctuation: [Char], listed: Set<Text>) -> (Int, Int)? {
  (opening, rest) = unicode.split_prefix_where(token, c => is_among(punctuation, c))
  word = unicode.split_suffix_where(rest, c => is_among(punctuation, c)).0
  if word.bytes.all(byte => byte == alphabet.mark) { return none }
  as_listed(token, opening.size, opening.size + word.size, listed)
}

// A hyphen that's next to another is a dash.
fn between_dashes(chunk: Str, punctuation: [Char]) -> List<Str> {
  from chunk

  plain = chunk.char_list().map(c => alphabet.plain_char(c))
  var tokens = List<Str>(), start = 0
  for index, (at, c) in unicode.char_indices(chunk).list() {
    is_typed = plain[index] == '-' and (plain.get(index - 1) == '-' or plain.get(index + 1) == '-')
    if (is_typed or c is '–' | '—') and is_among(punctuation, c) {
      tokens.push(chunk[start..at])
      start = at + c.utf8_size()
    }
  }

  tokens + [chunk[start..]]
}

// Widens a word's place to take in the apostrophes that make it a listed word, if any.
fn as_listed(token: Str, start: Size, end: Size, listed: Set<Text>) -> (Int, Int) {
  cuts = unicode.char_indices(token).map(((at, _)) => Int(at)) + [Int(token.size)]
  var best = (0, 0, Int(start), Int(end))
  for first in cuts.filter(at => at <= start) {
    for last in cuts.filter(at => at >= end) {
      (before, after) = (key_of(token[first..start]), key_of(token[end..last]))
      if (before + after).chars.all(c => c == '\'') and listed.has(key_of(token[first..last])) {
        best = max(best, (before.size + after.size, after.size, first, last))
      }
    }
  }

  (best.2, best.3)
}

// Each opening quote, and its own closing one.
const quotes = [
  ("“", "”"),
  ("\"", "\""),
  ("„", "“"),
  ("‘", "’"),
  ("«", "»"),
  ("‹", "›"),
  ("<<", ">>"),
  ("<", ">"),
]

// Where some punctuation is, beside a word of its chunk.
type Side = before | after | apart

fn OpenSentence.follow(edit self, punctuation: Str, side: Side) {
  @tail.add(punctuation)
  var rest = punctuation
  while not rest.is_empty() {
    sign = @first_sign(rest)
    rest = rest[sign.size..]
    if @closed_by(sign, side) is some(depth) {
      @open.truncate(depth)
    } else if @is_opened_by(sign, side) {
      @open.push(sign)
    }
  }
}

// Returns a character, or two angles. A longer row of angles is shared out between the two kinds.
fn OpenSentence.first_sign(self, rest: Str) -> Text {
  first = rest.char_list()[0]
  count = unicode.split_prefix_where(rest, c => c == first).0.char_count()
  angles = @open.filter(quote => quote.starts_with("<"))
  is_pair = match (first, count) {
    (_, 1) => false
    ('<', 2) => true
    ('<', _) => @open.last() != "<<"
    ('>', 2) => angles.has("<<")
    ('>', _) => angles.last() == "<<"
    else => false
  }

  "{first}".repeat(if is_pair { 2 } else { 1 })
}

// Returns the depth of the speech that a sign closes.
fn OpenSentence.closed_by(self, sign: Str, side: Side) -> Size? {
  may_close = match sign {
    "’" | "“" => side != :before
    "\"" => side != :before or @open.last() == "\""
    else => true
  }

  if not may_close { return none }
  own = @open.find_last_where(quote => quotes.any(pair => pair.0 == quote and pair.1 == sign))
  if own is not none or sign is not "”" | "\"" { return own }
  @open.find_last_where(quote => quote is "“" | "\"" | "„")
}

fn OpenSentence.is_opened_by(self, sign: Str, side: Side) -> Bool {
  quotes.any(pair => pair.0 == sign)
    and @open.last() != sign
    and not (sign == "‘" and side == :after)
    and not (sign == "‹" and @open.is_empty())
}

fn OpenSentence.finish(edit self, edit found: List<Sentence>) {
  OpenSentence { text, words, .. } = replace(edit self, OpenSentence {})
  if not words.is_empty() { found.push(Sentence { text, words }) }
}

// Some apostrophes, such as ꞌ, are only ever letters, even if the team hasn't listed one.
fn is_among(punctuation: [Char], c: Char) -> Bool {
  not unicode.is_letter(c) and punctuation.has(alphabet.plain_char(c))
}
