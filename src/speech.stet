// Follows the quotes in a sentence, to tell whether it's inside speech.
import unicode

// Where some punctuation stands, beside a word of its chunk. It's apart if the chunk has none.
pub type Side = before | after | apart

type Quotes =
  | curly              // “ ”
  | straight           // " "
  | low                // „ “
  | single             // ‘ ’
  | guillemets         // « »
  | single_guillemets  // ‹ ›
  | one_angle          // < >
  | two_angles         // << >>

pub type Speech {
  open: List<Quotes> = [],  // outermost first

  // How many of each kind are open, so that a stray closing quote needs no search.
  counts: [Size; 8] = [0; 8],
}

pub fn Speech.new() -> Speech { Speech {} }

pub inline fn Speech.is_open(self) -> Bool { not @open.is_empty() }

pub fn Speech.follow(edit self, punctuation: Str, side: Side) {
  var at: Size = 0
  while punctuation.bytes.decode_char(at) is some((c, size)) {
    if c is '<' | '>' {
      count = unicode.split_prefix_where(punctuation[at..], next => next == c).0.size
      if c == '<' { @begin_angles(count) } else { @close_angles(count) }
      at += count
    } else {
      @follow_quote(c, side)
      at += size
    }
  }
}

// A double quote that has no partner of its own will close another, since they're often mixed.
const doubles: [Quotes; 3] = [:curly, :straight, :low]

inline fn Speech.follow_quote(edit self, c: Char, side: Side) {
  match c {
    '“' if side != :before and @has(:low) => @close(:low)
    '“' => @begin(:curly)
    '”' if @has(:curly) => @close(:curly)
    '”' => if @innermost(doubles) is some(quotes) { @close(quotes) }
    '"' if side == :before and @open.last() != :straight => @begin(:straight)
    '"' if @has(:straight) => @close(:straight)
    '"' => if @innermost(doubles) is some(quotes) { @close(quotes) } else { @begin(:straight) }
    '„' => @begin(:low)
    '‘' if side != :after => @begin(:single)
    '’' if side != :before => @close(:single)
    '«' => @begin(:guillemets)
    '»' => @close(:guillemets)
    '‹' if @is_open() => @begin(:single_guillemets)
    '›' => @close(:single_guillemets)
    else => {}
  }
}

// In a row of three or more angles, the two kinds take turns.
fn Speech.begin_angles(edit self, count: Size) {
  var left = count
  while left > 0 {
    is_pair = left == 2 or (left > 2 and @open.last() != :two_angles)
    @begin(if is_pair { :two_angles } else { :one_angle })
    left -= if is_pair { 2 } else { 1 }
  }
}

fn Speech.close_angles(edit self, count: Size) {
  var left = count
  while left > 0 {
    is_pair = (left == 2 and @has(:two_angles))
      or (left > 2 and @innermost([:one_angle, :two_angles]) == :two_angles)
    @close(if is_pair { :two_angles } else { :one_angle })
    left -= if is_pair { 2 } else { 1 }
  }
}

inline fn Speech.has(self, quotes: Quotes) -> Bool { @counts[Int(quotes)] > 0 }

fn Speech.innermost(self, kinds: [Quotes]) -> Quotes? {
  if not kinds.any(quotes => @has(quotes)) { return none }
  @open.last_where(quotes => kinds.has(quotes))
}

// The same quotes again only carry the speech on, as at the start of a new paragraph.
fn Speech.begin(edit self, quotes: Quotes) {
  if @open.last() == quotes { return }
  @open.push(quotes)
  @counts[Int(quotes)] += 1
}

// Closes the innermost speech in these quotes, if there is any, and all that's inside it.
fn Speech.close(edit self, quotes: Quotes) {
  if not @has(quotes) { return }
  while @open.pop() is some(closed) {
    @counts[Int(closed)] -= 1
    if closed == quotes { return }
  }
}
