// Walks through entries with the plain code. An entry is a line of the word list, or a chunk of a
// story, which is what lies between spaces.
import unicode
import ./automaton
import ./punctuation { Punctuation }
import ./texts { Kind, Texts }
import ./vocabulary { Uses }

// A line of the word list isn't a word and a count.
pub type Malformed {}

// Visits each entry that has a certain character.
pub inline fn each_with(text: Str, kind: Kind, character: Str, visit: fn(Str)) {
  var rest = text
  while rest.bytes.find_bytes(character) is some(at) {
    start = (last_boundary(rest.bytes[..at], kind) else -1) + 1
    end = at + next_boundary(rest.bytes[at..], kind)
    visit(rest[start..end])
    rest = rest[end..]
  }
}

// Returns where the last line end or space is, whichever divides this text's entries.
pub fn last_boundary(text: [u8], kind: Kind) -> Size? {
  match kind {
    :word_list => text.find_last('\n')
    :story => text.find_last_where(byte => automaton.is_space(byte))
  }
}

pub fn next_boundary(text: [u8], kind: Kind) -> Size {
  match kind {
    :word_list => text.find_or_end('\n')
    :story => text.find_in_or_end(texts.spaces)
  }
}

// Visits an entry's words, with where each starts and its uses.
pub fn each_written(punctuation: Punctuation, entry: Str, kind: Kind, visit: fn(Size, Str, Uses)) {
  if kind == :story {
    punctuation.each_word(entry, (start, written) => visit(start, written, 1))
  } else if parse_line(entry) is some(listed) {
    visit(listed.start, listed.written, listed.uses)
  }
}

// Visits just the words, for a search that comes before the census.
pub fn each_word(punctuation: Punctuation, entry: Str, kind: Kind, visit: fn(Str)) {
  if kind == :story {
    punctuation.each_word(entry, (_, written) => visit(written))
  } else if listed_word(entry) is some(written) {
    visit(written)
  }
}

// Returns the word on a line of the list. A malformed line has none, and is left for the census to
// report, since that finds the first one.
pub fn listed_word(line: Str) -> Str? {
  from line

  listed = parse_line(line) catch Malformed(_) { return none }
  listed?.written
}

data Listed { start: Size, written: Str, uses: Uses }

// Returns none if the line has only spaces or a comment.
fn parse_line(line: Str) -> Listed? {
  from line

  (margin, rest) = unicode.split_prefix_where(line.cut('#').0, c => c.is_space())
  if rest.is_empty() { return none }
  (written, uses) = vocabulary.parse_entry(unicode.trim(rest)) else fail Malformed {}
  Listed { start: margin.size, written, uses }
}

// Returns the word that's been found at an offset before, perhaps after some punctuation.
pub fn word_at(punctuation: Punctuation, texts: Texts, offset: Size) -> Str {
  from texts

  rest = texts.rest_of_file(offset)
  if texts.kind_at(offset) == :story { return punctuation.first_word(rest) }
  unicode.split_prefix_where(rest, c => not c.is_space() and c != '#').0
}
