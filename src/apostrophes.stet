// Where no letter has an apostrophe, one at the edge of a story's word is taken for a quote, unless
// the list has the word with it. Then it's that listed word, which the letters don't spell.
import parallel
import unicode
import ./alphabet { Alphabet }
import ./entries
import ./vocabulary

pub fn is_apostrophe(c: Char) -> Bool { alphabet.plain_char(c) == '\'' }

// The listed words that begin or end with an apostrophe, normalized, by what's left without those.
pub type Edged { by_core: Frozen<Map<Text, Set<Text>>> }

fn core_of(word: Str) -> Str { word.trim_chars("'") }

pub fn Edged.of(letters: Alphabet, word_list: Str) -> Edged {
  forms = if letters.writes_with('\'') { [] } else { alphabet.typed_forms('\'') }
  found = parallel.map(forms, form => {
    var words = List<Text>()
    entries.each_with(word_list, :word_list, "{form}", line => {
      word = vocabulary.key_of(entries.listed_word(line) else return)
      if core_of(word) != word { words.push(word) }
    })

    words
  })

  var by_core = Map<Text, Set<Text>>()
  for word in found.flatten() { by_core.get_or_insert(core_of(word), Set()).put(word) }
  Edged { by_core: Frozen.of(by_core) }
}

pub fn Edged.is_empty(self) -> Bool { @by_core.is_empty() }

// Returns how many bytes of the punctuation on each side of a story's word belong to the word. Of
// the listed words that fit, the longest wins, and then the one with more at its end.
pub fn Edged.reach(self, opening: Str, written: Str, closing: Str) -> (Size, Size) {
  before = unicode.split_suffix_where(opening, c => is_apostrophe(c)).1.char_list().reversed()
  after = unicode.split_prefix_where(closing, c => is_apostrophe(c)).0.char_list()
  if before.is_empty() and after.is_empty() { return (0, 0) }

  word = vocabulary.key_of(written)
  listed = @by_core.get(core_of(word)) else return (0, 0)
  fits = listed.filter_map(other => {
    (left, some(right)) = other.cut_text(word) else return none
    if left.size <= before.size and right.size <= after.size {
      (left.size, right.size)
    } else {
      none
    }
  })

  (left, right) = fits.max_by(((left, right)) => (left + right, right)) else return (0, 0)
  (size_of(before[..left]), size_of(after[..right]))
}

fn size_of(chars: [Char]) -> Size { chars.sum(c => Int(c.utf8_size())) }
