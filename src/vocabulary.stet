// The team's words, each with a mask of the letters that it takes to read it.
import bitset { BitSet }
import unicode
import ./alphabet { Alphabet, Letter, Unspellable }
import ./joining { Stems }
import ./source
import ./splitting { letters_of }

// A set of letters, with a bit for each. It's as wide as the alphabet needs: Yélî Dnye has some 90
// sounds, so one machine word won't always do.
pub type Mask = BitSet

pub type Uses = Int where it >= 0

pub data TooManyUses {}

// A word as it looks on the page. The marks aren't printed, so if the team splits it in several
// ways, a child can't tell which is meant, and the mask has the letters of them all.
pub type Word {
  pub readonly text: Text,
  pub readonly uses: Uses = 0,
  pub readonly spellings: List<List<Letter>> = [],
  pub readonly mask: Mask = BitSet.new(),
  pub readonly stuck_at: Char? = none,  // If this is set, the word can never be offered.
  is_settled: Bool = false,             // It's known how to read the word where it has no marks.
}
  claim every letter: Letter {
    @mask.has(letter) == any spelling in @spellings { spelling.has(letter) }
  }

fn Word.add_spelling(edit self, letters: Alphabet, written: Str) {
  // The word waits for these letters as well, or is never offered if there are none.
  claim if letters_of(letters.keys, alphabet.normalize(written)) is some(found) and found.size > 0 {
    @spellings.has(found) and @stuck_at == old @stuck_at
  } else {
    @stuck_at is not none
  }

  claim every spelling in old @spellings { @spellings.has(spelling) }
  claim every spelling in @spellings {
    (old @spellings).has(spelling)
      or letters_of(letters.keys, alphabet.normalize(written)) == some(spelling)
  }

  spelling = letters.spell(written) catch Unspellable(e) {
    @stuck_at = e.at
    return
  }

  // A story's lone dash counts as a word, if some letter is written with a hyphen.
  if spelling.is_empty() { @stuck_at = '-' }
  if @spellings.has(spelling) { return }
  @mask.add_all(BitSet.of(spelling))
  @spellings.push(spelling)
}

fn Word.add_readings(edit self, letters: Alphabet, stems: Stems, written: Str) {
  stems.each_reading(written, reading => @add_spelling(letters, reading))
}

pub type Vocabulary {
  pub readonly words: List<Word> = [],
  positions: Map<Text, Size> = Map(),
  stems: Stems,
  total_uses: Uses = 0,  // While this fits in an Int, so does the sum for any group of words.
}
  claim every _, at in @positions { at < @words.size }

pub fn Vocabulary.new(take stems: Stems = Stems.empty()) -> Vocabulary { Vocabulary { stems } }

// Reads a word on each line, with an optional count of how often it's used.
pub fn Vocabulary.parse(letters: Alphabet, file: Str) -> Vocabulary {
  lines = source.lines(file)
  var vocabulary = Vocabulary.new(Stems.in_list(letters, lines))
  for line in lines {
    (written, uses) = parse_entry(line.text)
      else fail line.mistake("expected one word, and then a count or nothing")

    _ = vocabulary.add_entry(letters, written, uses) catch TooManyUses(_) {
      fail line.mistake("the counts are too large to add up")
    }
  }

  vocabulary
}

// Returns a line's word, and the rest of the line.
pub fn split_entry(line: Str) -> (Str, Str) {
  unicode.split_prefix_where(line, c => not c.is_space())
}

// The line has to be trimmed, and to have no comment.
pub fn parse_entry(line: Str) -> (Str, Uses)? {
  (written, rest) = split_entry(line)
  if written.chars.all(c => c is '|' | '-') { return none }
  if rest.is_empty() { return (written, 1) }
  (written, try Uses.of(try unicode.trim(rest).to_int()))
}

// Counts a line of the word list, and returns the word's position.
pub fn Vocabulary.add_entry(edit self, letters: Alphabet, written: Str, uses: Uses) -> Size {
  at = @find_or_add(written)
  @words[at].add_readings(letters, @stems, written)
  @words[at].is_settled = true
  @count(at, uses)
  at
}

// Counts one use of a word in a story, and returns the word's position.
pub fn Vocabulary.add_use(edit self, letters: Alphabet, written: Str) -> Size {
  at = @note(letters, written)
  @count(at, 1)
  at
}

// Does the same without counting it. A word with no marks is read as the word list has it, so the
// team only needs to mark it there.
pub fn Vocabulary.note(edit self, letters: Alphabet, written: Str) -> Size {
  at = @find_or_add(written)
  edit word = @words[at]
  if written.has(alphabet.mark) {
    word.add_readings(letters, @stems, written)
  } else if not word.is_settled {
    word.add_readings(letters, @stems, written)
    word.is_settled = true
  }

  at
}

// Starts a word from all that another vocabulary knows of it, unless it's here already.
pub fn Vocabulary.adopt(edit self, other: Vocabulary, key: Str) {
  if @positions.has(key) { return }
  at = other.position_of(key) else return
  @positions.put(key, @words.size)
  @words.push(Word { ..other.words[at], uses: 0 })
}

// The letters that it takes to read a word, or none if it can't be spelled. One that's here needs
// those of each way that it's split. Any other is split by the longest match.
pub spec fn Vocabulary.letters_in(self, letters: Alphabet, written: Str) -> List<Letter>? {
  word = alphabet.normal_form(written)
  key = if written.has(alphabet.mark) { key_of(written).bytes } else { word }
  if @entry(key) is some(known) {
    return if known.stuck_at is none { some(known.spellings.flat_map(each => each)) } else { none }
  }

  found = try letters_of(letters.keys, word)
  if found.size == 0 { none } else { some(found) }
}

// Returns a word in the form that it's written in, whether it's here or not.
pub fn Vocabulary.read(self, letters: Alphabet, written: Str) -> Word {
  claim if @letters_in(letters, written) is some(found) {
    result.stuck_at is none
      and every letter: Letter { result.mask.has(letter) == found.has(letter) }
  } else {
    result.stuck_at is not none
  }

  text = without_marks(written)
  if @position_of(key_of(written)) is some(at) { return Word { ..@words[at], text } }
  var word = Word { text }
  word.add_spelling(letters, written)
  word
}

// Returns the form in which a word is looked up.
pub fn key_of(written: Str) -> Text {
  if not written.has(alphabet.mark) { return alphabet.normalize(written) }
  alphabet.normalize(without_marks(written))
}

pub fn Vocabulary.position_of(self, key: Str) -> Size? {
  claim if result is some(at) {
    at < @words.size and identical(@entry(key), some(@words[at]))
  } else {
    @entry(key) is none
  }

  @positions.get(key)
}

pub spec fn Vocabulary.entry(self, key: [u8]) -> Word? {
  claim result is none or any known in @key_list() { known.bytes == key }

  found = try @positions.entry_list().first_where(each => each.key.bytes == key)
  @words.get(found.value)
}

// The other vocabulary can't have any of the same words.
pub fn Vocabulary.append(edit self, take other: Vocabulary) {
  Vocabulary { words, positions, total_uses, .. } = take other
  @total_uses = @total_uses.checked_add(total_uses) else fail TooManyUses {}
  for (key, at) in take positions.into_list() { @positions.put(key, @words.size + at) }
  @words.append(words)
}

// Returns every word in its normalized form.
pub fn Vocabulary.keys(self) -> List<Text> {
  claim result == @key_list()

  @positions.keys()
}

pub spec fn Vocabulary.key_list(self) -> [Text] { @positions.entry_list().map(each => each.key) }

fn Vocabulary.find_or_add(edit self, written: Str) -> Size {
  at = @positions.get_or_insert(key_of(written), @words.size)
  if at == @words.size {
    @words.push(Word { text: without_marks(written) })
  } else if written != @words[at].text and capital_count(written) < capital_count(@words[at].text) {
    // The other capitals only began a sentence, or were in a title.
    @words[at].text = without_marks(written)
  }

  at
}

fn Vocabulary.count(edit self, at: Size, uses: Uses) {
  @total_uses = @total_uses.checked_add(uses) else fail TooManyUses {}
  @words[at].uses += uses
}

pub fn without_marks(written: Str) -> Text { written.replace("|", "") }

pub fn capital_count(written: Str) -> Size {
  var count: Size = 0
  for c in written.chars { count += Int(unicode.lower_char(c) != c) }
  count
}
