// Works out the mask of each word, sentence and story that a lesson might offer, from its text.
import bitset { BitSet }
import parallel
import ./alphabet { Alphabet, Letter, Unspellable }
import ./audit
import ./census { Census }
import ./skimming { Bits, Skimmer, weight_of }
import ./splitting { letters_of }
import ./texts
import ./vocabulary { Mask, Word }

pub type Glossary {
  pub readonly letters: read Alphabet,
  pub readonly counted: read Census,
  skimmer: Skimmer,
  suspects: BitSet,  // A word that's been set aside has one of these weights.
}
  claim @counted.is_for(@letters) and identical(@skimmer.machine, @counted.machine)
  claim has_suspects(@suspects, @letters, @counted.aside.key_list())

// Only a weight's remainder is kept, so that the suspects fit in a core's cache.
const weight_count = 1 << 19

spec fn has_suspects(suspects: BitSet, letters: Alphabet, keys: [Text]) -> Bool {
  every key in keys {
    if letters_of(letters.keys, key) is some(found) {
      suspects.has(found.sum(letter => weight_of(letter)) % weight_count)
    }
  }
}

pub fn Glossary.new(letters: Alphabet, counted: Census) -> Glossary {
  from letters, counted
  proved require counted.is_for(letters)
  claim identical(result.letters, letters) and identical(result.counted, counted)

  keys = counted.aside.keys()
  var suspects = BitSet.new()
  for done, key in keys {
    invariant has_suspects(suspects, letters, keys[..done])

    found = (letters.split(key) catch Unspellable(_) { continue }).filter_map(piece => piece)
    suspects.add(found.sum(letter => Int(weight_of(letter))) % weight_count)
  }

  Glossary { letters, counted, skimmer: Skimmer.new(counted.machine), suspects }
}

// The letters that it takes to read a word, or none if it can't be spelled. One that any mark
// reaches needs those of each way that it's split. Any other is split by the longest match.
pub spec fn letters_in(letters: Alphabet, counted: Census, written: Str) -> List<Letter>? {
  word = alphabet.normal_form(written)
  key = if word.has(alphabet.mark) { vocabulary.key_of(written).bytes } else { word }
  is_marked = any marked in counted.marks.words { marked.bytes == key }
  if is_marked and counted.aside.entry(key) is some(known) {
    return if known.stuck_at is none { some(known.spellings.flat_map(each => each)) } else { none }
  }

  found = try letters_of(letters.keys, word)
  if found.size == 0 { none } else { some(found) }
}

// Each way that a printed word is split, of which there are none if it can't be spelled.
pub spec fn ways_of(letters: Alphabet, counted: Census, printed: Str) -> [List<Letter>] {
  word = alphabet.normal_form(printed)
  is_marked = any marked in counted.marks.words { marked.bytes == word }
  if is_marked and counted.aside.entry(word) is some(known) {
    return if known.stuck_at is none { known.spellings } else { [] }
  }

  if letters_of(letters.keys, word) is some(found) { [found] } else { [] }
}

spec fn are_spelled(letters: Alphabet, counted: Census, words: [Str]) -> Bool {
  every word in words { letters_in(letters, counted, word) is not none }
}

spec fn any_needs(letters: Alphabet, counted: Census, words: [Str], letter: Letter) -> Bool {
  any word in words {
    letters_in(letters, counted, word) is some(found) and found.has(letter)
  }
}

// Every word of a sentence or a story can be spelled.
pub spec fn is_spelled(letters: Alphabet, counted: Census, text: Str) -> Bool {
  every share in texts.shares(text) {
    are_spelled(letters, counted, counted.punctuation.words(share))
  }
}

// Some word of it has this letter.
pub spec fn needs(letters: Alphabet, counted: Census, text: Str, letter: Letter) -> Bool {
  any share in texts.shares(text) {
    any_needs(letters, counted, counted.punctuation.words(share), letter)
  }
}

pub spec fn is_word_mask(letters: Alphabet, counted: Census, word: Str, mask: Mask) -> Bool {
  letters_in(letters, counted, word) is some(found)
    and every letter: Letter { mask.has(letter) == found.has(letter) }
}

pub spec fn is_text_mask(letters: Alphabet, counted: Census, text: Str, mask: Mask) -> Bool {
  is_spelled(letters, counted, text)
    and every letter: Letter { mask.has(letter) == needs(letters, counted, text, letter) }
}

// Returns what the census knows of a word, if a mark reaches it.
inline fn marked_word(counted: Census, key: Str) -> read Word? {
  from counted

  if not counted.marks.words.has(key) { return none }
  counted.aside.words[try counted.aside.position_of(key)]
}

pub fn Glossary.word_mask(self, written: Str) -> Mask? {
  claim if result is some(mask) {
    is_word_mask(@letters, @counted, written, mask)
  } else {
    letters_in(@letters, @counted, written) is none
  }

  word = alphabet.normalize(written)
  key = if word.has(alphabet.mark) { vocabulary.key_of(written) } else { copy word }
  if marked_word(@counted, key) is some(known) {
    return if known.stuck_at is none { known.mask } else { none }
  }

  found = (@letters.split(word) catch Unspellable(_) { return none }).filter_map(piece => piece)
  if found.is_empty() { none } else { BitSet.of(found) }
}

pub fn spellings(letters: Alphabet, counted: Census, printed: Str) -> List<List<Letter>> {
  claim result == ways_of(letters, counted, printed)

  word = alphabet.normalize(printed)
  if marked_word(counted, word) is some(known) {
    return if known.stuck_at is none { known.spellings } else { [] }
  }

  [(letters.split(word) catch Unspellable(_) { return [] }).filter_map(piece => piece)]
}

// Returns the mask of a sentence or a story, or none if one of its words can't be spelled.
pub fn Glossary.text_mask(self, text: Str) -> Mask? {
  claim if result is some(mask) {
    is_text_mask(@letters, @counted, text, mask)
  } else {
    not is_spelled(@letters, @counted, text)
  }

  shares = texts.shares(text)
  masks = parallel.map(shares, share => @mask_of_all(@counted.punctuation.words(share)))
  var mask = BitSet.new()
  for done, found in masks {
    invariant every at in 0..done { masks[at] is not none }
    invariant every letter: Letter {
      mask.has(letter) == any at in 0..done { masks[at] is some(each) and each.has(letter) }
    }

    mask.add_all(try found)
  }

  mask
}

fn Glossary.mask_of_all(self, words: [Str]) -> Mask? {
  claim (result is not none) == are_spelled(@letters, @counted, words)
  claim if result is some(mask) {
    every letter: Letter {
      mask.has(letter) == any_needs(@letters, @counted, words, letter)
    }
  }

  var mask = BitSet.new(), skimmed = Bits {}
  for done, word in words {
    invariant are_spelled(@letters, @counted, words[..done])
    invariant every letter: Letter {
      (mask.has(letter) or skimmed.has(letter))
        == any_needs(@letters, @counted, words[..done], letter)
    }

    if @skim(word) is some(bits) {
      skimmed = skimmed.union(bits)
    } else {
      mask.add_all(try @word_mask(word))
    }
  }

  skimmed.add_to(edit mask)
  mask
}

// Has the state machine spell a word. It returns none if the plain code is needed after all.
inline fn Glossary.skim(self, word: Str) -> Bits? {
  claim if result is some(bits) {
    letters_in(@letters, @counted, word) is some(all)
      and every letter: Letter { bits.has(letter) == all.has(letter) }
  }

  outline = try @skimmer.outline(word)
  if outline.weight == 0 or @suspects.has(outline.weight % weight_count) { return none }
  proof audit.spells_a_simple_word(@counted.machine, @letters, @counted.punctuation, word)

  // A word that was set aside would have had a suspect's weight, so no mark applies to this one.
  prove @counted.aside.entry(splitting.folded(word.chars.remaining())) is none
  outline.bits
}
