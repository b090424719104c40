// A word with hyphens is read part by part, so that the word list's marks hold inside it.
//
// The mark of a listed san|ga reaches sanga-sanga in three steps:
// 1. `with_joined_words` finds sanga-sanga, so that the census sets it aside as it does sanga.
// 2. `Stems` gathers each way that the list writes sanga.
// 3. A Vocabulary spells sanga-sanga by `Stems.each_reading`, which gives it san|ga-san|ga.
//
// `spell` and the drafts don't need the first step, since they read all of their words plainly.
import parallel
import ./alphabet { Alphabet, Unspellable }
import ./automaton { Automaton, Step }
import ./entries
import ./hashing { Filter }
import ./marks { Marks }
import ./punctuation { Punctuation }
import ./skimming
import ./source { Line }
import ./texts { Texts }
import ./vocabulary

// If a letter is written with a hyphen, then a hyphen doesn't show where a part ends.
fn hyphens_join(letters: Alphabet) -> Bool { not letters.writes_with('-') }

pub fn is_joined(written: Str) -> Bool { written.chars.any(c => alphabet.plain_char(c) == '-') }

// Adds every joined word that has a marked word for a part. Stems decides which marks hold there.
pub fn with_joined_words(
  take marks: Marks,
  letters: Alphabet,
  punctuation: Punctuation,
  machine: Automaton,
  texts: Texts,
) -> Marks {
  if marks.words.is_empty() or not hyphens_join(letters) { return marks }
  sieve = Sieve.new(letters, machine, marks.words)
  hyphens = alphabet.typed_forms('-').map(c => "{c}")
  found = parallel.map(texts.batches(1 << 17, :between_words), batch => {
    var joined = Set<Text>()
    for piece in batch {
      for hyphen in hyphens {
        entries.each_with(piece.text, piece.kind, hyphen, entry => {
          if not sieve.may_have_part(entry) { return }
          entries.each_word(punctuation, entry, piece.kind, written => {
            word = vocabulary.key_of(written)
            if word.split('-').any(part => marks.words.has(part)) { joined.put(word) }
          })
        })
      }
    }

    joined
  })

  marks.any_is_carried = found.any(joined => not joined.is_empty())
  for joined in found { marks.words.add_all(joined) }
  marks
}

// Rules out most joined words without the plain code, by the weight of each part's letters.
type Sieve { machine: read Automaton, weights: List<u64>, suspects: Filter }

fn Sieve.new(letters: Alphabet, machine: Automaton, words: Set<Text>) -> Sieve {
  from machine

  var weights = List.filled(automaton.digit_base(letters), u64(0))
  for letter in 0..letters.size() {
    weights[automaton.digit_of(letters, letter)] = skimming.weight_of(letter)
  }

  var suspects = Filter.new(4 * words.size)
  for word in words {
    pieces = letters.split(word) catch Unspellable(_) { continue }
    suspects.add([pieces.sum(piece => weights[automaton.digit_of(letters, piece)])])
  }

  Sieve { machine, weights, suspects }
}

// Says whether a text's first chunk may have one of the words for a part.
fn Sieve.may_have_part(self, text: [u8]) -> Bool {
  hyphen = @weights.size - 1
  var state = automaton.start, flags: u8 = 0, weight: u64 = 0
  for at in 0..=text.size {
    byte = text.get(at) else ' '
    Step { next, flags: raised, digits, .. } = @machine.step(state, byte)

    // A hyphen's digit waits for the letter after it, so it's always the first of its step.
    if digits[0] == hyphen {
      if @suspects.has([weight]) { return true }
      weight = 0
    }

    weight += @weights[digits[0]] + @weights[digits[1]] + @weights[digits[2]]
    (state, flags) = (next, flags | raised)
    if automaton.is_space(byte) { break }
  }

  @suspects.has([weight]) or flags & automaton.unusual != 0
}

// The words whose marks carry into a part, each with every way that the list has it, normalized.
pub type Stems { ways: Frozen<Map<Text, Set<Text>>> }

pub fn Stems.empty() -> Stems { Stems { ways: Frozen.of(Map<Text, Set<Text>>()) } }

// Reads the whole word list.
pub fn Stems.in_list(letters: Alphabet, word_list: [Line]) -> Stems {
  Stems.of(letters, word_list.map(line => vocabulary.split_entry(line.text).0))
}

// Gives the same stems from just the words that the census has set aside, each by its offset and
// size. Those include every line of the list whose word is marked anywhere.
pub fn Stems.among(letters: Alphabet, texts: Texts, aside: [(Size, Size)]) -> Stems {
  listed = aside.filter(((offset, _)) => texts.kind_at(offset) == :word_list)
  Stems.of(letters, listed.map(((offset, size)) => texts.slice(offset, size)))
}

// Takes the list's words as they're written. Those that it never marks may be left out.
fn Stems.of(letters: Alphabet, listed: [Str]) -> Stems {
  marked = listed.filter(written => written.has(alphabet.mark))
  if marked.is_empty() or not hyphens_join(letters) { return Stems.empty() }
  var ways = Map.of(marked, written => (vocabulary.key_of(written), Set<Text>()))
  for written in listed {
    if edit ways.get(vocabulary.key_of(written)) is some(known) {
      known.put(alphabet.normalize(written))
    }
  }

  Stems { ways: Frozen.of(ways) }
}

// Visits a word with the list's marks put into its parts. If the list splits a part in several
// ways, there's a reading with each, but not one for every combination.
pub fn Stems.each_reading(self, written: Str, visit: fn(Str)) {
  if @ways.is_empty() or not is_joined(written) {
    visit(written)
    return
  }

  word = alphabet.normalize(written)
  for parts in in_step(word.split('-').map(part => @ways_of(part))) { visit(parts.join("-")) }
}

// No stem has a mark in its key, so a part with one of its own stays as it is.
fn Stems.ways_of(self, part: Str) -> List<Text> {
  if @ways.get(part) is some(listed) { listed.keys() } else { [Text(part)] }
}

// Returns the first way of every part, then the second, and so on. A part that runs out of ways
// repeats its last.
fn in_step(parts: [List<Text>]) -> List<List<Text>> {
  require every ways in parts { ways.size > 0 }

  // A reading has only its parts' own ways, and none of those is left out of them all.
  claim every reading in result {
    reading.size == parts.size and every at, way in reading { parts[at].has(way) }
  }

  claim every at, ways in parts {
    every turn, way in ways { turn < result.size and result[turn][at] == way }
  }

  count = parts.map(ways => ways.size).max() else 0
  List.filled_by(count, turn => parts.map(ways => ways[min(turn, ways.size - 1)]))
}

test "there are only as many readings as one part has ways" {
  stems = Stems.of(Alphabet.parse("a n g ng"), ["anga", "An|ga", "an|ga", "n|ga", "n|g-a"])
  var readings = List<Text>()
  stems.each_reading("Anga-nga-anga-ng-a|nga", reading => readings.push(reading))
  expect readings == ["anga-n|ga-anga-ng-a|nga", "an|ga-n|ga-an|ga-ng-a|nga"]
}
