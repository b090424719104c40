// A word with hyphens is read part by part, so that the word list's marks hold inside it.
import ./alphabet { Alphabet }
import ./vocabulary

// If a letter is written with a hyphen, then a hyphen doesn't show where a part ends.
pub fn hyphens_join(letters: Alphabet) -> Bool { not letters.writes_with('-') }

pub fn is_joined(written: Str) -> Bool { written.chars.any(c => alphabet.plain_char(c) == '-') }

// The words whose marks carry into a part, each with every way that the list has it, normalized.
pub type Stems { ways: Frozen<Map<Text, Set<Text>>> }

pub fn Stems.empty() -> Stems { Stems { ways: Frozen.of(Map<Text, Set<Text>>()) } }

// Takes the list's words as they're written. Those that it never marks may be left out.
pub fn Stems.of(letters: Alphabet, listed: [Str]) -> Stems {
  marked = listed.filter(written => written.has(alphabet.mark))
  if marked.is_empty() or not hyphens_join(letters) { return Stems.empty() }
  var ways = Map.of(marked, written => (vocabulary.key_of(written), Set<Text>()))
  for written in listed {
    if edit ways.get(vocabulary.key_of(written)) is some(known) {
      known.put(alphabet.normalize(written))
    }
  }

  Stems { ways: Frozen.of(ways) }
}

// Visits a word with the list's marks put into its parts. If the list splits a part in several
// ways, there's a reading with each, but not one for every combination.
pub fn Stems.each_reading(self, written: Str, visit: fn(Str)) {
  if @ways.is_empty() or not is_joined(written) {
    visit(written)
    return
  }

  word = alphabet.normalize(written)
  for parts in in_step(word.split('-').map(part => @ways_of(part))) { visit(parts.join("-")) }
}

// No stem has a mark in its key, so a part with one of its own stays as it is.
fn Stems.ways_of(self, part: Str) -> List<Text> {
  if @ways.get(part) is some(listed) { listed.keys() } else { [Text(part)] }
}

// Returns the first way of every part, then the second, and so on. A part that runs out of ways
// repeats its last.
fn in_step(parts: [List<Text>]) -> List<List<Text>> {
  require every ways in parts { ways.size > 0 }

  // A reading has only its parts' own ways, and none of those is left out of them all.
  claim every reading in result {
    reading.size == parts.size and every at, way in reading { parts[at].has(way) }
  }

  claim every at, ways in parts {
    every turn, way in ways { turn < result.size and result[turn][at] == way }
  }

  count = parts.map(ways => ways.size).max() else 0
  List.filled_by(count, turn => parts.map(ways => ways[min(turn, ways.size - 1)]))
}

test "there are only as many readings as one part has ways" {
  stems = Stems.of(Alphabet.parse("a n g ng"), ["anga", "An|ga", "an|ga", "n|ga", "n|g-a"])
  var readings = List<Text>()
  stems.each_reading("Anga-nga-anga-ng-a|nga", reading => readings.push(reading))
  expect readings == ["anga-n|ga-anga-ng-a|nga", "an|ga-n|ga-an|ga-ng-a|nga"]
}
