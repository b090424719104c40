import random

// Returns the digits of a chunk, or none if it's unusual.
fn run(machine: Automaton, chunk: Str) -> List<Int>? {
  var digits = List<Int>()
  flags = machine.run(chunk, digit => digits.push(digit))
  if flags & unusual == 0 { digits } else { none }
}

fn spelled(file: Str, chunk: Str) -> Text? {
  letters = Alphabet.parse(file)
  digits = try run(Automaton.new(letters, Punctuation.of(letters, "")), chunk)
  digits.map(digit => copy (letters.names.get(digit - 1) else "-")).join(" ")
}

test "the automaton spells ordinary text with no help" {
  expect spelled("a n g ng ngg ŋ", "“Nanggaŋ-Ŋang!”") == "n a ngg a ŋ - ŋ a ng"
  expect spelled("a á aa áá ꞌ", each("áá’aa”", "a\u{301}Áʼaa”", "Áa\u{301}Ꞌaa")) == "áá ꞌ aa"
  expect spelled("i n nİ", "ni") == "n i"
  expect spelled("a n g ngg", "anga") == "a n g a"
  expect spelled("a g g\u{303}", "ag\u{303}ga") == "a g\u{303} g a"
}

test "a chunk that isn't one unmarked word of known letters is left to the plain code" {
  expect spelled("a n g ng", each("", "...", "an|ga", "axa", "a—a", "a.a", "a\u{a0}a", "á")) is none
}

test "every word is left to the plain code if letters would join, or need too many states" {
  expect spelled("a \u{1100} \u{1161}", "a") is none
  expect spelled("a {"ab".repeat(4000)}", "a") is none
}

const letter_parts = [
  "a",
  "n",
  "g",
  "á",
  "'",
  "ŋ",
  "g\u{303}",
  "-",
  ":",
  "ấ",
  "â",
  "ạ",
  "ß",
  "σ",
  "i",
  "İ",
  "α",
  "ᾳ",
]

const other_parts = [
  "A",
  "Á",
  "Ŋ",
  "\u{301}",
  "\u{302}",
  "\u{303}",
  "\u{307}",
  "\u{323}",
  "’",
  "ꞌ",
  "”",
  "“",
  ".",
  "—",
  "\u{2011}",
  "Σ",
  "|",
]

test "a chunk that isn't unusual is one word, spelled as the plain code spells it" (seed: u32) {
  var rng = random.new(seed)
  parts = rng.sample(letter_parts, 2 + rng.below(5))
  names = List.filled_by(rng.below(8), _ => {
    List.filled_by(1 + rng.below(4), _ => parts[rng.below(parts.size)]).join("")
  })

  letters = Alphabet.parse(parts[rng.below(2)..].join(" ") + " " + names.join(" "))
  punctuation = Punctuation.of(letters, "")
  machine = Automaton.new(letters, punctuation)

  // One that failed its audit would be replaced, and only the speed would show it.
  expect compile(letters, punctuation) == machine
  for _ in 0..100 {
    var chunk = ""
    for _ in 0..rng.below(8) {
      chunk.add(
        if rng.below(7) == 0 {
          other_parts[rng.below(other_parts.size)]
        } else {
          parts[rng.below(parts.size)]
        }
      )
    }

    if rng.below(3) == 0 { chunk = unicode.nfd(chunk) }
    digits = run(machine, chunk) else continue
    var words = List<Text>()
    punctuation.each_word(chunk, (_, word) => words.push(word))
    expect words.size == 1 and not chunk.has(alphabet.mark)
    pieces = letters.split(alphabet.normalize(words[0]))
    expect digits == pieces.map(piece => digit_of(letters, piece))
  }
}

test "the audit finds a slip in any step that a word takes" {
  letters = Alphabet.parse("a n g ng ŋ")
  punctuation = Punctuation.of(letters, "")
  var machine = Automaton.new(letters, punctuation), state = start
  text = "“Nga-ŋan, gang ".bytes
  at = each(0..text.size)
  for byte in text[..at] { state = machine.step(state, byte).next }

  // The step drops its letters, or emits an a if it has none.
  edit step = machine.steps[Int(state) + machine.classes[text[at]]]
  step = Step { ..step, count: if step.count == 0 { 1 } else { 0 }, digits: [1, 0, 0] }
  expect not audit.passes(machine, letters, punctuation)
}
