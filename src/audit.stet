// Checks a state machine against the alphabet, one state and one character at a time. That's enough
// to prove that it spells any text as the longest match does, however it was built.
//
// The proof leaves out text with a character from U+0300 on in its plain form, such as an accent
// that's typed by itself, because normalizing may join that to its neighbors.
import ./alphabet { Alphabet, Letter, plain_char }
import ./automaton { Automaton, State, special, unusual }
import ./punctuation { Punctuation }
import ./splitting { is_simple, letters_of }

// Where some bytes lead, with the flags and the letters of the steps on the way.
pub spec data Walk { state: State, is_unusual: Bool, is_special: Bool, letters: List<Letter> }

pub spec fn walk(machine: Automaton, state: State, bytes: [u8]) -> Walk {
  last = bytes.last() else return Walk { state, is_unusual: false, is_special: false, letters: [] }
  before = walk(machine, state, bytes[..bytes.size - 1])
  step = machine.step(before.state, last)
  Walk {
    state: step.next,
    is_unusual: before.is_unusual or step.flags & unusual != 0,
    is_special: before.is_special or step.flags & special != 0,
    letters: before.letters + machine.letters_in(step),
  }
}

pub fn is_gap(punctuation: Punctuation, c: Char) -> Bool {
  c is ' ' | '\t'..='\r' or punctuation.has(c)
}

// What the rule for splitting is given for a character. Spaces and punctuation act as marks.
spec fn seen_as(punctuation: Punctuation, c: Char) -> [u8] {
  if is_gap(punctuation, c) { ['|'] } else { utf8_of(Int(plain_char(c))) }
}

pub spec fn seen(punctuation: Punctuation, chars: [Char]) -> [u8] {
  chars.flat_map(c => seen_as(punctuation, c))
}

pub spec fn is_faithful(machine: Automaton, keys: [Text], punctuation: Punctuation) -> Bool {
  machine.letter_count == keys.size
    and restarts(machine)
    and machine.held.get(automaton.start) is some(nothing)
    and nothing.size == 0
    and every state, held in machine.held {
      is_simple(held) and every c: Char { reads_well(machine, keys, punctuation, state, c) }
    }
}

// A space leads back to the start, from wherever any bytes have led.
pub spec fn restarts(machine: Automaton) -> Bool {
  restarts_from(machine, automaton.start)
    and every step in machine.steps { restarts_from(machine, step.next) }
}

spec fn restarts_from(machine: Automaton, state: State) -> Bool {
  every byte: u8 {
    if automaton.is_space(byte) { machine.step(state, byte).next == automaton.start }
  }
}

// From this state, the machine gives up on the character or does the right thing with it.
spec fn reads_well(
  machine: Automaton,
  keys: [Text],
  punctuation: Punctuation,
  state: State,
  c: Char,
) -> Bool {
  taken = walk(machine, state, utf8_of(Int(c)))
  if taken.is_unusual { return true }
  if not is_simple(seen_as(punctuation, c)) { return taken.is_special }
  machine.held.get(state) is some(before)
    and machine.held.get(taken.state) is some(after)
    and settles(keys, before.bytes + seen_as(punctuation, c), taken.letters, after)
    and if seen_as(punctuation, c) == ['|'] { after.size == 0 and taken.is_special }
}

// Whatever follows it, the text begins with these letters, and leaves just `after`.
spec fn settles(keys: [Text], text: [u8], found: [Letter], after: [u8]) -> Bool {
  decreases found.size

  if found.size == 0 { return text == after or (text == ['|'] and after.size == 0) }
  splitting.longest(keys, text) is some(letter)
    and letter == found[0]
    and not splitting.could_go_on(keys, text)
    and settles(keys, text[keys[letter].size..], found[1..], after)
}

pub fn passes(machine: Automaton, letters: Alphabet, punctuation: Punctuation) -> Bool {
  claim if result { is_faithful(machine, letters.keys, punctuation) }

  if machine.letter_count != letters.size() or machine.held.get(automaton.start) != "" {
    return false
  }

  if not check_spaces(machine) { return false }
  for state, held in machine.held {
    if not held.bytes.all(byte => byte < 0xcc) { return false }
    if not check_from(machine, letters, punctuation, state, [], Progress { state }) { return false }
  }

  true
}

fn check_spaces(machine: Automaton) -> Bool {
  claim if result { restarts(machine) }

  class = machine.classes[' ']
  machine.classes['\t'..='\r'].all(other => other == class)
    and machine.step(automaton.start, ' ').next == automaton.start
    and machine.steps.all(step => machine.step(step.next, ' ').next == automaton.start)
}

data Progress { state: State, is_special: Bool = false, letters: List<Letter> = [] }

spec fn Progress.is_at(self, taken: Walk) -> Bool {
  @state == taken.state and @is_special == taken.is_special and @letters == taken.letters
}

// Checks every character that begins with these bytes. Nearly all are unusual by the next byte.
fn check_from(
  machine: Automaton,
  letters: Alphabet,
  punctuation: Punctuation,
  from: State,
  bytes: [u8],
  progress: Progress,
) -> Bool {
  proved require progress.is_at(walk(machine, from, bytes))
  claim if result {
    every c: Char {
      if bytes.is_prefix_of(utf8_of(Int(c))) {
        reads_well(machine, letters.keys, punctuation, from, c)
      }
    }
  }

  if bytes.decode_char(0) is some((whole, _)) {
    prove Int(whole) == utf8_point(bytes, 0)
    prove every c: Char {
      if bytes.is_prefix_of(utf8_of(Int(c))) { c == whole and bytes == utf8_of(Int(c)) }
    }

    return check_char(machine, letters, punctuation, from, whole, progress)
  }

  if bytes.size >= 4 { return false }

  for next in 0..256 {
    invariant every c: Char {
      if bytes.is_prefix_of(utf8_of(Int(c))) and utf8_of(Int(c))[bytes.size] < next {
        reads_well(machine, letters.keys, punctuation, from, c)
      }
    }

    step = machine.step(progress.state, u8(next))
    prove every c: Char {
      if bytes.is_prefix_of(utf8_of(Int(c))) and utf8_of(Int(c))[bytes.size] == next {
        (bytes + [u8(next)]).is_prefix_of(utf8_of(Int(c)))
      }
    }

    if step.flags & unusual != 0 { continue }

    var found = copy progress.letters
    machine.push_letters(step, edit found)
    further = Progress {
      state: step.next,
      is_special: progress.is_special or step.flags & special != 0,
      letters: found,
    }

    if not check_from(machine, letters, punctuation, from, bytes + [u8(next)], further) {
      return false
    }
  }

  true
}

fn check_char(
  machine: Automaton,
  letters: Alphabet,
  punctuation: Punctuation,
  from: State,
  c: Char,
  progress: Progress,
) -> Bool {
  claim if result and progress.is_at(walk(machine, from, utf8_of(Int(c)))) {
    reads_well(machine, letters.keys, punctuation, from, c)
  }

  plain = if is_gap(punctuation, c) { '|' } else { plain_char(c) }
  if Int(plain) >= 0x300 { return progress.is_special }
  before = machine.held.get(from) else return false
  after = machine.held.get(progress.state) else return false
  if plain == '|' and not (progress.is_special and after.is_empty()) { return false }
  check_letters(letters, "{before}{plain}", progress.letters, after)
}

fn check_letters(letters: Alphabet, text: [u8], found: [Letter], after: [u8]) -> Bool {
  claim if result { settles(letters.keys, text, found, after) }

  letter = found.first() else return text == after or (text == "|" and after.is_empty())
  letters.sure_match(text) == letter
    and check_letters(letters, text[letters.keys[letter].size..], found[1..], after)
}

pub proof fn walks_join(machine: Automaton, state: State, first: [u8], second: [u8]) {
  decreases second.size

  spec one = walk(machine, state, first)
  spec other = walk(machine, one.state, second)
  spec both = walk(machine, state, first + second)
  claim both.state == other.state
    and both.is_unusual == (one.is_unusual or other.is_unusual)
    and both.is_special == (one.is_special or other.is_special)
    and both.letters == one.letters + other.letters

  if second.size > 0 { walks_join(machine, state, first, second[..second.size - 1]) }
}

proof fn settled_letters_stay(keys: [Text], text: [u8], found: [Letter], after: [u8], more: [u8]) {
  require settles(keys, text, found, after), is_simple(text), is_simple(more)
  require every key in keys { not key.bytes.has('|') }
  decreases found.size
  claim if letters_of(keys, after + more) is some(rest) {
    letters_of(keys, text + more) == some(found + rest)
  }

  if found.size == 0 {
    splitting.a_mark_keeps_letters_apart(keys, [], more)
  } else {
    size = keys[found[0]].size
    prove every key in keys {
      splitting.matches(text + more, key) == splitting.matches(text, key)
    }

    prove splitting.longest(keys, text + more) == splitting.longest(keys, text)
    prove (text + more)[size..] == text[size..] + more
    settled_letters_stay(keys, text[size..], found[1..], after, more)
  }
}

// Unless the machine calls some text unusual, it finds just the letters that the longest match
// does. The text has to end with a space or punctuation.
pub proof fn spells_as_the_rule_does(
  machine: Automaton,
  keys: [Text],
  punctuation: Punctuation,
  state: State,
  chars: [Char],
) {
  require is_faithful(machine, keys, punctuation), machine.held.has(state)
  require every key in keys { not key.bytes.has('|') }
  require chars.last() is some(last) and is_gap(punctuation, last)
  require is_simple(seen(punctuation, chars))
  decreases chars.size

  spec taken = walk(machine, state, splitting.typed(chars))
  claim if not taken.is_unusual {
    letters_of(keys, machine.held[state].bytes + seen(punctuation, chars)) == some(taken.letters)
  }

  (c, rest) = (chars[0], chars[1..])
  first = walk(machine, state, utf8_of(Int(c)))
  prove chars == [c] + rest
  prove splitting.typed(chars) == utf8_of(Int(c)) + splitting.typed(rest)
  prove seen(punctuation, chars) == seen_as(punctuation, c) + seen(punctuation, rest)
  walks_join(machine, state, utf8_of(Int(c)), splitting.typed(rest))
  prove is_simple(seen_as(punctuation, c)) and is_simple(seen(punctuation, rest))
  prove reads_well(machine, keys, punctuation, state, c)
  if not taken.is_unusual {
    prove not first.is_unusual
    if rest.size > 0 {
      spells_as_the_rule_does(machine, keys, punctuation, first.state, rest)
    }

    text = machine.held[state].bytes + seen_as(punctuation, c)
    settled_letters_stay(
      keys,
      text,
      first.letters,
      machine.held[first.state],
      seen(punctuation, rest),
    )
    prove text + seen(punctuation, rest) == machine.held[state].bytes + seen(punctuation, chars)
  }
}

pub spec fn is_simple_word(machine: Automaton, word: [u8]) -> Bool {
  taken = walk(machine, automaton.start, word)
  not taken.is_unusual
    and not taken.is_special
    and not walk(machine, automaton.start, word + [' ']).is_unusual
}

proof fn nothing_special_is_simple(
  machine: Automaton,
  keys: [Text],
  punctuation: Punctuation,
  state: State,
  chars: [Char],
) {
  require is_faithful(machine, keys, punctuation), machine.held.has(state)
  require not walk(machine, state, splitting.typed(chars)).is_unusual
  require not walk(machine, state, splitting.typed(chars)).is_special
  decreases chars.size
  claim seen(punctuation, chars) == splitting.folded(chars)
  claim is_simple(splitting.folded(chars)) and not splitting.folded(chars).has('|')

  if chars.size > 0 {
    (c, rest) = (chars[0], chars[1..])
    prove chars == [c] + rest
    prove splitting.typed(chars) == utf8_of(Int(c)) + splitting.typed(rest)
    prove seen(punctuation, chars) == seen_as(punctuation, c) + seen(punctuation, rest)
    prove splitting.folded(chars) == utf8_of(Int(plain_char(c))) + splitting.folded(rest)
    walks_join(machine, state, utf8_of(Int(c)), splitting.typed(rest))
    prove reads_well(machine, keys, punctuation, state, c)
    nothing_special_is_simple(
      machine,
      keys,
      punctuation,
      walk(machine, state, utf8_of(Int(c))).state,
      rest,
    )
  }
}

proof fn text_is_typed(text: Str) {
  decreases text.size
  claim splitting.typed(text.chars.remaining()) == text.bytes

  if text.size > 0 {
    size = utf8_width(text[0])
    first = text.chars.remaining()[0]
    prove Int(first) == utf8_point(text, 0)
    text_is_typed(text[size..])
  }
}

// A word with nothing special in it gets just the letters that the plain code would find.
pub proof fn spells_a_simple_word(
  machine: Automaton,
  letters: Alphabet,
  punctuation: Punctuation,
  word: Str,
) {
  require is_faithful(machine, letters.keys, punctuation), is_simple_word(machine, word)

  spec plain = splitting.folded(word.chars.remaining())
  claim is_simple(plain) and not plain.has('|')
  claim letters_of(letters.keys, plain)
    == some(walk(machine, automaton.start, word.bytes + [' ']).letters)

  chars = word.chars.remaining()
  text_is_typed(word)
  nothing_special_is_simple(machine, letters.keys, punctuation, automaton.start, chars)
  prove splitting.typed(chars + [' ']) == word.bytes + [' ']
  prove seen(punctuation, chars + [' ']) == plain + ['|']
  spells_as_the_rule_does(machine, letters.keys, punctuation, automaton.start, chars + [' '])
  prove machine.held[automaton.start].bytes + seen(punctuation, chars + [' ']) == plain + ['|'] + []
  splitting.a_mark_keeps_letters_apart(letters.keys, plain, [])
}
