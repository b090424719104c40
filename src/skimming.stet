// Finds which letters a word has, with one look in a table for each byte and no list of them.
import bitset { BitSet }
import ./alphabet { Letter }
import ./audit
import ./automaton { Automaton, State, Step, special, unusual }
import ./hashing { scrambled }
import ./packing { is_set }

// A set of the first 128 letters. A word with a later one is left to the plain code.
pub data Bits { low: u64 = 0, high: u64 = 0 }

pub spec fn Bits.has(self, letter: Int) -> Bool {
  is_set(@low, letter) or is_set(@high, letter - 64)
}

pub inline fn Bits.union(self, other: Bits) -> Bits {
  claim every letter: Letter { result.has(letter) == (@has(letter) or other.has(letter)) }

  Bits { low: @low | other.low, high: @high | other.high }
}

fn Bits.only(one: Letter) -> Bits {
  require one < 128
  claim every letter: Letter { result.has(letter) == (letter == one) }

  bit = u64(1) << (one % 64)
  if one < 64 { Bits { low: bit } } else { Bits { high: bit } }
}

pub fn Bits.add_to(self, edit mask: BitSet) {
  claim every letter: Letter { mask.has(letter) == ((old mask).has(letter) or @has(letter)) }

  for next in 0..128 {
    bits = if next < 64 { @low >> next } else { @high >> (next - 64) }
    if bits & 1 == 1 { mask.add(next) }
  }
}

// Some letters in brief. Words with different letters seldom have the same weight.
pub data Outline { bits: Bits = Bits {}, weight: Int = 0 }

pub spec fn Outline.is_of(self, letters: [Letter]) -> Bool {
  @weight == letters.sum(letter => weight_of(letter))
    and every letter: Letter { @bits.has(letter) == letters.has(letter) }
}

pub fn weight_of(letter: Letter) -> u32 { u32(scrambled(letter) >> 32) }

inline fn Outline.then(self, other: Outline) -> Outline {
  Outline { bits: @bits.union(other.bits), weight: @weight + other.weight }
}

// One of the machine's steps, with its letters in outline.
data Hop { outline: Outline, next: State, flags: u8 }

spec fn Hop.is_for(self, machine: Automaton, step: Step) -> Bool {
  @flags & unusual != 0
    or (@flags == step.flags and @next == step.next and @outline.is_of(machine.letters_in(step)))
}

fn Hop.new(machine: Automaton, step: Step) -> Hop {
  claim result.is_for(machine, step)

  var letters = List<Letter>(), outline = Outline {}
  machine.push_letters(step, edit letters)
  for done, letter in letters {
    invariant outline.is_of(letters[..done])

    if letter >= 128 { return Hop { outline, next: step.next, flags: unusual } }
    outline = outline.then(Outline { bits: Bits.only(letter), weight: weight_of(letter) })
  }

  Hop { outline, next: step.next, flags: step.flags }
}

pub type Skimmer { classes: [u8; 256], hops: List<Hop>, pub readonly machine: ProofOnly<Automaton> }
  claim @classes == @machine.classes and @hops.size == @machine.steps.size
  claim every at, hop in @hops { hop.is_for(@machine, @machine.steps[at]) }

pub fn Skimmer.new(machine: Automaton) -> Skimmer {
  claim identical(result.machine, machine)

  hops = machine.steps.map(step => Hop.new(machine, step))
  Skimmer { classes: machine.classes, hops, machine: proof_only(machine) }
}

// Returns none if the word is unusual, or has a special character.
pub inline fn Skimmer.outline(self, word: [u8]) -> Outline? {
  claim if result is some(outline) {
    audit.is_simple_word(@machine, word)
      and outline.is_of(audit.walk(@machine, automaton.start, word + [' ']).letters)
  }

  var state = automaton.start, outline = Outline {}
  for done, byte in word {
    spec taken = audit.walk(@machine, automaton.start, word[..done])

    invariant state == taken.state and outline.is_of(taken.letters)
    invariant not taken.is_unusual and not taken.is_special

    hop = @hops[Int(state) + @classes[byte]]
    if hop.flags & (unusual | special) != 0 { return none }
    prove hop.is_for(@machine, @machine.step(state, byte))
      and word[..done + 1][..done] == word[..done]
    (state, outline) = (hop.next, outline.then(hop.outline))
  }

  last = @hops[Int(state) + @classes[' ']]
  prove last.is_for(@machine, @machine.step(state, ' ')) and (word + [' '])[..word.size] == word
  if last.flags & unusual == 0 { outline.then(last.outline) } else { none }
}
