// Compiles the alphabet into a state machine that spells text a byte at a time, just as it's typed:
// with capitals, any apostrophe, accents in either form, and punctuation around each word.
//
// It never gives a wrong spelling, but it may give none. It then calls the chunk unusual, and
// leaves it to Alphabet.spell. That goes for every word that has a mark or can't be spelled.
// Nothing is proved of how it's built. Instead, audit.stet checks each machine before it's used.
//
// The states are the beginnings of letters. When the next byte can't continue one, the machine
// emits the letters that the longest match would have found so far, and carries on from what's
// left, as Aho and Corasick's does.
import unicode
import ./alphabet { Alphabet, Letter }
import ./audit
import ./punctuation { Punctuation }

// A step's flags, which hold for the whole chunk.
pub const unusual: u8 = 1
pub const punctuated: u8 = 2
pub const special: u8 = 4  // It has a space, punctuation, or a character that may join another.

// A state is where its row starts in the table. A row's size is a multiple of 4, so the first two
// flags fit below a state in the same 16 bits.
pub type State = u16
const max_steps = 1 << 16

// Each chunk begins here.
pub const start: State = 0

// A word is spelled in digits. Each letter's is its position plus 1, and the hyphen's comes last.
pub fn digit_of(letters: Alphabet, piece: Letter?) -> Int { (piece else letters.size()) + 1 }
pub fn digit_base(letters: Alphabet) -> Int { letters.size() + 2 }

pub type Count = u8 where it <= 3
pub data Step { next: State = start, flags: u8 = 0, count: Count = 0, digits: [u16; 3] = [0; 3] }

pub const stuck = Step { flags: unusual }

// The step for a byte is at its state plus its class.
pub data Automaton {
  classes: [u8; 256],
  steps: List<Step>,
  letter_count: Size,
  held: Map<State, Text> = Map(),  // what each state between characters has read, and not emitted
}

pub inline fn Automaton.step(self, state: State, byte: u8) -> Step {
  @steps.get(Int(state) + @classes[byte]) else stuck
}

// The letters that a step emits, without any hyphen.
pub spec fn Automaton.letters_in(self, step: Step) -> List<Letter> {
  @letters_among(step.digits[..step.count])
}

spec fn Automaton.letters_among(self, digits: [u16]) -> List<Letter> {
  digits.filter_map(digit => if 1 <= digit <= @letter_count { Letter.of(digit - 1) } else { none })
}

const other_class = 0
const space_class = 1

pub fn is_space(byte: u8) -> Bool { (byte == ' ') | (byte -% '\t' <= '\r' - '\t') }

// Visits the digits of a chunk, and returns its flags.
pub inline fn Automaton.run(self, chunk: [u8], visit: fn(Int)) -> u8 {
  var state = start, flags: u8 = 0
  for at in 0..=chunk.size {
    step = @steps[Int(state) + @classes[chunk.get(at) else ' ']]
    for digit in step.digits[..step.count] { visit(digit) }
    flags |= step.flags
    state = step.next
  }

  flags
}

pub fn Automaton.push_letters(self, step: Step, edit found: List<Letter>) {
  claim found == old found + @letters_in(step)

  for done in 0..step.count {
    digit = step.digits[done]
    if 1 <= digit <= @letter_count { found.push(digit - 1) }
  }
}

// A beginning of some letter.
type Node {
  text: Text = "",
  letter: Letter? = none,
  children: List<(Char, Size)> = [],
  accented: List<(Char, Size)> = [],  // where an accent leads, if it joins the last character
  state: State = start,
}

type TooLarge {}

type Builder {
  machine: Automaton,
  class_count: Size,
  max_digits: Size,  // in one step, so that a u16 can hold their value
  nodes: List<Node>,
  partway: Set<Int> = Set(),  // the steps that `connect` has led into the middle of a character
}

pub fn Automaton.new(letters: Alphabet, punctuation: Punctuation) -> Automaton {
  claim audit.is_faithful(result, letters.keys, punctuation)

  if compile(letters, punctuation) is some(machine)
      and audit.passes(machine, letters, punctuation) {
    return machine
  }

  // With no letters, every chunk is unusual.
  bare = build(letters, trie([]), punctuation) catch TooLarge(_) {
    panic("punctuation takes few states")
  }

  if not audit.passes(bare, letters, punctuation) { panic("a machine with no letters spelled one") }
  bare
}

fn compile(letters: Alphabet, punctuation: Punctuation) -> Automaton? {
  if not joins_plainly(letters.keys) { return none }
  build(letters, trie(letters.keys), punctuation) catch TooLarge(_) { return none }
}

// Says whether letters stay as they are when they're put side by side and normalized. Korean's
// don't, for example.
fn joins_plainly(keys: [Text]) -> Bool {
  lasts = Set.of(keys.filter_map(key => key.char_list().last()))
  keys.all(key => {
    if key[0] < 128 { return true }
    first = unicode.nfd(key).char_list()[0]
    unicode.category(first) is not :nonspacing_mark | :spacing_mark
      and lasts.all(last => unicode.compose_chars(last, first) is none)
  })
}

fn trie(keys: [Text]) -> List<Node> {
  var nodes: List<Node> = [Node {}]
  for letter, key in keys {
    var at: Size = 0
    for c in key.chars {
      parent = at
      at = child(edit nodes, parent, c)
      if Int(c) >= 128
          and unicode.nfd("{c}").char_list() is [base, accent]
          and unicode.is_letter(base)
          and alphabet.plain_char(base) == base
          and unicode.category(accent) == :nonspacing_mark {
        bare = child(edit nodes, parent, base)
        nodes[bare].accented.push_unique((accent, at))
      }
    }

    nodes[at].letter = letter
  }

  nodes
}

fn child(edit nodes: List<Node>, parent: Size, c: Char) -> Size {
  if nodes[parent].children.first_where(edge => edge.0 == c) is some((_, known)) { return known }
  nodes[parent].children.push((c, nodes.size))
  nodes.push(Node { text: "{nodes[parent].text}{c}" })
  nodes.size - 1
}

fn Node.is_leaf(self) -> Bool { @children.is_empty() and @accented.is_empty() }

fn build(letters: Alphabet, take nodes: List<Node>, punctuation: Punctuation) -> Automaton {
  var builder = Builder.new(nodes, punctuation, letters)

  // These four states are before a word, after a letter, after a hyphen and after the word.
  _ = builder.add_state(stuck)
  builder.nodes[0].state = builder.add_state(Step {})
  after_letter = builder.nodes[0].state
  after_hyphen = builder.add_state(Step { flags: punctuated })
  after_word = builder.add_state(Step {})
  for at in 1..builder.nodes.size {
    if not builder.nodes[at].is_leaf() { builder.nodes[at].state = builder.add_state(stuck) }
  }

  for state in [start, after_letter, after_hyphen, after_word] { builder.machine.held[state] = "" }
  for node in builder.nodes[1..] {
    if not node.is_leaf() and node.text.chars.all(c => Int(c) < 0x300) {
      builder.machine.held[node.state] = node.text
    }
  }

  for c in punctuation.chars {
    if punctuation.depends_on_word(c) { continue }  // That leaves its chunk unusual.
    closing = Step { next: after_word, flags: punctuated | special }
    is_hyphen = alphabet.plain_char(c) == '-'
    builder.connect(start, c, Step { flags: punctuated | special })
    builder.connect(
      after_letter,
      c,
      if is_hyphen { Step { next: after_hyphen, flags: special } } else { closing },
    )
    builder.connect(after_hyphen, c, closing)
    builder.connect(after_word, c, closing)
  }

  builder.connect_node(0, start, Step {})
  builder.connect_node(0, after_letter, Step {})
  builder.connect_node(0, after_hyphen, builder.emit(digit_of(letters, none), start))
  builder.add_fallbacks()
  builder.machine
}

// Each byte that matters gets a class, which keeps the rows short.
fn Builder.new(take nodes: List<Node>, punctuation: Punctuation, letters: Alphabet) -> Builder {
  var classes = [u8(other_class); 256], class_count = 2
  for byte in 0..128 {
    if is_space(u8(byte)) { classes[byte] = space_class }
  }

  chars = nodes.flat_map(node => (node.children + node.accented).map(edge => edge.0))
  for c in Set.of(chars).keys().flat_map(c => alphabet.typed_forms(c)) + punctuation.chars {
    for byte in "{c}".bytes {
      if classes[byte] != other_class { continue }
      classes[byte] = u8(class_count)
      if byte is 'a'..='z' { classes[byte.upper_ascii()] = u8(class_count) }
      class_count += 1
    }
  }

  base = digit_base(letters)
  max_digits = [1, 2, 3].count(count => base.checked_pow(count) is some(scale) and scale < 1 << 16)
  Builder {
    machine: Automaton { classes, steps: [], letter_count: letters.size() },
    class_count: class_count.round_up(4),
    max_digits,
    nodes,
  }
}

// Adds a state from which a space ends the chunk in this way, and any other byte is unusual.
fn Builder.add_state(edit self, at_space: Step) -> State {
  state = @machine.steps.size
  if state + @class_count > max_steps { fail TooLarge {} }
  @machine.steps.grow_by(@class_count, stuck)
  @machine.steps[state + space_class] = Step { ..at_space, flags: at_space.flags | special }
  State(state)
}

fn Builder.emit(self, digit: Int, next: State) -> Step {
  if @max_digits == 0 { stuck } else { Step { next, count: 1, digits: [u16(digit), 0, 0] } }
}

// Returns one step that does the work of two.
fn Builder.then(self, first: Step, second: Step) -> Step {
  var both = Step { ..first, next: second.next, flags: first.flags | second.flags }
  if first.count + second.count > @max_digits { return Step { ..both, flags: unusual } }
  for at in 0..second.count { both.digits[first.count + at] = second.digits[at] }
  both.count += second.count
  both
}

// Makes `state` take the given step, and then act as the state that it leads to.
fn Builder.fall_back(edit self, state: State, step: Step) {
  for class in 0..@class_count {
    @machine.steps[Int(state) + class] = @then(step, @machine.steps[Int(step.next) + class])
  }
}

// Makes a character lead from `from` to a step. One of several bytes passes through states of its
// own, which do what `from` did before for every other character that begins the same way.
fn Builder.connect(edit self, from: State, c: Char, step: Step) {
  bytes = "{c}".into_bytes()
  var state = from
  for byte in bytes[..bytes.size - 1] {
    at = Int(state) + @machine.classes[byte]
    if not @partway.has(at) {
      fresh = @add_state(stuck)
      @fall_back(fresh, @machine.steps[at])
      @machine.steps[at] = Step { next: fresh }
      _ = @partway.add(at)
    }

    state = @machine.steps[at].next
  }

  @machine.steps[Int(state) + @machine.classes[bytes[bytes.size - 1]]] = step
}

// Connects a state to all that can follow a node, after a first step.
fn Builder.connect_node(edit self, node: Size, from: State, first: Step) {
  for (c, target) in @nodes[node].children + @nodes[node].accented {
    // A letter that can't get any longer is emitted at once.
    var step = if @nodes[target].is_leaf() and @nodes[target].letter is some(letter) {
      @emit(letter + 1, @nodes[0].state)
    } else {
      Step { next: @nodes[target].state }
    }

    if Int(c) >= 0x300 { step.flags |= special }
    for typed in alphabet.typed_forms(c) { @connect(from, typed, @then(first, step)) }
  }
}

// Fills in the nodes' states, shortest first, since each falls back on a shorter one.
fn Builder.add_fallbacks(edit self) {
  var queue = Deque<(Size, Step)>()
  for (_, target) in @nodes[0].children { queue.push_back((target, stuck)) }
  while queue.pop_front() is some((node, unless_letter)) {
    if @nodes[node].is_leaf() { continue }
    fallback = if @nodes[node].letter is some(letter) {
      @emit(letter + 1, @nodes[0].state)
    } else {
      unless_letter
    }

    @fall_back(@nodes[node].state, fallback)
    @connect_node(node, @nodes[node].state, Step {})
    for (c, target) in @nodes[node].children {
      var step = fallback
      for byte in "{c}".bytes {
        step = @then(step, @machine.steps[Int(step.next) + @machine.classes[byte]])
      }

      queue.push_back((target, step))
    }
  }
}
