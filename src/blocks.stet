// Runs the automaton over a block of text, and leaves each chunk's mask at the space that ends it.
//
// Each step has to wait for the one before, so a block is divided into four lanes that run side by
// side. A lane that starts inside a chunk gets that chunk wrong, but the lane before it runs on to
// the chunk's end and overwrites the mistake.
part lanes

import ./audit { Walk }
import ./automaton { Automaton, State, Step }
import ./lexicon
import ./packing { has_letters, is_set }
import ./texts

const lane_size = 256

// The most that a block holds, counting the newline that's put after it.
pub const block_size = 4 * lane_size

// The last lane runs on as far as the others do.
const scratch_size = 2 * block_size

const flag_bits: u64 = automaton.unusual | automaton.punctuated

// The automaton's steps as masks, with a table for each word of a mask. An entry has the letters
// that it emits, and the next state and the flags in its spare bits.
pub type Speller {
  classes: [u8; 256],
  tables: List<List<u64>>,
  state_bits: u64,
  key_steps: List<KeyStep>,
  pub readonly machine: ProofOnly<Automaton>,
  pub readonly bit_of: ProofOnly<List<Size>>,
}
  claim @classes == @machine.classes
    and @state_bits < 1 << 16
    and @bit_of.size == @machine.letter_count
  claim @tables.size == packing.width(@bit_of.size)
  claim audit.restarts(@machine)
  claim every word, table in @tables {
    table.size >= @state_bits + 256 and every at, entry in table {
      is_entry(
        entry,
        word,
        @state_bits,
        @machine,
        @bit_of,
        @machine.steps.get(at) else automaton.stuck,
      )
    }
  }

spec fn is_entry(
  entry: u64,
  word: Int,
  state_bits: u64,
  machine: Automaton,
  bit_of: [Size],
  step: Step,
) -> Bool {
  entry & state_bits == step.next
    and is_set(entry, 0) == (step.flags & automaton.unusual != 0)
    and has_letters(entry, word, bit_of, machine.letters_in(step))
}

spec fn Speller.is_entry(self, entry: u64, word: Int, step: Step) -> Bool {
  is_entry(entry, word, @state_bits, @machine, @bit_of, step)
}

spec fn Speller.is_sum(self, sum: u64, word: Int, taken: Walk) -> Bool {
  is_set(sum, 0) == taken.is_unusual and has_letters(sum, word, @bit_of, taken.letters)
}

// A step as its effect on a word's key.
data KeyStep { next: State, scale: u16, digits: u32 }

// `bit_of` says where each letter goes in a mask.
pub fn Speller.new(machine: Automaton, bit_of: [Size], base: Int) -> Speller {
  require bit_of.size == machine.letter_count, machine.steps.size <= 1 << 16
  proved require audit.restarts(machine)
  claim identical(result.machine, machine) and result.bit_of == bit_of

  // A table has an entry for any state's bits plus any class, so that a step needs no bounds check.
  state_bits = ((u64(1) << u64(machine.steps.size - 1).bit_width()) - 1) & 0xfffc
  tables = List.filled_by(packing.width(bit_of.size), word => {
    List.filled_by(
      Int(state_bits) + 256,
      at => entry_for(
        machine,
        machine.steps.get(at) else automaton.stuck,
        word,
        state_bits,
        bit_of,
      ),
    )
  })

  key_steps = machine.steps.map(step => {
    var scale = 1, digits = 0
    for digit in step.digits[..step.count] {
      (scale, digits) = (scale * base, digits * base + digit)
    }

    KeyStep { next: step.next, scale: u16(scale), digits: u32(digits) }
  })

  Speller {
    classes: machine.classes,
    tables,
    state_bits,
    key_steps,
    machine: proof_only(machine),
    bit_of: proof_only(bit_of),
  }
}

fn entry_for(machine: Automaton, step: Step, word: Int, state_bits: u64, bit_of: [Size]) -> u64 {
  require u64(step.next) & state_bits == step.next, state_bits & 0xfffc == state_bits
  claim is_entry(result, word, state_bits, machine, bit_of, step)

  spare = u64(step.next) | (u64(step.flags) & flag_bits)
  if step.count == 0 { return spare }
  var letters = List<Size>()
  machine.push_letters(step, edit letters)
  bits = packing.word_of_mask(word, bit_of, letters)
  spare | bits
}

// Returns the low 64 bits of a chunk's digits read as a number. The chunk has to include its space.
pub fn Speller.wrapped_key(self, chunk: [u8]) -> u64 {
  var state = State(0), key: u64 = 0
  for byte in chunk {
    step = @key_steps[Int(state) + @classes[byte]]
    (state, key) = (step.next, key *% u64(step.scale) +% u64(step.digits))
  }

  key
}

pub fn Speller.width(self) -> Size { @tables.size }

// What a step reads. It's all in one record, which takes only one register.
type Input {
  bytes: [u8; scratch_size] = [0; scratch_size],
  classes: [u8; 256] = [0; 256],
  kept: [u64; 256],  // no bits for a space, which starts the mask afresh
}
  claim every byte: u8 {
    @kept[byte] == if automaton.is_space(byte) { 0 } else { u64.max_value() }
  }

pub type Block {
  input: Box<Input>,
  masks: List<u64>,  // a run of `scratch_size` for each word of a mask
  keys: List<u64>,
  spaces: List<u16> = List.filled(scratch_size, u16(0)),
  space_count: Size = 0,
}

pub fn Block.new(speller: Speller, with_keys: Bool) -> Block {
  var kept = [u64.max_value(); 256]
  for byte in 0..128 {
    if automaton.is_space(u8(byte)) { kept[byte] = 0 }
  }

  Block {
    input: Box.of(Input { kept }),
    masks: List.filled(speller.width() * scratch_size, u64(0)),
    keys: List.filled(if with_keys { scratch_size } else { 0 }, u64(0)),
  }
}

// The bytes from `start` to `end` have no space, and don't continue a chunk.
pub spec fn is_chunk(bytes: [u8], start: Int, end: Int) -> Bool {
  0 <= start <= end < bytes.size
    and (start == 0 or automaton.is_space(bytes[start - 1]))
    and every at in start..end { not automaton.is_space(bytes[at]) }
}

// Each chunk's mask has the letters that the automaton finds in it, and says if it's unusual.
pub spec fn Block.is_spelled(self, speller: Speller, size: Int) -> Bool {
  @masks.size == speller.tables.size * scratch_size
    and size < block_size
    and every word in 0..speller.tables.size {
      word_is_spelled(@masks.chunk(word, scratch_size), @input, speller, word, size)
    }
}

spec fn word_is_spelled(
  masks: [u64],
  input: Input,
  speller: Speller,
  word: Int,
  size: Int,
) -> Bool {
  size < masks.size and every end in 0..=size {
    every start in 0..=end {
      if is_chunk(input.bytes, start, end) {
        speller.is_sum(
          masks[end],
          word,
          audit.walk(speller.machine, automaton.start, input.bytes[start..end + 1]),
        )
      }
    }
  }
}

pub fn Block.load(edit self, speller: Speller, text: [u8]) {
  require text.size < block_size, @masks.size == speller.tables.size * scratch_size
  claim @width() == speller.width()
    and @space_count <= @spaces.size
    and lists_spaces(@spaces[..@space_count], @input.bytes, text.size + 1)
  claim @input.bytes[..text.size + 1] == text + ['\n'] and @is_spelled(speller, text.size)

  @input.bytes[..text.size].copy_from(text)
  @input.bytes[text.size] = '\n'
  @input.classes = speller.classes
  @space_count = find_spaces(@input.bytes, text.size + 1, edit @spaces)

  step_count = steps_needed(@input, text.size)
  for word in 0..speller.tables.size {
    invariant every done in 0..word {
      word_is_spelled(@masks.chunk(done, scratch_size), @input, speller, done, text.size)
    }

    spell_word(@input, speller, word, text.size, step_count, edit @masks.chunk(word, scratch_size))
  }

  if not @keys.is_empty() {
    run_key_lanes(@input, speller.key_steps, step_count, edit @keys)
  }
}

// Each lane has to run on past the first space in the next one.
fn steps_needed(input: Input, size: Size) -> Size {
  require size < block_size, input.bytes[size] == '\n'
  claim result <= block_size and is_far_enough(input, size, result)

  var step_count = lane_size
  for lane in 1..4 {
    start = lane * lane_size
    if start <= size {
      overrun = input.bytes[start..=size].find_where(byte => automaton.is_space(byte))
        else panic("the text ends with a newline")
      step_count = max(step_count, lane_size + overrun + 1)
    }
  }

  min(step_count, size + 1)
}

inline fn spell_word(
  input: Input,
  speller: Speller,
  word: Size,
  size: Size,
  step_count: Size,
  edit masks: [u64],
) {
  proved require input.classes == speller.classes
    and size < block_size
    and is_far_enough(input, size, step_count)
  claim word_is_spelled(masks, input, speller, word, size)

  run_lanes(input, speller.tables[word], speller.state_bits, step_count, edit masks)
  prove every end in 0..=size {
    every start in 0..=end {
      if is_chunk(input.bytes, start, end) {
        speller.is_sum(
          masks[end],
          word,
          audit.walk(speller.machine, automaton.start, input.bytes[start..end + 1]),
        )
      }
    }
  } by {
    the_last_write_is_right(speller, word, input, masks, size, step_count, start, end)
  }
}

fn run_lanes(input: Input, table: [u64], state_bits: u64, step_count: Size, edit masks: [u64]) {
  require state_bits < 1 << 16, Int(state_bits) + 256 <= table.size
  require masks.size == scratch_size, step_count <= block_size
  claim has_lanes(masks, input, table, state_bits, step_count)

  var entries = [u64(0); 4], sums = [u64(0); 4]
  for done in 0..step_count {
    invariant has_lanes(masks, input, table, state_bits, done)
    invariant every lane in 0..4 {
      is_lane(entries[lane], sums[lane], input, table, state_bits, lane * lane_size, done)
    }

    spec before = masks
    for lane in 0..4 {
      invariant every other in 0..4 {
        is_lane(
          entries[other],
          sums[other],
          input,
          table,
          state_bits,
          other * lane_size,
          done + Int(other < lane),
        )
      }

      invariant every other in 0..lane {
        masks[other * lane_size + done]
          == sum_at(input, table, state_bits, other * lane_size, other * lane_size + done)
      }

      invariant every at in 0..scratch_size {
        masks[at] == before[at] or any other in 0..lane { at == other * lane_size + done }
      }

      at = lane * lane_size + done
      byte = input.bytes[at]
      entries[lane] = table[Int(entries[lane] & state_bits) + input.classes[byte]]
      sums[lane] |= entries[lane]
      masks[at] = sums[lane]
      sums[lane] &= input.kept[byte]
    }
  }
}

fn run_key_lanes(input: Input, steps: [KeyStep], step_count: Size, edit keys: [u64]) {
  require keys.size == scratch_size, step_count <= block_size

  var states = [State(0); 4], sums = [u64(0); 4]
  for done in 0..step_count {
    for lane in 0..4 {
      at = lane * lane_size + done
      byte = input.bytes[at]
      step = steps[Int(states[lane]) + input.classes[byte]]
      states[lane] = step.next

      // A key that no longer fits stays at the top, where `short_key` will see it.
      sums[lane] = sums[lane].saturating_mul(step.scale).saturating_add(step.digits)
      keys[at] = sums[lane]
      sums[lane] &= input.kept[byte]
    }
  }
}

// These are the positions of all the spaces before `end`, in order.
pub spec fn lists_spaces(found: [u16], bytes: [u8], end: Int) -> Bool {
  (every at, space in found {
    space < end
      and is_chunk(bytes, start_after(found, at), space)
      and automaton.is_space(bytes[space])
  })
    and end <= bytes.size
    and start_after(found, found.size) <= end
    and every at in start_after(found, found.size)..end { not automaton.is_space(bytes[at]) }
}

pub spec fn start_after(found: [u16], count: Int) -> Int {
  if found.get(count - 1) is some(space) { space + 1 } else { 0 }
}

// Lists where the spaces are among the first `size` bytes, and returns how many there are.
simd fn find_spaces(bytes: [u8; scratch_size], size: Size, edit found: [u16]) -> Size {
  require size <= block_size, found.size == scratch_size

  claim result <= size and lists_spaces(found[..result], bytes, size)

  var count: Size = 0
  for group in 0..size.ceil_div(64) {
    invariant count <= min(64 * group, size)
      and lists_spaces(found[..count], bytes, min(64 * group, size))

    first = 64 * group
    bits = space_bits(bytes, first, size)
    added = list_bits(bits, first, edit found[count..count + 72])
    proof more_spaces(
      found[..count],
      found[count..count + added],
      bytes,
      bits,
      first,
      min(first + 64, size),
    )
    count += added
  }

  count
}

inline fn space_bits(bytes: [u8; scratch_size], first: Size, size: Size) -> u64 {
  require first < size <= block_size
  claim every k in 0..64 {
    is_set(result, k) == (first + k < size and automaton.is_space(bytes[first + k]))
  }

  var bits: u64 = 0
  for k in 0..64 {
    invariant every other in 0..64 {
      is_set(bits, other) == (other < k and automaton.is_space(bytes[first + other]))
    }

    bits |= if automaton.is_space(bytes[first + k]) { u64(1) << k } else { 0 }
  }

  if size - first < 64 { bits &= (u64(1) << (size - first)) - 1 }
  bits
}

// Writes `first` plus the position of each bit that's set, and returns how many there are.
inline fn list_bits(bits: u64, first: Size, edit found: [u16]) -> Size {
  require first < block_size, found.size == 72
  claim result <= 64 and lists_bits(found[..result], bits, first)

  // Writing a dozen, whether or not there are so many, keeps the branch predictable.
  var left = bits, next: Size = 0
  loop {
    invariant every at in 0..next {
      found[at] == first + without_lowest(bits, at).trailing_zeros()
    }

    for k in 0..12 {
      invariant left == without_lowest(bits, next + k)
      invariant every at in 0..next + k {
        found[at] == first + without_lowest(bits, at).trailing_zeros()
      }

      found[next + k] = u16(first + left.trailing_zeros())
      left &= left -% 1
    }

    proof clearing_counts(bits, next + 12)
    if left == 0 { break }
    next += 12
  }

  proof clearing_lists(bits, first, found[..bits.count_ones()])
  bits.count_ones()
}

// The last space is the newline after the text.
pub inline fn Block.spaces(self) -> [u16] { @spaces[..@space_count] }

pub inline fn Block.bytes(self) -> [u8] { @input.bytes }

// Returns the automaton's flags for the chunk that ends at a space.
pub inline fn Block.flags(self, end: Size) -> u8 { u8(@masks[end] & flag_bits) }

// Returns its key, unless that takes more than one word.
pub inline fn Block.short_key(self, end: Size) -> u64? {
  if @keys[end] < lexicon.key_limit { @keys[end] } else { none }
}

// Copies out the packed masks of the chunks that end at these spaces, end to end. Each one that has
// a forbidden flag gets `automaton.unusual` added to its doubts.
pub fn Block.read_masks(self, ends: [u16], forbidden: u8, edit masks: [u64], edit doubts: [u8]) {
  require forbidden & automaton.unusual != 0, @masks.size >= scratch_size
  claim every at, end in ends { @gives(end, masks.chunk(at, @width()), doubts[at]) }

  width = @width()
  if width == 1 {
    gather(@masks, ends, edit masks[..ends.size])
    tidy(edit masks[..ends.size], forbidden, edit doubts[..ends.size])
    return
  }

  for at, end in ends {
    invariant at * width <= masks.size and at <= doubts.size

    @read_mask(end, forbidden, edit masks.chunk(at, width), edit doubts[at])
  }
}

pub inline fn Block.width(self) -> Size { @masks.size / scratch_size }

inline fn Block.read_mask(self, end: Size, forbidden: u8, edit mask: [u64], edit doubt: u8) {
  require forbidden & automaton.unusual != 0
  proved require mask.size == @width()
  claim @gives(end, mask, doubt)

  doubt |= if @flags(end) & forbidden == 0 { 0 } else { automaton.unusual }
  for word in 0..mask.size {
    mask[word] = (@masks[word * scratch_size + end] & ~u64(0xffff)) | u64(Int(word == 0))
  }
}

// The mask has the letters that were left at `end`, and is in doubt if the chunk is unusual.
pub spec fn Block.gives(self, end: Int, mask: [u64], doubt: u8) -> Bool {
  (doubt & automaton.unusual != 0 or @masks.get(end) is some(sum) and not is_set(sum, 0))
    and mask.size == @width()
    and every word, bits in mask {
      @masks.get(word * scratch_size + end) is some(sum) and bits >> 16 == sum >> 16
    }
}

// The automaton spells this chunk and the space after it, and the mask has just its letters.
pub spec fn Speller.finds(self, chunk: [u8], mask: [u64]) -> Bool {
  taken = audit.walk(@machine, automaton.start, chunk)
  not taken.is_unusual and packing.is_mask(mask, @bit_of, taken.letters)
}

pub proof fn a_mask_is_its_chunks(
  block: Block,
  speller: Speller,
  size: Int,
  start: Int,
  end: Int,
  mask: [u64],
  doubt: u8,
) {
  require block.is_spelled(speller, size), end <= size, is_chunk(block.bytes(), start, end)
  require block.gives(end, mask, doubt), doubt & automaton.unusual == 0
  claim speller.finds(block.bytes()[start..end + 1], mask)

  prove every word, bits in mask {
    every k in 16..64 {
      is_set(bits, k) == is_set(block.masks[word * scratch_size + end], k)
    }
  } by {
    same_letter_bits(bits, block.masks[word * scratch_size + end])
  }
}

fn gather(all: [u64], ends: [u16], edit masks: [u64]) {
  require all.size == scratch_size, masks.size == ends.size

  for at, end in ends { masks[at] = all[end] }
}

simd fn tidy(edit masks: [u64], forbidden: u8, edit doubts: [u8]) {
  require doubts.size == masks.size, forbidden & automaton.unusual != 0
  claim every at, mask in old masks {
    masks[at] >> 16 == mask >> 16 and (doubts[at] & automaton.unusual != 0 or not is_set(mask, 0))
  }

  for at in 0..masks.size {
    doubts[at] |= if u8.wrap(masks[at]) & forbidden == 0 { 0 } else { automaton.unusual }
    masks[at] = (masks[at] & ~u64(0xffff)) | 1
  }
}
