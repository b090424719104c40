// Runs the automaton over a block of text, and leaves each chunk's mask at the space that ends it.
//
// Each step has to wait for the one before, so a block is divided into four lanes that run side by
// side. A lane that starts inside a chunk gets that chunk wrong, but the lane before it runs on to
// the chunk's end and overwrites the mistake.
import ./automaton { Automaton, State }
import ./lexicon
import ./packing
import ./texts

const lane_size = 256

// The most that a block holds, counting the newline that's put after it.
pub const block_size = 4 * lane_size

// The last lane runs on as far as the others do.
const scratch_size = 2 * block_size

const flag_bits: u64 = automaton.unusual | automaton.punctuated

// The automaton's steps as masks, with a table for each word of a mask. An entry has the letters
// that it emits, and the next state and the flags in its spare bits.
pub type Speller { classes: [u8; 256], tables: List<List<u64>>, key_steps: List<KeyStep> }

// A step as its effect on a word's key.
data KeyStep { next: State, scale: u16, digits: u32 }

// `bit_of` says where each letter goes in a mask.
pub fn Speller.new(machine: Automaton, bit_of: [Size], base: Int) -> Speller {
  // A table has an entry for any state's bits plus any class, so that a step needs no bounds check.
  table_size = (1 << u64(machine.steps.size - 1).bit_width()) + 256
  var tables = List.filled_by(packing.width(bit_of.size), _ => List.filled(table_size, u64(0)))
  for at, step in machine.steps {
    for edit table in tables { table[at] = u64(step.next) | (u64(step.flags) & flag_bits) }
    for digit in step.digits[..step.count] {
      bit = bit_of.get(Int(digit) - 1) else continue
      tables[packing.word_of(bit)][at] |= u64(1) << packing.bit_of(bit)
    }
  }

  key_steps = machine.steps.map(step => {
    var scale = 1, digits = 0
    for digit in step.digits[..step.count] {
      (scale, digits) = (scale * base, digits * base + digit)
    }

    KeyStep { next: step.next, scale: u16(scale), digits: u32(digits) }
  })

  Speller { classes: machine.classes, tables, key_steps }
}

// Returns the low 64 bits of a chunk's digits read as a number. The chunk has to include its space.
pub fn Speller.wrapped_key(self, chunk: [u8]) -> u64 {
  var state = State(0), key: u64 = 0
  for byte in chunk {
    step = @key_steps[Int(state) + @classes[byte]]
    (state, key) = (step.next, key *% u64(step.scale) +% u64(step.digits))
  }

  key
}

pub fn Speller.width(self) -> Size { @tables.size }

// What a step reads. It's all in one record, which takes only one register.
type Input {
  bytes: [u8; scratch_size] = [0; scratch_size],
  classes: [u8; 256],
  kept: [u64; 256],  // no bits for a space, which starts the mask afresh
}

pub type Block {
  input: Box<Input>,
  masks: List<u64>,  // a run of `scratch_size` for each word of a mask
  keys: List<u64>,
  spaces: List<u16> = List.filled(scratch_size, u16(0)),
  space_count: Size = 0,
}

pub fn Block.new(speller: Speller, with_keys: Bool) -> Block {
  var kept = [u64.max_value(); 256]
  for byte in 0..128 {
    if automaton.is_space(u8(byte)) { kept[byte] = 0 }
  }

  Block {
    input: Box.of(Input { classes: speller.classes, kept }),
    masks: List.filled(speller.width() * scratch_size, u64(0)),
    keys: List.filled(if with_keys { scratch_size } else { 0 }, u64(0)),
  }
}

pub fn Block.load(edit self, speller: Speller, text: [u8]) {
  require text.size < block_size

  @input.bytes[..text.size].copy_from(text)
  @input.bytes[text.size] = '\n'
  @space_count = find_spaces(@input.bytes, text.size + 1, edit @spaces)

  var overrun = 0
  for start in lane_size..=text.size by lane_size {
    overrun = max(overrun, text[start..].find_in_or_end(texts.spaces) + 1)
  }

  step_count = min(lane_size + overrun, text.size + 1)
  for word, table in speller.tables {
    run_lanes(
      @input,
      table,
      u64(table.size - 257) - flag_bits,
      step_count,
      edit @masks.chunk(word, scratch_size),
    )
  }

  if not @keys.is_empty() {
    run_key_lanes(@input, speller.key_steps, step_count, edit @keys)
  }
}

fn run_lanes(input: Input, table: [u64], state_bits: u64, step_count: Size, edit masks: [u64]) {
  require state_bits < 1 << 16, Int(state_bits) + 256 <= table.size
  require masks.size == scratch_size, step_count <= block_size

  var entries = [u64(0); 4], sums = [u64(0); 4]
  for done in 0..step_count {
    for lane in 0..4 {
      at = lane * lane_size + done
      byte = input.bytes[at]
      entries[lane] = table[Int(entries[lane] & state_bits) + input.classes[byte]]
      sums[lane] |= entries[lane]
      masks[at] = sums[lane]
      sums[lane] &= input.kept[byte]
    }
  }
}

fn run_key_lanes(input: Input, steps: [KeyStep], step_count: Size, edit keys: [u64]) {
  require keys.size == scratch_size, step_count <= block_size

  var states = [State(0); 4], sums = [u64(0); 4]
  for done in 0..step_count {
    for lane in 0..4 {
      at = lane * lane_size + done
      byte = input.bytes[at]
      step = steps[Int(states[lane]) + input.classes[byte]]
      states[lane] = step.next

      // A key that no longer fits stays at the top, where `short_key` will see it.
      sums[lane] = sums[lane].saturating_mul(step.scale).saturating_add(step.digits)
      keys[at] = sums[lane]
      sums[lane] &= input.kept[byte]
    }
  }
}

// Lists where the spaces are among the first `size` bytes, and returns how many there are.
simd fn find_spaces(bytes: [u8; scratch_size], size: Size, edit found: [u16]) -> Size {
  require size <= block_size, found.size == scratch_size

  var count: Size = 0
  for first in 0..size by 64 {
    var bits: u64 = 0
    for k in 0..64 {
      bits |= if automaton.is_space(bytes[first + k]) { u64(1) << k } else { 0 }
    }

    if size - first < 64 { bits &= (u64(1) << (size - first)) - 1 }

    // Writing a dozen, whether or not there are so many, keeps the branch predictable.
    var next = count
    count += bits.count_ones()
    loop {
      edit dozen = found[next..next + 12]
      for k in 0..12 {
        dozen[k] = u16(first + bits.trailing_zeros())
        bits &= bits -% 1
      }

      if bits == 0 { break }
      next += 12
    }
  }

  count
}

// The last space is the newline after the text.
pub inline fn Block.spaces(self) -> [u16] { @spaces[..@space_count] }

pub inline fn Block.bytes(self) -> [u8] { @input.bytes }

// Returns the automaton's flags for the chunk that ends at a space.
pub inline fn Block.flags(self, end: Size) -> u8 { u8(@masks[end] & flag_bits) }

// Returns its key, unless that takes more than one word.
pub inline fn Block.short_key(self, end: Size) -> u64? {
  if @keys[end] < lexicon.key_limit { @keys[end] } else { none }
}

// Copies out the packed masks of the chunks that end at these spaces, end to end. Each one that has
// a forbidden flag gets `automaton.unusual` added to its doubts.
pub fn Block.read_masks(self, ends: [u16], forbidden: u8, edit masks: [u64], edit doubts: [u8]) {
  width = @masks.size / scratch_size
  if width == 1 {
    gather(@masks, ends, edit masks[..ends.size])
    tidy(edit masks[..ends.size], forbidden, edit doubts[..ends.size])
    return
  }

  for at, end in ends {
    doubts[at] |= if @flags(end) & forbidden == 0 { 0 } else { automaton.unusual }
    for word in 0..width {
      masks[at * width + word] =
        (@masks[word * scratch_size + end] & ~u64(0xffff)) | u64(Int(word == 0))
    }
  }
}

fn gather(all: [u64], ends: [u16], edit masks: [u64]) {
  require all.size == scratch_size, masks.size == ends.size

  for at, end in ends { masks[at] = all[end] }
}

simd fn tidy(edit masks: [u64], forbidden: u8, edit doubts: [u8]) {
  require doubts.size == masks.size

  for at in 0..masks.size {
    doubts[at] |= if u8.wrap(masks[at]) & forbidden == 0 { 0 } else { automaton.unusual }
    masks[at] = (masks[at] & ~u64(0xffff)) | 1
  }
}
