// Why the four lanes leave the right mask at the end of each chunk.
part of blocks

// The entry that a lane reads for the byte at `at`, if it began at `from`.
spec fn entry_at(input: Input, table: [u64], state_bits: u64, from: Int, at: Int) -> u64 {
  decreases at - from

  if at < from or not 0 <= at < scratch_size { return 0 }
  state = entry_at(input, table, state_bits, from, at - 1) & state_bits
  table.get(Int(state) + input.classes[input.bytes[at]]) else 0
}

// The mask that it writes there.
spec fn sum_at(input: Input, table: [u64], state_bits: u64, from: Int, at: Int) -> u64 {
  decreases at - from

  if at < from or not 0 <= at < scratch_size { return 0 }
  before = sum_at(input, table, state_bits, from, at - 1)
  entry = entry_at(input, table, state_bits, from, at)
  if at > 0 and automaton.is_space(input.bytes[at - 1]) { entry } else { before | entry }
}

// After a space, it doesn't matter where a lane began.
proof fn a_space_starts_afresh(
  speller: Speller,
  word: Int,
  input: Input,
  from: Int,
  start: Int,
  at: Int,
) {
  require 0 <= word < speller.tables.size, input.classes == speller.classes
  require 0 <= from < start <= at < scratch_size, automaton.is_space(input.bytes[start - 1])
  decreases at - start

  spec table = speller.tables[word]
  spec bits = speller.state_bits
  claim entry_at(input, table, bits, from, at) == entry_at(input, table, bits, start, at)
  claim sum_at(input, table, bits, from, at) == sum_at(input, table, bits, start, at)

  if at > start {
    a_space_starts_afresh(speller, word, input, from, start, at - 1)
  } else {
    a_lane_follows_the_machine(speller, word, input, from, start - 1)
    prove entry_at(input, table, bits, from, start - 1) & bits == 0
  }
}

proof fn a_lane_follows_the_machine(speller: Speller, word: Int, input: Input, from: Int, at: Int) {
  require 0 <= word < speller.tables.size, input.classes == speller.classes
  require 0 <= from <= at < scratch_size
  decreases at - from

  spec entry = entry_at(input, speller.tables[word], speller.state_bits, from, at)
  spec before = audit.walk(speller.machine, automaton.start, input.bytes[from..at])
  claim speller.is_entry(entry, word, speller.machine.step(before.state, input.bytes[at]))
  claim entry & speller.state_bits
    == audit.walk(speller.machine, automaton.start, input.bytes[from..at + 1]).state

  if at > from {
    a_lane_follows_the_machine(speller, word, input, from, at - 1)
  }

  prove entry_at(input, speller.tables[word], speller.state_bits, from, at - 1) & speller.state_bits
    == before.state
  index = Int(before.state) + input.classes[input.bytes[at]]
  prove index < speller.tables[word].size
}

proof fn a_chunk_gets_its_letters(speller: Speller, word: Int, input: Input, start: Int, at: Int) {
  require 0 <= word < speller.tables.size, input.classes == speller.classes
  require 0 <= start <= at < scratch_size,
    every i in start..at { not automaton.is_space(input.bytes[i]) }
  decreases at - start
  claim speller.is_sum(
    sum_at(input, speller.tables[word], speller.state_bits, start, at),
    word,
    audit.walk(speller.machine, automaton.start, input.bytes[start..at + 1]),
  )

  a_lane_follows_the_machine(speller, word, input, start, at)
  if at > start {
    a_chunk_gets_its_letters(speller, word, input, start, at - 1)
  }
}

// A lane's mask stands unless the lane before it gets that far too.
spec fn has_lanes(
  masks: [u64],
  input: Input,
  table: [u64],
  state_bits: u64,
  step_count: Int,
) -> Bool {
  masks.size == scratch_size and step_count <= block_size and every lane in 0..4 {
    every at in lane * lane_size..lane * lane_size + step_count {
      if lane == 0 or at >= (lane - 1) * lane_size + step_count {
        masks[at] == sum_at(input, table, state_bits, lane * lane_size, at)
      }
    }
  }
}

// Each lane runs on past the first space in the next one, or to the end of the text.
spec fn is_far_enough(input: Input, size: Int, step_count: Int) -> Bool {
  step_count > size
    or step_count >= lane_size and every lane in 1..4 {
      lane * lane_size > size or any at in lane * lane_size..(lane - 1) * lane_size + step_count {
        at < scratch_size and automaton.is_space(input.bytes[at])
      }
    }
}

proof fn the_last_write_is_right(
  speller: Speller,
  word: Int,
  input: Input,
  masks: [u64],
  size: Int,
  step_count: Int,
  start: Int,
  end: Int,
) {
  require 0 <= word < speller.tables.size, input.classes == speller.classes
  require has_lanes(masks, input, speller.tables[word], speller.state_bits, step_count)
  require is_far_enough(input, size, step_count),
    end <= size < block_size,
    is_chunk(input.bytes, start, end)
  claim speller.is_sum(
    masks[end],
    word,
    audit.walk(speller.machine, automaton.start, input.bytes[start..end + 1]),
  )

  lane = if end < step_count {
    0
  } else if end < lane_size + step_count {
    1
  } else if end < 2 * lane_size + step_count {
    2
  } else {
    3
  }

  from = lane * lane_size
  prove masks[end] == sum_at(input, speller.tables[word], speller.state_bits, from, end)
  prove start == 0 and from == 0 or from < start
  if from < start {
    a_space_starts_afresh(speller, word, input, from, start, end)
  }

  a_chunk_gets_its_letters(speller, word, input, start, end)
}

// What a lane that began at `from` carries on with, after so many steps.
spec fn is_lane(
  entry: u64,
  sum: u64,
  input: Input,
  table: [u64],
  state_bits: u64,
  from: Int,
  done: Int,
) -> Bool {
  last = from + done - 1
  entry == entry_at(input, table, state_bits, from, last)
    and sum
      == if 0 <= last < scratch_size and automaton.is_space(input.bytes[last]) {
        0
      } else {
        sum_at(input, table, state_bits, from, last)
      }
}

// These are `first` plus the position of each bit that's set, in order.
spec fn lists_bits(found: [u16], bits: u64, first: Int) -> Bool {
  (every at, position in found {
    is_set(bits, position - first)
      and max(start_after(found, at), first) <= position
      and every k in max(start_after(found, at) - first, 0)..position - first {
        not is_set(bits, k)
      }
  }) and every k in max(start_after(found, found.size) - first, 0)..64 { not is_set(bits, k) }
}

spec fn without_lowest(bits: u64, count: Int) -> u64 {
  if count <= 0 { return bits }
  left = without_lowest(bits, count - 1)
  left & (left -% 1)
}

proof fn clearing_counts(bits: u64, count: Int) {
  require count >= 0
  claim without_lowest(bits, count).count_ones() == max(bits.count_ones() - count, 0)
  claim (without_lowest(bits, count) == 0) == (count >= bits.count_ones())

  if count > 0 {
    clearing_counts(bits, count - 1)
    clearing_one(without_lowest(bits, count - 1))
  }
}

proof fn clearing_one(bits: u64) {
  spec left = bits & (bits -% 1)
  claim left.count_ones() == max(bits.count_ones() - 1, 0)
  claim bits == 0 or is_set(bits, bits.trailing_zeros())
  claim every k in 0..64 {
    is_set(left, k) == (k > bits.trailing_zeros() and is_set(bits, k))
      and (k >= bits.trailing_zeros() or not is_set(bits, k))
  }
}

proof fn clearing_leaves(bits: u64, count: Int) {
  require 0 < count <= bits.count_ones()

  spec last = without_lowest(bits, count - 1).trailing_zeros()
  claim every k in 0..64 {
    is_set(without_lowest(bits, count), k) == (k > last and is_set(bits, k))
  }

  clearing_counts(bits, count - 1)
  clearing_one(without_lowest(bits, count - 1))
  if count > 1 { clearing_leaves(bits, count - 1) }
}

proof fn clearing_lists(bits: u64, first: Size, found: [u16]) {
  require found.size == bits.count_ones()
  require every at, position in found {
    position == first + without_lowest(bits, at).trailing_zeros()
  }

  claim lists_bits(found, bits, first)

  prove every at, position in found {
    is_set(bits, position - first)
      and max(start_after(found, at), first) <= position
      and every k in max(start_after(found, at) - first, 0)..position - first {
        not is_set(bits, k)
      }
  } by {
    clearing_counts(bits, at)
    clearing_one(without_lowest(bits, at))
    if at > 0 { clearing_leaves(bits, at) }
  }

  clearing_counts(bits, found.size)
  if found.size > 0 { clearing_leaves(bits, found.size) }
}

proof fn more_spaces(before: [u16], added: [u16], bytes: [u8], bits: u64, first: Size, end: Int) {
  require lists_spaces(before, bytes, first),
    lists_bits(added, bits, first),
    first <= end <= min(first + 64, bytes.size)
  require every k in 0..64 {
    is_set(bits, k) == (first + k < end and automaton.is_space(bytes[first + k]))
  }

  claim lists_spaces(before + added, bytes, end) and added.size <= end - first

  prove every at, position in added { position >= first + at }
}

proof fn same_letter_bits(one: u64, other: u64) {
  require one >> 16 == other >> 16
  claim every k in 16..64 { is_set(one, k) == is_set(other, k) }
}
