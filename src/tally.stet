// Adds up a number for each key, on all cores. A key is a fixed number of machine words.
//
// The keys are dealt into shards by their hash. Each worker first posts its records to an outbox,
// and then each shard takes its own records from every outbox, so nothing needs a lock.
import ./hashing { hash }

const shard_bits = 3
pub const shard_count = 1 << shard_bits

// How many records ahead a shard asks for the slot that it will need.
const lookahead = 16

// Records are hashed this many at a time, before any of them is stored.
const stint = 256

// Records for a tally. Each is a key's words and then its value.
pub type Outbox { by_shard: List<List<u64>> = List.filled(shard_count, List<u64>()) }

pub fn Outbox.new() -> Outbox { Outbox {} }

// A key's first word can't be 0, which marks an empty slot.
pub inline fn Outbox.post(edit self, key: [u64], value: u64) {
  require key.size > 0 and key[0] != 0

  edit records = @by_shard[Int(hash(key) >> (64 - shard_bits))]
  for word in key { records.push(word) }
  records.push(value)
}

// Posts keys of one word each. Working out their shards first lets the stores overlap.
pub simd fn Outbox.post_all(edit self, keys: [u64], values: [u64]) {
  require keys.size == values.size

  var shards = [u8(0); stint]
  for first in 0..keys.size by stint {
    (some_keys, some_values) =
      (keys[first..].first_items(stint), values[first..].first_items(stint))
    for at, key in some_keys { shards[at] = u8(hash([key]) >> (64 - shard_bits)) }
    for at, key in some_keys { @by_shard[shards[at]].extend([key, some_values[at]]) }
  }
}

pub fn Outbox.is_empty(self) -> Bool { @by_shard.all(records => records.is_empty()) }

pub fn Outbox.clear(edit self) {
  for edit records in @by_shard { records.clear() }
}

// A hash table whose slots are laid out as the records are.
pub type Shard { width: Size, kept: u64 = 0, slots: List<u64> = [], count: Size = 0 }

pub fn Shard.empty() -> Shard { Shard { width: 1 } }

pub type Tally {
  pub shards: List<Shard>,
  expected: Size,  // how many keys each shard makes room for at first
}

// `width` is the number of words in a key. The low bits of a value that are in `kept` aren't added
// up, and stay as the key's first record had them.
pub fn Tally.new(width: Size, expected_keys: Size, kept: u64 = 0) -> Tally {
  Tally {
    shards: List.filled(shard_count, Shard { width, kept }),
    expected: expected_keys / shard_count,
  }
}

// Adds what the workers have posted.
pub fn Tally.collect<W: Any>(edit self, workers: [W], outbox: pure fn(W) -> read Outbox) {
  expected = @expected
  @shards.parallel_each((at, edit shard) => {
    for worker in workers { shard.add(outbox(worker).by_shard[at], expected) }
  })
}

fn Shard.add(edit self, records: [u64], expected: Size) {
  stride = @width + 1
  var rest = records
  while not rest.is_empty() {
    // At least an eighth of the slots stay empty.
    capacity = @slots.size / stride
    room = capacity * 7 / 8 - @count
    if room <= capacity / 32 {
      @grow(max(2 * capacity, expected * 4 / 3 + 16))
      continue
    }

    some_records = rest.first_items(room * stride)
    @insert(some_records)
    rest = rest[some_records.size..]
  }
}

fn Shard.grow(edit self, capacity: Size) {
  var records = List<u64>()
  @each((key, value) => {
    records.extend(key)
    records.push(value)
  })

  // A page that's read before it's written costs two faults, so the zeros are written out.
  @slots = List.filled(capacity * (@width + 1), u64(1))
  @slots.fill(0)
  @count = 0
  @insert(records)
}

fn Shard.insert(edit self, records: [u64]) {
  // The usual widths each get a copy of the loop, in which the width is a constant.
  @count += match @width {
    1 => insert_all(edit @slots, records, 1, @kept)
    2 => insert_all(edit @slots, records, 2, @kept)
    else => insert_all(edit @slots, records, @width, @kept)
  }
}

// Returns how many of the keys were new.
inline fn insert_all(edit slots: [u64], records: [u64], width: Size, kept: u64) -> Size {
  stride = width + 1
  capacity = slots.size / stride
  var added: u64 = 0, homes = [0; stint + lookahead]
  for first in 0..records.size by stint * stride {
    some_records = records[first..].first_items(stint * stride)
    count = some_records.size / stride
    for at in 0..count {
      homes[at] = home(some_records.chunk(at, stride)[..width], capacity)
    }

    for at in 0..lookahead { slots.prefetch(homes[at] * stride) }
    for record in 0..count {
      slots.prefetch(homes[record + lookahead] * stride)
      records.prefetch(first + (stint + record) * stride)
      posted = some_records.chunk(record, stride)
      var at = homes[record]
      loop {
        edit slot = slots.chunk(at, stride)
        var differs: u64 = 0
        for k in 0..width { differs |= slot[k] ^ posted[k] }

        // One branch covers both a match and an empty slot, since it's hard to guess which it is.
        if min(differs, slot[0]) == 0 {
          is_new = u64(Int(slot[0] == 0))
          added += is_new
          for k in 0..width { slot[k] = posted[k] }
          slot[width] += posted[width] & ~(kept & (is_new -% 1))
          break
        }

        at = if at + 1 == capacity { 0 } else { at + 1 }
      }
    }
  }

  Size(added)
}

inline fn home(key: [u64], capacity: Size) -> Int {
  Int((hash(key) <<% shard_bits).mul_high(u64(capacity)))
}

// Visits each key with its total, in no useful order.
pub inline fn Shard.each(self, visit: fn([u64], u64)) {
  stride = @width + 1
  capacity = @slots.size / stride
  for first in 0..capacity by 64 {
    // Finding 64 slots' worth at a time saves a branch that can't be predicted.
    var full: u64 = 0
    for k in 0..min(64, capacity - first) {
      full |= u64(Int(@slots[(first + k) * stride] != 0)) << k
    }

    while full != 0 {
      slot = @slots.chunk(first + full.trailing_zeros(), stride)
      visit(slot[..@width], slot[@width])
      full &= full - 1
    }
  }
}
