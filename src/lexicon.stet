// Counts the different words that each lesson unlocks, and finds the commonest of them.
//
// A word's key is its digits read as a number, so it needs no text of its own. Its value holds its
// uses, its lesson and where it first appears, which makes 16 bytes in all for a usual word.
import parallel
import ./tally { Outbox, Tally }
import ./vocabulary { Uses }

// Each word of a key is below this, and holds as many digits as it can.
pub const key_limit = u64(1) << 63

pub fn add_digit(edit key: List<u64>, digit: Int, base: Int) {
  if edit key.last() is some(last) and i128(last) * base + digit < key_limit {
    last = last * u64(base) + u64(digit)
  } else {
    key.push(u64(digit))
  }
}

// Visits a key's digits, from the last to the first. None of them can be 0.
pub inline fn each_digit_backward(key: [u64], base: Int, visit: fn(Int)) {
  for word in reverse key {
    var rest = word
    while rest > 0 {
      visit(Int(rest % u64(base)))
      rest /= u64(base)
    }
  }
}

// How a value's bits are shared out. The offset is lowest, and the uses are highest.
pub type Layout { offset_bits: Shift, uses_shift: Shift }
type Shift = Int where 0 <= it < 64

pub fn Layout.new(text_size: Size, lesson_count: Size) -> Layout {
  offset_bits = u64(text_size).bit_width()
  Layout { offset_bits, uses_shift: offset_bits + u64(lesson_count).bit_width() }
}

// It takes many billions of uses for this to be false.
pub fn Layout.holds(self, uses: Uses) -> Bool { @uses_shift + u64(uses).bit_width() <= 64 }

pub inline fn Layout.value(self, uses: u64, lesson: Size, offset: Size) -> u64 {
  uses * (u64(1) << @uses_shift) + u64(lesson) * (u64(1) << @offset_bits) + u64(offset)
}

fn Layout.lesson(self, value: u64) -> Int { Int((value & low_bits(@uses_shift)) >> @offset_bits) }

// With the offset's bits flipped, a larger value is a better word.
fn Layout.rank(self, value: u64) -> u64 { value ^ low_bits(@offset_bits) }

fn Layout.entry(self, rank: u64) -> Entry {
  Entry { offset: Size(~rank & low_bits(@offset_bits)), uses: Int(rank >> @uses_shift) }
}

fn low_bits(count: Shift) -> u64 { (u64(1) << count) - 1 }

// What a worker has found in one round. The keys that take n words are in the nth outbox.
pub type Mail { by_width: List<Outbox> = [Outbox.new()] }

pub fn Mail.new() -> Mail { Mail {} }

pub fn Mail.post_short(edit self, keys: [u64], values: [u64]) {
  @by_width[0].post_all(keys, values)
}

pub fn Mail.post(edit self, key: [u64], value: u64) {
  while @by_width.size < key.size { @by_width.push(Outbox.new()) }
  @by_width[key.size - 1].post(key, value)
}

pub fn Mail.clear(edit self) {
  for edit outbox in @by_width { outbox.clear() }
}

pub type Lexicon { layout: Layout, lesson_count: Size, by_width: Map<Size, Tally> }

pub fn Lexicon.new(layout: Layout, lesson_count: Size, expected_words: Size) -> Lexicon {
  short = Tally.new(1, expected_words, kept: low_bits(layout.uses_shift))
  Lexicon { layout, lesson_count, by_width: Map.of_pairs([(Size(1), short)]) }
}

// The mail has to come in the order of the text, since a word keeps its first offset.
pub fn Lexicon.collect(edit self, mail: [read Mail]) {
  kept = low_bits(@layout.uses_shift)
  for width in 1..=(mail.map(each => each.by_width.size).max() else 0) {
    senders =
      mail.filter(each => each.by_width.get(width - 1) is some(outbox) and not outbox.is_empty())
    if senders.is_empty() { continue }
    edit words = @by_width.get_or_insert_by(width, () => Tally.new(width, 0, kept))
    words.collect(senders, each => each.by_width[width - 1])
  }
}

// Visits the keys and values in one shard of each tally.
inline fn Lexicon.each(self, shard: Int, visit: fn([u64], u64)) {
  for _, words in @by_width { words.shards[shard].each((key, value) => visit(key, value)) }
}

// Returns how many words each lesson unlocks.
pub fn Lexicon.sizes(self) -> List<Int> {
  by_shard = parallel.filled_by(tally.shard_count, shard => {
    var sizes = List.filled(@lesson_count, 0)
    @each(shard, (_, value) => { sizes[@layout.lesson(value)] += 1 })
    sizes
  })

  List.filled_by(@lesson_count, lesson => by_shard.sum(sizes => sizes[lesson]))
}

// A word, by where it first appears.
pub data Entry { offset: Size, uses: Uses }

// Returns the commonest words of each lesson, up to the number that's wanted for it. Of those that
// tie, the first to appear wins.
pub fn Lexicon.commonest(self, wanted: [Size]) -> List<Entry> {
  by_shard = parallel.filled_by(tally.shard_count, shard => {
    var best = List.filled(@lesson_count, List<u64>()), floors = List.filled(@lesson_count, u64(0))
    @each(shard, (_, value) => {
      (lesson, rank) = (@layout.lesson(value), @layout.rank(value))
      if rank >= floors[lesson] {
        best[lesson].push(rank)
        if best[lesson].size / 2 > wanted[lesson] {
          keep_largest(edit best[lesson], wanted[lesson])
          floors[lesson] = best[lesson].last() else u64.max_value()
        }
      }
    })

    for lesson in 0..best.size { keep_largest(edit best[lesson], wanted[lesson]) }
    best
  })

  var entries = List<Entry>()
  for lesson, count in wanted {
    var best = by_shard.flat_map(each => copy each[lesson])
    keep_largest(edit best, count)
    for rank in best { entries.push(@layout.entry(rank)) }
  }

  entries
}

// Returns the commonest word of each group that has one, with ties settled in the same way.
// `classify` is given a word's key and its lesson, and lists the groups that it's in.
pub fn Lexicon.commonest_by_group(
  self,
  group_count: Size,
  classify: pure fn([u64], Int, edit List<Size>),
) -> List<Entry> {
  by_shard = parallel.filled_by(tally.shard_count, shard => {
    var best = List<u64?>.filled(group_count, none), groups = List<Size>()
    @each(shard, (key, value) => {
      groups.clear()
      classify(key, @layout.lesson(value), edit groups)
      for group in groups { best[group] = max(best[group] else 0, @layout.rank(value)) }
    })

    best
  })

  List
    .filled_by(group_count, group => by_shard.filter_map(best => best[group]).max())
    .filter_map(rank => @layout.entry(try rank))
}

fn keep_largest(edit values: List<u64>, count: Size) {
  values.sort_by(value => ~value)
  values.truncate(count)
}
