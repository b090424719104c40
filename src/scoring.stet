// Works out how much can be read with a set of letters. This is where the search spends its time.
//
// The words' masks are turned on their side: each letter gets a column of bits, with a bit for each
// row that needs it, so that one instruction tests hundreds of rows. Words with the same mask share
// their rows. To keep weights out of the inner loop, a mask that's used 13 times gets a row in the
// bands that are worth 8, 4 and 1, and adding up a band is then just counting its bits.
//
// The letters are ranked from the rarest up, and each row is filed in the bucket of its rarest
// letter. So a letter's rows are in its own bucket and in those of rarer letters. The search gives
// up rare letters first, and by then it has only a few of those buckets left to look in.
import parallel
import cpu/simd512
import ./alphabet { Letter }
import ./packing
import ./tally { Shard, Tally }

// A letter's position when they're sorted from the rarest up.
pub type Rank = Size

// A block is 64 rows, and a bucket is padded out to whole tiles of this many blocks.
const tile_blocks = 8
const tile_rows = 64 * tile_blocks

type Bucket {
  ranks: List<u64> = [],    // a bit for each letter that some row needs
  columns: List<u64> = [],  // one for each of those, in order. A row of padding needs no letter.
  shifts: List<u64> = [],   // Each row of a block is worth 2 to the power of its shift.
}

pub type Table { pub readonly rank_of: List<Rank>, buckets: List<Bucket> }

// What can be read with a set of letters.
pub type Reach {
  pub readonly taught: List<u64>,  // a bit for each rank
  pub readonly readable: Int,      // the uses of the words that need no other letter
  pub readonly losses: List<Int>,  // how many of those need each rank
}

// `masks` has the uses of each packed mask. They have to add up to an Int, as a Vocabulary's do.
pub fn Table.new(letter_count: Size, take masks: Tally) -> Table {
  width = packing.width(letter_count)
  uses = parallel.map(masks.shards, shard => uses_by_letter(shard, letter_count))
  rarest_first = List
    .filled_by(letter_count, at => Letter(at))
    .sorted_by(letter => uses.sum(each => each[letter]))
  var rank_of = List.filled(letter_count, Rank(0))
  for rank, letter in rarest_first { rank_of[letter] = rank }

  rarest = rarest_by_byte(rank_of)
  var filings = masks.shards.map(_ => List<List<u64>>())
  var shards = take masks.shards
  parallel.each_index(shards.size, at => {
    filings[at] = file_rows(replace(edit shards[at], Shard.empty()), rarest, letter_count)
  })

  // A rare letter's bucket is about as large as any, so the large jobs come first.
  buckets = parallel.filled_by(letter_count, rank => {
    Bucket.new(filings.flat_map(filing => copy filing[rank]), width, rarest_first)
  })

  Table { rank_of, buckets }
}

const bytes_per_word = packing.letters_per_word / 8

// Visits each byte of a mask's letters, as an index into tables of 256 entries that lie end to end.
inline fn each_byte(mask: [u64], visit: fn(Int)) {
  for index, word in mask {
    for byte in 0..bytes_per_word {
      visit(
        256 * (bytes_per_word * index + byte) + Int((word >> (packing.spare_bits + 8 * byte)) & 255)
      )
    }
  }
}

fn uses_by_letter(shard: Shard, letter_count: Size) -> List<u64> {
  var by_byte = List.filled(256 * bytes_per_word * packing.width(letter_count), u64(0))
  shard.each((mask, uses) => each_byte(mask, at => { by_byte[at] += uses }))
  List.filled_by(letter_count, letter => {
    var total: u64 = 0
    for bits, uses in by_byte.chunk(letter / 8, 256) {
      total += uses * u64((bits >> (letter % 8)) & 1)
    }

    total
  })
}

// Returns the lowest rank among the letters of each byte, or the number of letters if it has none.
fn rarest_by_byte(rank_of: [Rank]) -> List<Rank> {
  var rarest = List.filled(256 * bytes_per_word * packing.width(rank_of.size), Rank(rank_of.size))
  for letter, rank in rank_of {
    edit entries = rarest.chunk(letter / 8, 256)
    bit = 1 << (letter % 8)
    for lower in 0..bit { entries[bit + lower] = min(entries[lower], rank) }
  }

  rarest
}

// Returns each bucket's masks, with the uses after each.
fn file_rows(take shard: Shard, rarest: [Rank], letter_count: Size) -> List<List<u64>> {
  var filed = List.filled(letter_count, List<u64>())
  shard.each((mask, uses) => {
    var rank = letter_count
    each_byte(mask, at => { rank = min(rank, rarest[at]) })
    edit records = filed[rank]
    for word in mask { records.push(word) }
    records.push(uses)
  })

  filed
}

fn Bucket.new(take records: List<u64>, width: Size, rarest_first: [Letter]) -> Bucket {
  (rows, shifts) = bands(records, width)
  var needed = List.filled(width, u64(0))
  for record in records.chunks(width + 1) {
    for word in 0..width { needed[word] |= record[word] }
  }

  var ranks = List.filled(rarest_first.size.ceil_div(64), u64(0)), letters = List<Letter>()
  for rank, letter in rarest_first {
    if (needed[packing.word_of(letter)] >> packing.bit_of(letter)) & 1 == 1 {
      ranks[rank / 64] |= u64(1) << (rank % 64)
      letters.push(letter)
    }
  }

  records.grow_by(width, 0)  // This is the mask of the rows of padding.
  var columns = List.filled(letters.size * shifts.size, u64(0)), tile = [u64(0); tile_rows]
  for first in 0..shifts.size by tile_blocks {
    for word in 0..width {
      for at, row in rows[64 * first..64 * first + tile_rows] {
        tile[at % 64 * tile_blocks + at / 64] = records[row + word]
      }

      transpose(edit tile)
      for column, letter in letters {
        if packing.word_of(letter) != word { continue }
        start = column * shifts.size + first
        columns[start..start + tile_blocks].copy_from(
          tile.chunk(packing.bit_of(letter), tile_blocks)
        )
      }
    }
  }

  Bucket { ranks, columns, shifts }
}

// Returns where each row's record starts, and each block's shift. Padding starts after the records.
fn bands(records: [u64], width: Size) -> (List<Int>, List<u64>) {
  var rows = List<Int>(), shifts = List<u64>(), shift: u64 = 0
  var pending = List.filled_by(records.size / (width + 1), at => at * (width + 1))
  while not pending.is_empty() {
    var row_count = rows.size, pending_count = 0
    rows.grow_by(pending.size, 0)
    for at in 0..pending.size {
      start = pending[at]
      uses = records[start + width] >> Int(shift)
      rows[row_count] = start
      row_count += Int(uses & 1)
      pending[pending_count] = start
      pending_count += Int(uses > 1)
    }

    pending.truncate(pending_count)
    rows.truncate(row_count)
    rows.grow_to(row_count.round_up(64), records.size)
    shifts.grow_to(rows.size / 64, shift)
    shift += 1
  }

  rows.grow_to(rows.size.round_up(tile_rows), records.size)
  shifts.grow_to(rows.size / 64, 0)
  (rows, shifts)
}

// Turns eight interleaved squares of 64 by 64 bits on their side, by swapping ever smaller
// quarters.
simd fn transpose(edit tile: [u64; tile_rows]) {
  swap_quarters(edit tile, 32, 0x0000_0000_ffff_ffff)
  swap_quarters(edit tile, 16, 0x0000_ffff_0000_ffff)
  swap_quarters(edit tile, 8, 0x00ff_00ff_00ff_00ff)
  swap_quarters(edit tile, 4, 0x0f0f_0f0f_0f0f_0f0f)
  swap_quarters(edit tile, 2, 0x3333_3333_3333_3333)
  swap_quarters(edit tile, 1, 0x5555_5555_5555_5555)
}

inline fn swap_quarters(edit tile: [u64; tile_rows], size: Int, low_bits: u64) {
  for first in 0..64 by 2 * size {
    for row in first..first + size {
      var upper = [u64(0); tile_blocks], lower = [u64(0); tile_blocks]
      for k in 0..tile_blocks { upper[k] = tile[row * tile_blocks + k] }
      for k in 0..tile_blocks { lower[k] = tile[(row + size) * tile_blocks + k] }
      for k in 0..tile_blocks {
        differs = ((upper[k] >> size) ^ lower[k]) & low_bits
        upper[k] ^= differs <<% size
        lower[k] ^= differs
      }

      for k in 0..tile_blocks { tile[row * tile_blocks + k] = upper[k] }
      for k in 0..tile_blocks { tile[(row + size) * tile_blocks + k] = lower[k] }
    }
  }
}

pub fn Table.letter_count(self) -> Size { @buckets.size }

// Returns what can be read once every letter has been taught.
pub fn Table.everything(self) -> Reach {
  var taught = List.filled(@buckets.size.ceil_div(64), u64(0))
  for rank in 0..@buckets.size { taught[rank / 64] |= u64(1) << (rank % 64) }

  var losses = List.filled(@buckets.size, 0), readable = 0
  for rank, bucket in @buckets {
    if bucket.shifts.is_empty() { continue }
    before = losses[rank]
    bucket.add_losses(bucket.column(0), taught, 1, edit losses)
    readable += losses[rank] - before
  }

  Reach { taught, readable, losses }
}

pub fn Reach.has(self, rank: Rank) -> Bool { has_bit(@taught, rank) }

// This allocates nothing, as an assignment would.
pub fn Reach.copy_from(edit self, other: Reach) {
  @taught.copy_from(other.taught)
  @losses.copy_from(other.losses)
  @readable = other.readable
}

// Takes a letter out of a reach. `lost` is only scratch space.
pub simd fn Table.give_up(self, edit reach: Reach, rank: Rank, edit lost: List<u64>) {
  require reach.has(rank)

  simd512.enable()
  reach.readable -= reach.losses[rank]
  for word in 0..=rank / 64 {
    var rarer = reach.taught[word]
    if word == rank / 64 { rarer &= u64.max_value() >> (63 - rank % 64) }
    while rarer != 0 {
      bucket = @buckets[64 * word + rarer.trailing_zeros()]
      rarer &= rarer - 1
      if not has_bit(bucket.ranks, rank) { continue }

      // The rows that are lost are those that need this letter, and none that's gone already.
      lost.grow_to(bucket.shifts.size, 0)
      edit rows = lost[..bucket.shifts.size]
      rows.copy_from(bucket.column(bits_below(bucket.ranks, rank)))
      bucket.each_column(at => ~reach.taught[at], (_, column) => remove_rows(edit rows, column))
      bucket.add_losses(rows, reach.taught, -1, edit reach.losses)
    }
  }

  reach.taught[rank / 64] ^= u64(1) << (rank % 64)
}

// Returns the uses of the words that can be read after each lesson.
pub fn Table.readable_after(self, plan: [List<Letter>]) -> List<Int> {
  var reach = @everything(), lost = List<u64>(), readable = List.filled(plan.size, 0)
  for at, lesson in reverse plan {
    readable[at] = reach.readable
    for letter in lesson { @give_up(edit reach, @rank_of[letter], edit lost) }
  }

  readable
}

inline fn Bucket.column(self, index: Int) -> [u64] { @columns.chunk(index, @shifts.size) }

// Visits the columns of the ranks in a set, which `wanted` gives a word at a time.
inline fn Bucket.each_column(self, wanted: fn(Int) -> u64, visit: fn(Rank, [u64])) {
  var earlier = 0
  for word, present in @ranks {
    var left = present & wanted(word)
    while left != 0 {
      below = (left - 1) & ~left
      visit(64 * word + left.trailing_zeros(), @column(earlier + (present & below).count_ones()))
      left &= left - 1
    }

    earlier += present.count_ones()
  }
}

// Adds the worth of some rows to the losses of the taught letters that they need, or subtracts it.
simd fn Bucket.add_losses(self, rows: [u64], taught: [u64], sign: Int, edit losses: [Int]) {
  simd512.enable()
  @each_column(
    at => taught[at],
    (rank, column) => { losses[rank] += sign * weigh(rows, column, @shifts) },
  )
}

// Returns the worth of the rows that are in both lists. It's at most the total, so nothing wraps.
inline fn weigh(rows: [u64], column: [u64], shifts: [u64]) -> Int {
  require rows.size == column.size, rows.size == shifts.size

  var sums = [u64(0); tile_blocks], at: Size = 0
  while at + tile_blocks <= rows.size {
    for k in 0..tile_blocks {
      sums[k] +%= u64((rows[at + k] & column[at + k]).count_ones()) <<% Int(shifts[at + k] & 63)
    }

    at += tile_blocks
  }

  var sum: u64 = 0
  for k in 0..tile_blocks { sum +%= sums[k] }
  Int(sum)
}

inline fn remove_rows(edit rows: [u64], column: [u64]) {
  require rows.size == column.size

  var at: Size = 0
  while at + tile_blocks <= rows.size {
    var kept = [u64(0); tile_blocks]
    for k in 0..tile_blocks { kept[k] = rows[at + k] & ~column[at + k] }
    for k in 0..tile_blocks { rows[at + k] = kept[k] }
    at += tile_blocks
  }
}

inline fn has_bit(bits: [u64], at: Size) -> Bool { (bits[at / 64] >> (at % 64)) & 1 == 1 }

inline fn bits_below(bits: [u64], at: Size) -> Int {
  bits[..at / 64].sum(word => word.count_ones())
    + (bits[at / 64] & ((u64(1) << (at % 64)) - 1)).count_ones()
}
