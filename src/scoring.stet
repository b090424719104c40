// Works out how much can be read with a set of letters. This is where the search spends its time.
//
// The words' masks are turned on their side: each letter gets a column of bits, with a bit for each
// row that needs it, so that one instruction tests hundreds of rows. Words with the same mask share
// their rows. To keep weights out of the inner loop, a mask that's used 13 times gets a row in the
// bands that are worth 8, 4 and 1, and adding up a band is then just counting its bits.
//
// The letters are ranked from the rarest up, and each row is filed in the bucket of its rarest
// letter. So a letter's rows are in its own bucket and in those of rarer letters. The search gives
// up rare letters first, and by then it has only a few of those buckets left to look in.
import parallel
import ./alphabet { Letter }
import ./packing
import ./tally { Shard, Tally }

// A letter's position when they're sorted from the rarest up.
pub type Rank = Size

// A block is 64 rows, and a tile is as many blocks as fit in the widest vector.
const tile_blocks = 8
const tile_rows = 64 * tile_blocks

type Lanes = [u64; tile_blocks]

// With no larger shift, two blocks' worth fits in a lane. A mask that's used 2^57 times or more
// gets several rows in the top band.
const max_shift = 56
type Shift = u64 where it <= max_shift

type Bucket {
  // Each row of a block is worth 2 to the power of its shift.
  shifts: List<[Shift; tile_blocks]> = [],
  columns: List<Lanes> = [],  // Each tile has one for the bucket's rank, and for every higher one.
}

pub type Table {
  pub readonly rank_of: List<Rank>,
  pub readonly letter_of: List<Letter>,
  buckets: List<Bucket>,
}

// What can be read with a set of letters.
pub type Reach {
  pub readonly taught: List<u64>,  // a bit for each rank
  pub readonly readable: Int,      // the uses of the words that need no other letter
  pub readonly losses: List<Int>,  // how many of those need each rank
}

// `masks` has the uses of each packed mask. They have to add up to an Int, as a Vocabulary's do.
pub fn Table.new(letter_count: Size, take masks: Tally) -> Table {
  claim result.letter_count() == letter_count

  width = packing.width(letter_count)
  uses = parallel.map(masks.shards, shard => uses_by_letter(shard, letter_count))
  letter_of = List
    .filled_by(letter_count, at => Letter(at))
    .sorted_by(letter => uses.sum(each => each[letter]))
  var rank_of = List.filled(letter_count, Rank(0))
  for rank, letter in letter_of { rank_of[letter] = rank }

  rarest = rarest_by_byte(rank_of)
  var filings = masks.shards.map(_ => List<List<u64>>())
  var shards = take masks.shards
  parallel.each_index(shards.size, at => {
    filings[at] = file_rows(replace(edit shards[at], Shard.empty()), rarest, letter_count)
  })

  // A rare letter's bucket is about as large as any, so the large jobs come first.
  buckets = parallel.filled_by(letter_count, rank => {
    Bucket.new(filings.flat_map(filing => copy filing[rank]), width, letter_of[rank..])
  })

  Table { rank_of, letter_of, buckets }
}

const bytes_per_word = packing.letters_per_word / 8

// Visits each byte of a mask's letters, as an index into tables of 256 entries that lie end to end.
inline fn each_byte(mask: [u64], visit: fn(Int)) {
  for index, word in mask {
    for byte in 0..bytes_per_word {
      visit(
        256 * (bytes_per_word * index + byte) + Int((word >> (packing.spare_bits + 8 * byte)) & 255)
      )
    }
  }
}

fn uses_by_letter(shard: Shard, letter_count: Size) -> List<u64> {
  var by_byte = List.filled(256 * bytes_per_word * packing.width(letter_count), u64(0))
  shard.each((mask, uses) => each_byte(mask, at => { by_byte[at] += uses }))
  List.filled_by(letter_count, letter => {
    var total: u64 = 0
    for bits, uses in by_byte.chunk(letter / 8, 256) {
      total += uses * u64((bits >> (letter % 8)) & 1)
    }

    total
  })
}

// Returns the lowest rank among the letters of each byte, or the number of letters if it has none.
fn rarest_by_byte(rank_of: [Rank]) -> List<Rank> {
  var rarest = List.filled(256 * bytes_per_word * packing.width(rank_of.size), Rank(rank_of.size))
  for letter, rank in rank_of {
    edit entries = rarest.chunk(letter / 8, 256)
    bit = 1 << (letter % 8)
    for lower in 0..bit { entries[bit + lower] = min(entries[lower], rank) }
  }

  rarest
}

// Returns each bucket's masks, with the uses after each.
fn file_rows(take shard: Shard, rarest: [Rank], letter_count: Size) -> List<List<u64>> {
  var filed = List.filled(letter_count, List<u64>())
  shard.each((mask, uses) => {
    var rank = letter_count
    each_byte(mask, at => { rank = min(rank, rarest[at]) })
    edit records = filed[rank]
    for word in mask { records.push(word) }
    records.push(uses)
  })

  filed
}

// `letters` are the bucket's own and all the commoner ones, by rank.
fn Bucket.new(take records: List<u64>, width: Size, letters: [Letter]) -> Bucket {
  (rows, block_shifts) = bands(records, width)
  records.grow_by(width, 0)  // This is the mask of the rows of padding, which need no letter.
  shifts = List.filled_by(rows.size / tile_rows, tile => {
    var lanes = [Shift(0); tile_blocks]
    lanes.copy_from(block_shifts.chunk(tile, tile_blocks))
    lanes
  })

  var columns = List.filled(shifts.size * letters.size, [u64(0); tile_blocks])
  var squares = [[u64(0); tile_blocks]; 64]
  for tile in 0..shifts.size {
    for word in 0..width {
      for block in 0..tile_blocks {
        for bit, row in rows.chunk(tile * tile_blocks + block, 64) {
          squares[bit][block] = records[row + word]
        }
      }

      transpose(edit squares)
      for column, letter in letters {
        if packing.word_of(letter) == word {
          columns[tile * letters.size + column] = squares[packing.bit_of(letter)]
        }
      }
    }
  }

  Bucket { shifts, columns }
}

// Returns where each row's record starts, and each block's shift. Padding starts after the records.
fn bands(records: [u64], width: Size) -> (List<Int>, List<Shift>) {
  var rows = List<Int>(), shifts = List<Shift>(), shift: Shift = 0
  var pending = List.filled_by(records.size / (width + 1), at => at * (width + 1))
  while not pending.is_empty() and shift < max_shift {
    var row_count = rows.size, pending_count = 0
    rows.grow_by(pending.size, 0)
    for at in 0..pending.size {
      start = pending[at]
      uses = records[start + width] >> Int(shift)
      rows[row_count] = start
      row_count += Int(uses & 1)
      pending[pending_count] = start
      pending_count += Int(uses > 1)
    }

    pending.truncate(pending_count)
    rows.truncate(row_count)
    rows.grow_to(row_count.round_up(64), records.size)
    shifts.grow_to(rows.size / 64, shift)
    shift += 1
  }

  for start in pending {
    rows.grow_by(Int(records[start + width] >> max_shift), start)
  }

  rows.grow_to(rows.size.round_up(tile_rows), records.size)
  shifts.grow_to(rows.size / 64, max_shift)
  (rows, shifts)
}

// Turns each lane's square of 64 by 64 bits on its side, by swapping ever smaller quarters.
simd fn transpose(edit squares: [Lanes; 64]) {
  swap_quarters(edit squares, 32, 0x0000_0000_ffff_ffff)
  swap_quarters(edit squares, 16, 0x0000_ffff_0000_ffff)
  swap_quarters(edit squares, 8, 0x00ff_00ff_00ff_00ff)
  swap_quarters(edit squares, 4, 0x0f0f_0f0f_0f0f_0f0f)
  swap_quarters(edit squares, 2, 0x3333_3333_3333_3333)
  swap_quarters(edit squares, 1, 0x5555_5555_5555_5555)
}

inline fn swap_quarters(edit squares: [Lanes; 64], size: Int, low_bits: u64) {
  for first in 0..64 by 2 * size {
    for row in first..first + size {
      var upper = squares[row], lower = squares[row + size]
      for k in 0..tile_blocks {
        differs = ((upper[k] >> size) ^ lower[k]) & low_bits
        upper[k] ^= differs << size
        lower[k] ^= differs
      }

      squares[row] = upper
      squares[row + size] = lower
    }
  }
}

pub fn Table.letter_count(self) -> Size { @buckets.size }

// Space to add up each rank's rows in, lane by lane. It's all zeros between calls.
pub type Scratch { sums: List<Lanes>, gone: List<Size> = [] }

pub fn Table.scratch(self) -> Scratch {
  Scratch { sums: List.filled(@buckets.size, [u64(0); tile_blocks]) }
}

// Returns what can be read once every letter has been taught.
pub fn Table.everything(self) -> Reach {
  var taught = List.filled(@buckets.size.ceil_div(64), u64(0))
  for rank in 0..@buckets.size { taught[rank / 64] |= u64(1) << (rank % 64) }

  var scratch = @scratch(), readable = 0
  for rank, bucket in @buckets {
    before = total(scratch.sums[rank])
    bucket.weigh(rank, rank, [], edit scratch.sums[rank..])
    readable += total(scratch.sums[rank]) - before
  }

  Reach { taught, readable, losses: scratch.sums.map(lanes => total(lanes)) }
}

pub fn Reach.has(self, rank: Rank) -> Bool { (@taught[rank / 64] >> (rank % 64)) & 1 == 1 }

pub inline fn Reach.prefetch(self) {
  @taught.prefetch(0)
  for at in 0..@losses.size by 8 { @losses.prefetch(at) }
}

// This allocates nothing, as an assignment would.
pub fn Reach.copy_from(edit self, other: Reach) {
  @taught.copy_from(other.taught)
  @losses.copy_from(other.losses)
  @readable = other.readable
}

// Takes a letter out of a reach.
pub simd fn Table.give_up(self, edit reach: Reach, rank: Rank, edit scratch: Scratch) {
  require reach.has(rank)

  rarest = next_bit(reach.taught, 0, 0)
  scratch.gone.clear()
  var gone = next_bit(reach.taught, rarest, u64.max_value())
  while gone < @buckets.size {
    scratch.gone.push(gone)
    gone = next_bit(reach.taught, gone + 1, u64.max_value())
  }

  // A bucket is of no account once its own letter has gone.
  var passed = 0
  for at in rarest..=rank {
    if scratch.gone.get(passed) == at {
      passed += 1
    } else {
      @buckets[at].weigh(at, rank, scratch.gone[passed..], edit scratch.sums[at..])
    }
  }

  reach.readable -= reach.losses[rank]
  reach.taught[rank / 64] ^= u64(1) << (rank % 64)
  for at in rarest..@buckets.size {
    reach.losses[at] -= total(scratch.sums[at])
    scratch.sums[at] = [0; tile_blocks]
  }
}

// Returns the first bit from `start` on that's set once it's flipped, or the end if there's none.
inline fn next_bit(bits: [u64], start: Size, flip: u64) -> Size {
  var wanted = u64.max_value() <<% (start % 64)
  for word in start / 64..bits.size {
    found = (bits[word] ^ flip) & wanted
    if found != 0 { return 64 * word + found.trailing_zeros() }
    wanted = u64.max_value()
  }

  64 * bits.size
}

// Returns the uses of the words that can be read after each lesson.
pub fn Table.readable_after(self, plan: [List<Letter>]) -> List<Int> {
  var reach = @everything(), scratch = @scratch(), readable = List.filled(plan.size, 0)
  for at, lesson in reverse plan {
    readable[at] = reach.readable
    for letter in lesson { @give_up(edit reach, @rank_of[letter], edit scratch) }
  }

  readable
}

// Takes the rows that need one rank and none that's gone, and adds each one's worth to the sums of
// all its letters. The sums start at the bucket's own rank.
simd fn Bucket.weigh(self, own: Rank, needed: Rank, gone: [Rank], edit sums: [Lanes]) {
  // A guard on each addition would keep these loops from being vectorized, so they're all checked
  // at once below. At most 2^63 is added at a time, so no sum can wrap before its top bit is seen.
  var seen = [u64(0); tile_blocks]

  // Taking two tiles at a time halves the loads and stores of the sums.
  for tile in 0..@shifts.size - 1 by 2 {
    (first, second) = (@columns.chunk(tile, sums.size), @columns.chunk(tile + 1, sums.size))
    first_rows = rows_of(first, own, needed, gone)
    second_rows = rows_of(second, own, needed, gone)
    (first_shifts, second_shifts) = (@shifts[tile], @shifts[tile + 1])
    for at in 0..sums.size {
      var sum = sums[at]
      add_worth(edit sum, first_rows, first[at], first_shifts)
      add_worth(edit sum, second_rows, second[at], second_shifts)
      for k in 0..tile_blocks { seen[k] |= sum[k] }
      sums[at] = sum
    }
  }

  if @shifts.size % 2 == 1 {
    last = @columns.chunk(@shifts.size - 1, sums.size)
    (rows, shifts) = (rows_of(last, own, needed, gone), @shifts[@shifts.size - 1])
    for at in 0..sums.size {
      var sum = sums[at]
      add_worth(edit sum, rows, last[at], shifts)
      for k in 0..tile_blocks { seen[k] |= sum[k] }
      sums[at] = sum
    }
  }

  var any_seen: u64 = 0
  for k in 0..tile_blocks { any_seen |= seen[k] }
  if any_seen > Int.max_value() { panic("the uses add up to more than an Int") }
}

inline fn rows_of(columns: [Lanes], own: Rank, needed: Rank, gone: [Rank]) -> Lanes {
  var rows = columns[needed - own]
  for rank in gone {
    column = columns[rank - own]
    for k in 0..tile_blocks { rows[k] &= ~column[k] }
  }

  rows
}

inline fn add_worth(edit sum: Lanes, rows: Lanes, column: Lanes, shifts: [Shift; tile_blocks]) {
  for k in 0..tile_blocks {
    sum[k] +%= u64((rows[k] & column[k]).count_ones()) << Int(shifts[k])
  }
}

inline fn total(lanes: Lanes) -> Int {
  var sum: u64 = 0
  for lane in lanes { sum += lane }
  Int(sum)
}
