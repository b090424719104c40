// Works out how much can be read with a set of letters. This is where the search spends its time.
//
// The words' masks are turned on their side: each letter gets a column of bits, with a bit for each
// row that needs it, so that one instruction tests 64 rows. Words with the same mask share their
// rows. To keep weights out of the inner loop, a mask that's used 13 times gets a row in the bands
// that are worth 8, 4 and 1, and adding up a band is then just counting its bits.
import ./alphabet { Letter }
import ./vocabulary { Mask, Uses }

pub data Weighted { mask: Mask, uses: Uses }

// A range of 64-row blocks, in which each row is worth 2 to the power of `shift`.
data Band { start: Size, end: Size, shift: Int }

pub type Table {
  pub readonly total: Uses,
  columns: List<List<u64>>,  // The rows that pad out a band need no letter, so they never count.
  bands: List<Band>,
  block_count: Size,
}

// The uses have to add up to an Int, as a Vocabulary's do.
pub fn Table.new(letter_count: Size, words: [Weighted]) -> Table {
  var uses_by_mask = Map<List<u64>, Int>()
  for word in words { uses_by_mask.get_or_insert(word.mask.key(), 0) += word.uses }

  var table = Table {
    total: words.sum(word => word.uses),
    columns: List.filled(letter_count, List<u64>()),
    bands: [],
    block_count: 0,
  }

  for shift in 0..u64(table.total).bit_width() { table.add_band(uses_by_mask, shift) }
  table
}

fn Table.add_band(edit self, uses_by_mask: Map<List<u64>, Int>, shift: Int) {
  start = @block_count
  var row = 64 * start
  for mask, uses in uses_by_mask {
    if (uses >> shift) & 1 == 0 { continue }
    if row % 64 == 0 {
      for edit column in @columns { column.push(0) }
      @block_count += 1
    }

    each_letter(mask, letter => { @columns[letter][row / 64] |= u64(1) << (row % 64) })
    row += 1
  }

  if @block_count > start { @bands.push(Band { start, end: @block_count, shift }) }
}

inline fn each_letter(mask: [u64], visit: fn(Int)) {
  for index, bits in mask {
    var left = bits
    while left != 0 {
      visit(64 * index + left.trailing_zeros())
      left &= left - 1  // This clears the lowest bit that's set.
    }
  }
}

pub fn Table.letter_count(self) -> Size { @columns.size }

// Returns the uses of the words that have no letter outside `taught`.
pub fn Table.readable(self, taught: Mask) -> Int {
  @total - @weigh(@blocked_rows(taught), List.filled(@block_count, u64(0)))
}

// Returns, for each candidate, the readable uses that would be lost if it weren't taught.
pub fn Table.losses(self, taught: Mask, candidates: [Letter]) -> List<Int> {
  blocked = @blocked_rows(taught)
  candidates.map(letter => @weigh(@columns[letter], blocked))
}

fn Table.blocked_rows(self, taught: Mask) -> List<u64> {
  var blocked = List.filled(@block_count, u64(0))
  for letter, column in @columns {
    if not taught.has(letter) { add_rows(edit blocked, column) }
  }

  blocked
}

// Returns the worth of the rows that are in `rows` and not in `except`.
fn Table.weigh(self, rows: [u64], except: [u64]) -> Int {
  @bands.sum(
    band => count_rows(rows[band.start..band.end], except[band.start..band.end]) << band.shift
  )
}

simd fn add_rows(edit rows: [u64], more: [u64]) {
  require rows.size == more.size

  for block in 0..rows.size { rows[block] |= more[block] }
}

simd fn count_rows(rows: [u64], except: [u64]) -> Int {
  require rows.size == except.size

  var count = 0
  for block in 0..rows.size { count += (rows[block] & ~except[block]).count_ones() }
  count
}
