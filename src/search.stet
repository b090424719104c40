// Chooses the order of the letters by a beam search. An order's score is the sum, over its lessons,
// of the uses of the words that can be read after each.
//
// The search runs from the last lesson back to the first, giving up the letter that costs least.
// Going forward, the first few letters spell nothing, so the beam would be choosing blind. On small
// alphabets, a beam of 32 fell 2% short of the best order going forward, and found it going
// backward.
import parallel
import ./alphabet { Letter }
import ./hashing { scrambled }
import ./schedule { Fixed, Pace, Positive }
import ./scoring { Rank, Reach, Table }

// One way to end the primer.
data Ending {
  earlier: Reach,   // the letters that are left for the lessons before it
  score: i128 = 0,  // of the lessons that have been begun
}

// Putting one more letter in front of an ending.
data Move { from: Size, rank: Rank }

// A move that may be kept. Its lead is how much more promise it has than was asked for.
data Step { move: Move, lead: i128, hash: u64 }

type Beam {
  endings: List<Ending>,
  left: List<u64>,             // a bit for each free letter that each ending leaves
  hashes: List<u64> = [0],     // of the letters that each has put in open lessons, in any order
  set_size: Size,              // how many words that takes for one ending
  moves_per_8_kept: Int = 16,  // Many moves leave the same letters. This is the last step's ratio.
}

// How many endings are looked at to guess how much promise is enough.
const sample_size = 32

// Returns each lesson's letters. `width` is how many orders are kept at each step.
pub fn plan(table: Table, fixed: Fixed, pace: Pace, width: Positive) -> List<List<Letter>> {
  proved require schedule.is_consistent(fixed, table.letter_count())
  claim if succeeds { schedule.keeps_fixed(result, fixed) }
  claim if succeeds { schedule.teaches_each_once(result, table.letter_count()) }

  slots = schedule.lay_out(fixed, table.letter_count(), pace)
  best = best_order(table, slots, width)

  // The search only sorts the free letters, so no slip in it can lose or repeat one.
  var free = schedule.free_letters(fixed, table.letter_count())
  free.sort_by_int(letter => best.find(letter) else panic("the search places every free letter"))
  schedule.fill(slots, free)
}

// Returns the letters that aren't fixed, in the order to teach them.
fn best_order(table: Table, slots: [schedule.Slot], width: Positive) -> List<Letter> {
  whole = table.everything()
  var free = copy whole.taught
  for slot in slots {
    if slot is :fixed(letters) {
      for letter in letters { remove(edit free, table.rank_of[letter]) }
    }
  }

  free_count = free.sum(word => word.count_ones())
  var beam = Beam { endings: [Ending { earlier: whole }], set_size: free.size, left: free }
  var spare = List<Ending>()
  var history = List<List<Move>>()
  for slot in reverse slots {
    if history.size == free_count { break }
    for edit ending in beam.endings { ending.score += ending.earlier.readable }
    match slot {
      :fixed(letters) => beam.endings.parallel_chunks(
        batch_size(beam.endings.size),
        (_, edit endings) => {
          var scratch = table.scratch()
          for edit ending in endings {
            for letter in letters {
              table.give_up(edit ending.earlier, table.rank_of[letter], edit scratch)
            }
          }
        },
      )
      :open(room) => for _ in 0..room {
        steps = beam.best_steps(table, width)
        beam.advance(table, steps, edit spare)
        history.push(steps.map(step => step.move))
      }
    }
  }

  // The last open step left every ending with the same letters, so only the best was kept.
  var order = List<Letter>(), at = 0
  for moves in reverse history {
    order.push(table.letter_of[moves[at].rank])
    at = moves[at].from
  }

  order
}

fn remove(edit ranks: [u64], rank: Rank) { ranks[rank / 64] &= ~(u64(1) << (rank % 64)) }

// How many endings a core takes at a time.
fn batch_size(count: Size) -> Size { max(2, count / 32) }

inline fn Beam.left_by(self, ending: Size) -> [u64] { @left.chunk(ending, @set_size) }

// Replaces the endings with those that the steps lead to. `spare` is memory to reuse.
fn Beam.advance(edit self, table: Table, steps: [Step], edit spare: List<Ending>) {
  spare.truncate(steps.size)
  spare.grow_to(steps.size, @endings[0])
  var by_hash = Index.new(@endings.size), in_any = List.filled(@set_size, u64(0))
  for at, hash in @hashes {
    by_hash.slots[by_hash.find(hash, _ => false)] = at
    for word, ranks in @left_by(at) { in_any[word] |= ranks }
  }

  spare.parallel_chunks(batch_size(steps.size), (first, edit endings) => {
    var scratch = table.scratch()
    shortcuts = steps[first..first + endings.size].map(step => @shortcut(step, by_hash, in_any))
    for at, Move { from, rank } in shortcuts {
      if shortcuts.get(at + 2) is some(later) { @endings.prefetch(later.from) }
      if shortcuts.get(at + 1) is some(next) { @endings[next.from].earlier.prefetch() }
      edit ending = endings[at]
      ending.earlier.copy_from(@endings[from].earlier)
      table.give_up(edit ending.earlier, rank, edit scratch)
      ending.score = @endings[steps[first + at].move.from].score
    }
  })

  var left = List.filled(steps.size * @set_size, u64(0))
  for at, step in steps {
    for word in 0..@set_size { left[at * @set_size + word] = @left_after(step.move, word) }
  }

  @left = left
  @hashes = steps.map(step => step.hash)
  swap(edit @endings, edit spare)
}

// Returns a move that leaves the same letters as a step does. It's the one with the lowest rank,
// which is the quickest to work out.
fn Beam.shortcut(self, step: Step, by_hash: Index, in_any: [u64]) -> Move {
  for word, ranks in in_any {
    var gone = ranks & ~@left_after(step.move, word)
    while gone != 0 {
      rank = 64 * word + gone.trailing_zeros()
      gone &= gone - 1
      hash = step.hash ^ scrambled(rank)
      slot = by_hash.find(
        hash,
        from => @hashes[from] == hash and @leave_the_same(Move { from, rank }, step.move),
      )
      if by_hash.slots[slot] >= 0 { return Move { from: by_hash.slots[slot], rank } }
    }
  }

  panic("the step's own move is among those")
}

// Returns one word of the set of free letters that a move leaves.
inline fn Beam.left_after(self, move: Move, word: Int) -> u64 {
  @left[move.from * @set_size + word] & ~(u64(Int(move.rank / 64 == word)) << (move.rank % 64))
}

// Returns the most promising ways to put a free letter in front of an ending, best first.
//
// Few of them come close to the best. So it guesses from a sample how much promise is enough, looks
// only at the moves that have that much, and tries again if they're too few.
fn Beam.best_steps(edit self, table: Table, width: Positive) -> List<Step> {
  var wanted = i128(width) * @moves_per_8_kept / 8
  loop {
    enough = @promise_of_nth(wanted + wanted / 4 + 8)
    size = batch_size(@endings.size)
    found = parallel.filled_by(@endings.size.ceil_div(size), batch => {
      @steps_with(enough, table, batch * size, min((batch + 1) * size, @endings.size))
    })

    var steps = @without_repeats(found)
    if steps.size >= width or enough == 0 {
      @moves_per_8_kept = 8 * found.sum(batch => batch.size) / steps.size
      if steps.all(step => step.lead <= Int.max_value()) {
        steps.sort_by_int(step => Int.max_value() - Int(step.lead))
      } else {
        steps.sort_by(step => -step.lead)
      }

      steps.truncate(width)
      return steps
    }

    wanted = 2 * wanted + 1
  }
}

// Estimates the promise of the nth best move, which is 0 if there aren't so many.
fn Beam.promise_of_nth(self, n: i128) -> i128 {
  stride = @endings.size.ceil_div(sample_size)
  count = n / stride + 1
  var best = Heap<i128>()
  for from in 0..@endings.size by stride {
    ending = @endings[from]
    for word, ranks in @left_by(from) {
      each_rank(word, ranks, rank => {
        promise = ending.promise(rank)
        if best.size < count {
          best.push(promise, (a, b) => a < b)
        } else if best.peek() is some(worst) and worst < promise {
          best.replace_first(promise, (a, b) => a < b)
        }
      })
    }
  }

  if best.size < count { 0 } else { best.peek() else 0 }
}

inline fn each_rank(word: Int, ranks: u64, visit: fn(Rank)) {
  var left = ranks
  while left != 0 {
    visit(64 * word + left.trailing_zeros())
    left &= left - 1  // This clears the lowest bit that's set.
  }
}

// A move's promise is its ending's score, plus what could still be read after it.
inline fn Ending.promise(self, rank: Rank) -> i128 {
  @score + (@earlier.readable - @earlier.losses[rank])
}

// Returns the steps from some of the endings that have enough promise. Of two that tie, the first
// will be kept, so each ending's are in the reverse of the team's order, which then breaks ties.
fn Beam.steps_with(self, enough: i128, table: Table, first: Size, end: Size) -> List<Step> {
  var steps = List<Step>()
  steps.reserve(4 * (end - first))
  for from in first..end {
    @endings.prefetch(from + 4)
    if @endings.get(from + 2) is some(later) { later.earlier.prefetch() }
    ending = @endings[from]
    to_spare = ending.score + ending.earlier.readable - enough
    if to_spare < 0 { continue }
    start = steps.size
    for word, ranks in @left_by(from) {
      cheap = at_most(
        ending.earlier.losses.chunk_up_to(word, 64),
        Int(min(to_spare, ending.earlier.readable)),
      )
      each_rank(word, ranks & cheap, rank => {
        move = Move { from, rank }
        steps.push(Step {
          move,
          lead: ending.promise(rank) - enough,
          hash: @hashes[from] ^ scrambled(rank),
        })
      })
    }

    steps[start..].sort_by(step => -table.letter_of[step.move.rank])
  }

  steps
}

// Returns a bit for each number that's within the limit.
simd fn at_most(numbers: [Int], limit: Int) -> u64 {
  require numbers.size <= 64

  var bits: u64 = 0
  for k in 0..numbers.size {
    bits |= if numbers[k] <= limit { u64(1) << k } else { 0 }
  }

  bits
}

// What comes earlier depends only on which letters are left, so of the steps that leave the same
// ones, just the best is kept.
fn Beam.without_repeats(self, found: [List<Step>]) -> List<Step> {
  var steps = found.flatten()
  var by_hash = Index.new(steps.size), is_kept = List.filled(steps.size, true)
  for at, step in steps {
    slot = by_hash.find(step.hash, rival => {
      steps[rival].hash == step.hash and @leave_the_same(steps[rival].move, step.move)
    })

    rival = by_hash.slots[slot]
    if rival >= 0 and steps[rival].lead >= step.lead {
      is_kept[at] = false
    } else {
      if rival >= 0 { is_kept[rival] = false }
      by_hash.slots[slot] = at
    }
  }

  var kept = 0
  for at in 0..steps.size {
    steps[kept] = steps[at]
    kept += Int(is_kept[at])
  }

  steps.truncate(kept)
  steps
}

inline fn Beam.leave_the_same(self, one: Move, other: Move) -> Bool {
  for word in 0..@set_size {
    if @left_after(one, word) != @left_after(other, word) { return false }
  }

  true
}

// A hash table of positions in some list. An empty slot has -1.
type Index { slots: List<Int>, shift: Int }

fn Index.new(count: Size) -> Index {
  bits = u64(4 * count + 1).bit_width()
  Index { slots: List.filled(1 << bits, -1), shift: 64 - bits }
}

// Returns the slot that has a match, or else the empty one where it belongs.
inline fn Index.find(self, hash: u64, is_match: fn(Size) -> Bool) -> Int {
  var slot = Int(hash >> @shift)
  while @slots[slot] >= 0 and not is_match(@slots[slot]) { slot = (slot + 1) & (@slots.size - 1) }
  slot
}
