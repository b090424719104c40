// Chooses the order of the letters by a beam search. An order's score is the sum, over its lessons,
// of the uses of the words that can be read after each.
//
// The search runs from the last lesson back to the first, giving up the letter that costs least.
// Going forward, the first few letters spell nothing, so the beam would be choosing blind. On small
// alphabets, a beam of 32 fell 2% short of the best order going forward, and found it going
// backward.
import parallel
import ./alphabet { Letter }
import ./schedule { Fixed, Pace, Positive }
import ./scoring { Rank, Reach, Table }

// One way to end the primer.
data Ending {
  earlier: Reach,   // the letters that are left for the lessons before it
  score: i128 = 0,  // of the lessons that have been begun
  hash: u64 = 0,    // of the letters that it has put in open lessons, in any order
}

// Putting one more letter in front of an ending.
data Move { from: Size, rank: Rank }

// A move that may be kept. Its promise is the ending's score plus what could still be read.
data Step { move: Move, shortfall: i128, shortcut: Move, hash: u64 }

// Each core takes this many endings at a time.
const batch_size = 8

// Returns each lesson's letters. `width` is how many orders are kept at each step.
pub fn plan(table: Table, fixed: Fixed, pace: Pace, width: Positive) -> List<List<Letter>> {
  claim if succeeds {
    every number, letters in fixed { number <= result.size and result[number - 1] == letters }
  }

  slots = schedule.lay_out(fixed, table.letter_count(), pace)
  schedule.fill(slots, best_order(table, slots, width))
}

// Returns the letters that aren't fixed, in the order to teach them.
fn best_order(table: Table, slots: [schedule.Slot], width: Positive) -> List<Letter> {
  // Of two moves that tie, the one with the later letter is kept, so the team's order breaks ties.
  var free = table.rank_of.reversed()
  for slot in slots {
    if slot is :fixed(letters) {
      free.retain(rank => not letters.any(at => table.rank_of[at] == rank))
    }
  }

  var beam: List<Ending> = [Ending { earlier: table.everything() }], spare = List<Ending>()
  var history = List<List<Move>>(), spread = i128(0)
  for slot in reverse slots {
    if history.size == free.size { break }
    for edit ending in beam { ending.score += ending.earlier.readable }
    match slot {
      :fixed(letters) => beam.parallel_chunks(batch_size, (_, edit endings) => {
        var scratch = List<u64>()
        for edit ending in endings {
          for letter in letters {
            table.give_up(edit ending.earlier, table.rank_of[letter], edit scratch)
          }
        }
      })
      :open(room) => for _ in 0..room {
        steps = best_steps(beam, free, width, spread)
        spread = steps[steps.size - 1].shortfall
        advance(table, beam, steps, edit spare)
        swap(edit beam, edit spare)
        history.push(steps.map(step => step.move))
      }
    }
  }

  // The last open step left every ending with the same letters, so only the best was kept.
  var order = List<Letter>(), at = 0
  for moves in reverse history {
    order.push(table.rank_of.find(moves[at].rank) else panic("every rank is a letter's"))
    at = moves[at].from
  }

  order
}

// Fills `next` with the endings that the steps lead to, and reuses the memory of what was there.
fn advance(table: Table, beam: [Ending], steps: [Step], edit next: List<Ending>) {
  next.truncate(steps.size)
  next.grow_to(steps.size, beam[0])
  next.parallel_chunks(batch_size, (first, edit endings) => {
    var scratch = List<u64>()
    for at in 0..endings.size {
      step = steps[first + at]
      edit ending = endings[at]
      ending.score = beam[step.move.from].score
      ending.hash = step.hash
      ending.earlier.copy_from(beam[step.shortcut.from].earlier)
      table.give_up(edit ending.earlier, step.shortcut.rank, edit scratch)
    }
  })
}

// Returns the most promising ways to put a free letter in front of an ending, best first.
//
// Few of them come close to the best, so it looks only a little further than the last step had to,
// which is `spread`, and tries again if that finds too few.
fn best_steps(beam: [Ending], free: [Rank], width: Positive, spread: i128) -> List<Step> {
  var in_any = copy beam[0].earlier.taught
  for ending in beam {
    for at, word in ending.earlier.taught { in_any[at] |= word }
  }

  ranks = free.filter(rank => (in_any[rank / 64] >> (rank % 64)) & 1 == 1)
  var best = i128(0)
  for rank in ranks {
    if beam[0].earlier.has(rank) { best = max(best, promise(beam[0], rank)) }
  }

  move_count = beam.size * ranks.count(rank => beam[0].earlier.has(rank))
  var allowed = if move_count / 2 <= width { best } else { spread + max(spread, 0) / 16 }
  loop {
    found = parallel.filled_by(beam.size.ceil_div(64), batch => {
      steps_within(beam, 64 * batch, ranks, best, allowed)
    })

    var steps = without_repeats(beam, found)
    if steps.size >= width or allowed >= best {
      if steps.all(step => Int.min_value() <= step.shortfall <= Int.max_value()) {
        steps.sort_by_int(step => Int(step.shortfall))
      } else {
        steps.sort_by(step => step.shortfall)
      }

      steps.truncate(width)
      return steps
    }

    allowed = max(allowed, 0) * 3 / 2 + beam[0].earlier.readable / 1024 + best / 65_536 + 1
  }
}

fn promise(ending: Ending, rank: Rank) -> i128 {
  ending.score + (ending.earlier.readable - ending.earlier.losses[rank])
}

// Returns the steps from a batch of endings that fall short of `best` by no more than is allowed.
fn steps_within(
  beam: [Ending],
  first: Int,
  ranks: [Rank],
  best: i128,
  allowed: i128,
) -> List<Step> {
  var steps = List<Step>()
  for from in first..min(first + 64, beam.size) {
    ending = beam[from]
    lead = ending.score + ending.earlier.readable - best
    max_loss = Int(max(-1, min(lead + allowed, i128(ending.earlier.readable))))
    for rank in ranks {
      loss = ending.earlier.losses[rank]
      if (loss <= max_loss) & ending.earlier.has(rank) {
        move = Move { from, rank }
        steps.push(Step {
          move,
          shortfall: loss - lead,
          shortcut: move,
          hash: ending.hash ^ hash_of(rank),
        })
      }
    }
  }

  steps
}

fn hash_of(rank: Rank) -> u64 {
  mixed = u64(rank + 1) *% 0x9e37_79b9_7f4a_7c15
  (mixed ^ (mixed >> 31)) *% 0xbf58_476d_1ce4_e5b9
}

// What comes earlier depends only on which letters are left, so of the steps that leave the same
// ones, just the best is kept. It gets, as its shortcut, whichever is the quickest to work out.
fn without_repeats(beam: [Ending], found: [List<Step>]) -> List<Step> {
  var steps = List<Step>(), is_beaten = List<Bool>()
  bits = u64(2 * found.sum(batch => batch.size) + 1).bit_width()
  var slots = List.filled(1 << bits, -1)
  for batch in found {
    for step in batch {
      var at = Int(step.hash >> (64 - bits))
      while slots[at] >= 0 and not leave_the_same(beam, steps[slots[at]], step) {
        at = (at + 1) & (slots.size - 1)
      }

      var shortcut = step.shortcut
      if slots[at] >= 0 {
        edit rival = steps[slots[at]]
        if rival.shortcut.rank < shortcut.rank { shortcut = rival.shortcut }
        rival.shortcut = shortcut
        if rival.shortfall <= step.shortfall { continue }
        is_beaten[slots[at]] = true
      }

      slots[at] = steps.size
      steps.push(Step { ..step, shortcut })
      is_beaten.push(false)
    }
  }

  var kept = List<Step>()
  for at, step in steps {
    if not is_beaten[at] { kept.push(step) }
  }

  kept
}

fn leave_the_same(beam: [Ending], one: Step, other: Step) -> Bool {
  if one.hash != other.hash { return false }
  for at, word in beam[one.move.from].earlier.taught {
    if without(word, at, one.move.rank)
        != without(beam[other.move.from].earlier.taught[at], at, other.move.rank) {
      return false
    }
  }

  true
}

// Returns one word of a set of ranks, once a rank has been taken out of the set.
fn without(word: u64, at: Int, rank: Rank) -> u64 {
  word & ~(u64(Int(rank / 64 == at)) << (rank % 64))
}
