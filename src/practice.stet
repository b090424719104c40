// Chooses what each lesson gives a child to read.
import bitset { BitSet }
import ./alphabet { Letter }
import ./corpus { Amounts, Item, Material }
import ./vocabulary { Mask }

pub data Picks {
  fresh: List<Item>,    // the best of those that became readable in this lesson
  earlier: List<Item>,  // others that were readable before, to fill any room that's left
}

pub data Lesson { letters: List<Letter>, words: Picks, sentences: Picks, stories: Picks }

// `plan` has each lesson's new letters.
pub fn lessons(material: Material, plan: [List<Letter>], amounts: Amounts) -> List<Lesson> {
  claim result.size == plan.size
  claim every at, lesson in result { lesson.letters == plan[at] }

  // No lesson offers anything with a letter that neither it nor an earlier lesson teaches.
  claim every at, lesson in result {
    uses_only(lesson.words, plan[..at + 1])
      and uses_only(lesson.sentences, plan[..at + 1])
      and uses_only(lesson.stories, plan[..at + 1])
  }

  // Each item keeps its text and its mask together, just as the material has them.
  claim every lesson in result {
    is_from(lesson.words, material.words)
      and is_from(lesson.sentences, material.sentences)
      and is_from(lesson.stories, material.stories)
  }

  var made = List<Lesson>(), taught = BitSet.new()
  var words_shown = List.filled(material.words.size, 0)
  var sentences_shown = List.filled(material.sentences.size, 0)
  for at, letters in plan {
    invariant every letter: Letter {
      if taught.has(letter) {
        any lesson in plan[..at] { lesson.has(letter) }
      }
    }

    before = copy taught
    taught.add_all(BitSet.of(letters))
    made.push(Lesson {
      letters,
      words: pick(material.words, before, taught, amounts.words, edit words_shown),
      sentences: pick(material.sentences, before, taught, amounts.sentences, edit sentences_shown),
      stories: all_unlocked(material.stories, before, taught),
    })
  }

  made
}

spec fn is_from(picks: Picks, items: [Item]) -> Bool {
  every item in picks.fresh + picks.earlier {
    any known in items { identical(known, item) }
  }
}

spec fn uses_only(picks: Picks, lessons: [List<Letter>]) -> Bool {
  every item in picks.fresh + picks.earlier {
    every letter: Letter {
      if item.mask.has(letter) {
        any lesson in lessons { lesson.has(letter) }
      }
    }
  }
}

spec fn is_within(picks: Picks, taught: Mask) -> Bool {
  every item in picks.fresh + picks.earlier {
    every letter: Letter {
      if item.mask.has(letter) { taught.has(letter) }
    }
  }
}

// Earlier items take turns, so those that have been shown least go first.
fn pick(items: [Item], before: Mask, taught: Mask, room: Size, edit times_shown: [Int]) -> Picks {
  require times_shown.size == items.size
  claim is_within(result, taught) and is_from(result, items)

  var fresh = List<Size>(), earlier = List<Size>()
  for at, item in items {
    if not taught.has_all(item.mask) { continue }
    if before.has_all(item.mask) { earlier.push(at) } else { fresh.push(at) }
  }

  fresh.truncate(room)
  if fresh.size < room { earlier.sort_by_int(at => times_shown[at]) }
  earlier.truncate(room - fresh.size)
  for at in fresh + earlier { times_shown[at] += 1 }
  Picks { fresh: fresh.map(at => items[at]), earlier: earlier.map(at => items[at]) }
}

fn all_unlocked(items: [Item], before: Mask, taught: Mask) -> Picks {
  claim is_within(result, taught) and is_from(result, items)

  fresh = items.filter(item => taught.has_all(item.mask) and not before.has_all(item.mask))
  Picks { fresh, earlier: [] }
}
