// Puts the lessons together, and claims the main rule of the text that they print, with no masks.
import ./alphabet { Alphabet, Letter }
import ./census { Census }
import ./corpus { Amounts, Item }
import ./glossary { is_spelled, is_word_mask, letters_in, needs, ways_of }
import ./keywords { Keyword }
import ./practice { Lesson }
import ./readiness { Assessment }
import ./report
import ./schedule { is_taught }
import ./texts { Texts }

// `readable` has the uses of the words that can be read after each lesson.
pub fn printed(
  letters: Alphabet,
  texts: Texts,
  counted: Census,
  plan: [List<Letter>],
  readable: [Int],
  amounts: Amounts,
  with_keywords: Bool,
  drafts: [Assessment],
) -> Text {
  proved require counted.is_for(letters) and schedule.teaches_each_once(plan, letters.size())
  proved require every each in drafts { each.is_for(letters, counted.punctuation, plan) }

  // No lesson prints a word or a sentence, or names a story, with a letter that isn't taught yet.
  claim before report.lessons(names, _, _, course, _, _) {
    identical(names, letters) and course.size == plan.size and every at, lesson in course {
      lesson.letters == plan[at] and can_be_read(letters, texts, counted, lesson, plan[..at + 1])
    }
  }

  // A lesson prints a draft just when it was written for that lesson, and a child can read it
  // there.
  claim before report.lessons(_, _, _, _, ready, _) {
    ready.size == plan.size and every at, own in ready {
      identical(own, drafts.filter(each => each.draft.lesson == at + 1 and each.is_ready()))
        and every each in own {
          each.can_be_read(letters, counted.punctuation, plan[..at + 1])
        }
    }
  }

  // A keyword is for one of its lesson's own letters, has that letter, and can be read there.
  claim before report.lessons(_, _, _, _, _, given) { are_keywords(letters, counted, given, plan) }

  claim any report.lessons(_, _, _, _, _, _) returned text { text == result }

  (material, unlocked) = corpus.material(letters, texts, counted, plan, amounts, with_keywords)
  ready = List.filled_by(
    plan.size,
    at => drafts.filter(each => each.draft.lesson == at + 1 and each.is_ready()),
  )
  course = practice.lessons(material, plan, amounts)
  prove every at, lesson in course { can_be_read(letters, texts, counted, lesson, plan[..at + 1]) }
  chosen = keywords_of(letters, counted, material.words, plan, with_keywords)
  report.lessons(letters, readable, unlocked, course, ready, chosen)
}

// Returns each lesson's keywords, if they're wanted.
fn keywords_of(
  letters: Alphabet,
  counted: Census,
  words: [Item],
  plan: [List<Letter>],
  are_wanted: Bool,
) -> List<List<Keyword>> {
  proved require every word in words { is_word_mask(letters, counted, word.text, word.mask) }
  claim are_keywords(letters, counted, result, plan)

  if not are_wanted { return List.filled(plan.size, List<Keyword>()) }
  var chosen = List<List<Keyword>>()
  for at in 0..plan.size {
    chosen.push(keywords.choose(letters, counted, words, plan[..at + 1]))
  }

  chosen
}

spec fn are_keywords(
  letters: Alphabet,
  counted: Census,
  given: [List<Keyword>],
  plan: [List<Letter>],
) -> Bool {
  given.size == plan.size and every at, own in given {
    every each in own {
      plan[at].has(each.letter)
        and keywords.shows(ways_of(letters, counted, each.word), each.letter)
        and word_can_be_read(letters, counted, each.word, plan[..at + 1])
    }
  }
}

spec fn can_be_read(
  letters: Alphabet,
  texts: Texts,
  counted: Census,
  lesson: Lesson,
  so_far: [List<Letter>],
) -> Bool {
  (every word in lesson.words.fresh + lesson.words.earlier {
    word_can_be_read(letters, counted, word.text, so_far)
  })
    and (every sentence in lesson.sentences.fresh + lesson.sentences.earlier {
      text_can_be_read(letters, counted, sentence.text, so_far)
    })
    and every named in lesson.stories.fresh + lesson.stories.earlier {
      any story in texts.stories {
        story.name == named.text and text_can_be_read(letters, counted, story.body(), so_far)
      }
    }
}

spec fn word_can_be_read(
  letters: Alphabet,
  counted: Census,
  word: Str,
  so_far: [List<Letter>],
) -> Bool {
  letters_in(letters, counted, word) is some(found) and every letter: Letter {
    if found.has(letter) { is_taught(letter, so_far) }
  }
}

spec fn text_can_be_read(
  letters: Alphabet,
  counted: Census,
  text: Str,
  so_far: [List<Letter>],
) -> Bool {
  is_spelled(letters, counted, text) and every letter: Letter {
    if needs(letters, counted, text, letter) { is_taught(letter, so_far) }
  }
}
