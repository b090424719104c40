// Puts the lessons together, and claims the main rule of the text that they print, with no masks.
import ./alphabet { Alphabet, Letter }
import ./census { Census }
import ./corpus { Amounts }
import ./glossary { is_spelled, letters_in, needs }
import ./keywords { Keyword }
import ./practice { Lesson }
import ./readiness { Assessment }
import ./report
import ./schedule { is_taught }
import ./texts { Texts }

// `readable` has the uses of the words that can be read after each lesson.
pub fn printed(
  letters: Alphabet,
  texts: Texts,
  counted: Census,
  plan: [List<Letter>],
  readable: [Int],
  amounts: Amounts,
  drafts: [Assessment],
) -> Text {
  proved require counted.is_for(letters) and schedule.teaches_each_once(plan, letters.size())
  proved require every each in drafts { each.is_for(letters, counted.punctuation, plan) }

  // No lesson prints a word or a sentence, or names a story, with a letter that isn't taught yet.
  claim before report.lessons(names, _, _, course, _, _) {
    identical(names, letters) and course.size == plan.size and every at, lesson in course {
      lesson.letters == plan[at] and can_be_read(letters, texts, counted, lesson, plan[..at + 1])
    }
  }

  // A lesson prints a draft just when it was written for that lesson, and a child can read it
  // there.
  claim before report.lessons(_, _, _, _, ready, _) {
    ready.size == plan.size and every at, own in ready {
      identical(own, drafts.filter(each => each.draft.lesson == at + 1 and each.is_ready()))
        and every each in own {
          each.can_be_read(letters, counted.punctuation, plan[..at + 1])
        }
    }
  }

  claim any report.lessons(_, _, _, _, _, _) returned text { text == result }

  (material, unlocked) = corpus.material(letters, texts, counted, plan, amounts)
  ready = List.filled_by(
    plan.size,
    at => drafts.filter(each => each.draft.lesson == at + 1 and each.is_ready()),
  )
  chosen = List<List<Keyword>>.filled_by(plan.size, at => {
    if amounts.has_keywords {
      keywords.choose(letters, counted, material.words, plan[..at + 1])
    } else {
      []
    }
  })

  course = practice.lessons(material, plan, amounts)
  report.lessons(letters, readable, unlocked, course, ready, chosen)
}

spec fn can_be_read(
  letters: Alphabet,
  texts: Texts,
  counted: Census,
  lesson: Lesson,
  so_far: [List<Letter>],
) -> Bool {
  (every word in lesson.words.fresh + lesson.words.earlier {
    letters_in(letters, counted, word.text) is some(found) and every letter: Letter {
      if found.has(letter) { is_taught(letter, so_far) }
    }
  })
    and (every sentence in lesson.sentences.fresh + lesson.sentences.earlier {
      text_can_be_read(letters, counted, sentence.text, so_far)
    })
    and every named in lesson.stories.fresh + lesson.stories.earlier {
      any story in texts.stories {
        story.name == named.text and text_can_be_read(letters, counted, story.body(), so_far)
      }
    }
}

spec fn text_can_be_read(
  letters: Alphabet,
  counted: Census,
  text: Str,
  so_far: [List<Letter>],
) -> Bool {
  is_spelled(letters, counted, text) and every letter: Letter {
    if needs(letters, counted, text, letter) { is_taught(letter, so_far) }
  }
}
