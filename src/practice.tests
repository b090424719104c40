import ./alphabet { Alphabet }
import ./corpus { Corpus }

// The letters a, m, n and i are 0 to 3.
fn made(plan: [List<Letter>], amounts: Amounts) -> List<Lesson> {
  var corpus = Corpus.new(Alphabet.parse("a m n i"), "mama 90\nma 80\nam 70\nna 60\nmi 50")
  corpus.add_story("short", "Ma na mama.")
  corpus.add_story("long", "Am ma. Mi na.")
  lessons(corpus.material(), plan, amounts)
}

fn shown(picks: Picks) -> Text {
  (picks.fresh.map(item => item.text) + picks.earlier.map(item => "({item.text})")).join(" ")
}

test "a lesson offers the best of what it unlocks, and earlier words take turns to fill it" {
  course = made([[0], [1], [2], [], [3]], Amounts { words: 2, sentences: 1 })
  expect course.map(lesson => shown(lesson.words))
    == ["", "mama ma", "na (am)", "(mama) (ma)", "mi (am)"]
  expect course.map(lesson => Int(lesson.words.unlocked)) == [0, 3, 1, 0, 1]
}

test "a sentence or a story waits for its last letter" {
  course = made([[0, 1], [2], [], [3]], Amounts { words: 0, sentences: 1 })
  expect course.map(lesson => shown(lesson.sentences))
    == ["Am ma.", "Ma na mama.", "(Am ma.)", "Mi na."]
  expect course.map(lesson => shown(lesson.stories)) == ["", "short", "", "long"]
  expect course.all(lesson => shown(lesson.words) == "")
}
