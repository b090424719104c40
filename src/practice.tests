import ./alphabet { Alphabet }
import ./census
import ./invented { story_of, texts_of }

// The letters a, m, n and i are 0 to 3.
fn made(plan: [List<Letter>], amounts: Amounts) -> (List<Lesson>, List<Int>) {
  letters = Alphabet.parse("a m n i")
  files = texts_of("mama 90\nma 80\nam 70\nna 60\nmi 50", [
    story_of("Ma na mama.", "short"),
    story_of("Am ma. Mi na.", "long"),
  ])

  (material, unlocked) =
    corpus.material(letters, files, census.rescore(letters, files, plan).0, plan, amounts)
  (lessons(material, plan, amounts), unlocked)
}

fn shown(picks: Picks) -> Text {
  (picks.fresh.map(item => item.text) + picks.earlier.map(item => "({item.text})")).join(" ")
}

test "a lesson offers the best of what it unlocks, and earlier words take turns to fill it" {
  (course, unlocked) = made([[0], [1], [2], [], [3]], Amounts { words: 2, sentences: 1 })
  expect course.map(lesson => shown(lesson.words))
    == ["", "mama ma", "na (am)", "(mama) (ma)", "mi (am)"]
  expect unlocked == [0, 3, 1, 0, 1]
}

test "a sentence or a story waits for its last letter" {
  (course, _) = made([[0, 1], [2], [], [3]], Amounts { words: 0, sentences: 1 })
  expect course.map(lesson => shown(lesson.sentences))
    == ["Am ma.", "Ma na mama.", "(Am ma.)", "Mi na."]
  expect course.map(lesson => shown(lesson.stories)) == ["", "short", "", "long"]
  expect course.all(lesson => shown(lesson.words) == "")
}
