fn material_of(word_list: Str, stories: [Str]) -> Material {
  var corpus = Corpus.new(Alphabet.parse("a i m n g ng"), word_list)
  for index, story in stories { corpus.add_story("story {index + 1}", story) }
  corpus.material()
}

fn texts(items: [Item]) -> Text { items.map(each_item => each_item.text).join("/") }

test "words come commonest first, counting the list and the stories together" {
  expect texts(material_of("mi\nmama 3\nna 2", ["Na ami na."]).words) == "na/mama/mi/ami"
}

test "a name keeps its capital" {
  expect texts(material_of("", ["Mama na Ani. Mi mama."]).words) == "mama/na/Ani/Mi"
}

test "sentences come shortest first, once each and without marks" {
  expect texts(material_of("", ["Mi! Mi na mama. An|gi mi.", "Angi mi."]).sentences)
    == "Angi mi./Mi na mama./Mi!"
}

test "a mark in the word list holds in the stories" {
  expect material_of("an|gi", ["Angi ma."]).sentences[0].mask.list() == [0, 1, 2, 3, 4]
}

test "a mark in a later story reaches an earlier one" {
  expect material_of("", ["Angi.", "An|gi ma."]).stories[0].mask.list() == [0, 1, 3, 4, 5]
}

test "what can't be spelled is left out, with its sentence and its story" {
  material = material_of("taim", ["Mi na. Mi 3.", "Mama.", ""])
  expect texts(material.words) == "Mi/na/Mama"
  expect texts(material.sentences) == "Mi na./Mama."
  expect texts(material.stories) == "story 2"
}

test "a lone dash is never offered as a word" {
  var corpus = Corpus.new(Alphabet.parse("a n-"), "")
  corpus.add_story("story", "An- - a.")
  expect texts(corpus.material().words) == "An-/a"
    and corpus.words().count(word => word.stuck_at is none) == 2
}
