import ./invented { Invented, texts_of }

// Returns the keywords of the last of these lessons, as chosen from every word of the list.
fn chosen(word_list: Str, lessons: [Str]) -> Text {
  files = Invented { letters: Alphabet.parse("a i m n g ng"), texts: texts_of(word_list, []) }
  Invented { letters, texts } = files
  so_far = lessons.map(names => names.words().filter_map(name => letters.find(name)))
  counted = census.count_masks(letters, texts).0
  choose(letters, counted, files.plain_corpus().material().words, so_far)
    .map(keyword => "{letters.names[keyword.letter]}:{keyword.word}")
    .join(" ")
}

test "a keyword begins with its letter, or failing that has it further in" {
  expect chosen("mami 9\nami 1\nmimi 5", ["m i a"]) == "m:mami i:mami a:ami"
}

test "of keywords that tie, the first wins" {
  expect chosen("mi 2\nma 2\nmami 2", ["m i a"]) == "m:mi i:mi a:ma"
}

test "a keyword has no letter that's still to be taught" {
  expect chosen("mi 9\nani 8\nmax 7\nma 1", ["m a"]) == "m:ma a:ma"
  expect chosen("mi 9\nani 8", ["m a"]) == ""
  expect chosen("mi 9\nani 8", ["m a", "i"]) == "i:mi"
  expect chosen("mi 9\nani 8", ["m a i", ""]) == ""
}

test "a word's letters are those that it's split into" {
  expect chosen("nga 9\nana 1", ["n g ng a"]) == "n:ana ng:nga a:ana"
  expect chosen("n|ga 9\nana 1", ["n g ng a"]) == "n:nga g:nga a:ana"
  expect chosen("ama 9\n-ma 1", ["m a"]) == "m:-ma a:ama"
}

test "a word of one letter is no keyword, however it's written" {
  expect chosen("a 9\nng 9\ni- 9\nm| 9", ["a ng i m"]) == ""
  expect chosen("aa\nn|g\ni-i", ["a n g i"]) == "a:aa n:ng g:ng i:i-i"
}

test "a word that's split in two ways only stands for what both have" {
  expect chosen("an|ga\nanga", ["a n g ng"]) == "a:anga"
  expect chosen("n|gana 5\nngana 5\nna 1", ["n"]) == ""
  expect chosen("n|gana 5\nngana 5", ["a g ng", "n"]) == "n:ngana"
  expect chosen("n|gana 5\nngana 5\nna 1", ["a g ng", "n"]) == "n:na"
  expect chosen("n|g\nng", ["n g ng"]) == ""
}
