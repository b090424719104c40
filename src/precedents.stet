// Gathers the ways that a draft's words are split, as if that draft alone were one more story.
//
// The census has already gathered each word that a mark of the list or the stories reaches. A draft
// starts from copies of those, so its own marks reach nothing else.
import ./alphabet { Alphabet }
import ./census { Census }
import ./drafts { Draft }
import ./joining { Stems }
import ./sentences
import ./source
import ./survey
import ./texts { Texts }
import ./vocabulary { Vocabulary, key_of }

pub type Precedents {
  letters: read Alphabet,
  counted: read Census,
  stems: Stems,
  // the words that some draft marks, and that the list or a story has unmarked
  unmarked: Set<Text>,
}

// This goes through the list and the stories once for all of the drafts, if it has to at all.
pub fn Precedents.new(
  letters: Alphabet,
  texts: Texts,
  counted: Census,
  drafts: [Draft],
) -> Precedents {
  from letters, counted
  proved require counted.is_for(letters)

  words = drafts.flat_map(draft => counted.punctuation.words(draft.text))
  stems = if not counted.marks.words.is_empty() and words.any(word => joining.is_joined(word)) {
    Stems.in_list(letters, source.lines(texts.word_list()))
  } else {
    Stems.empty()
  }

  newly_marked = marked_among(words).filter(key => counted.aside.position_of(key) is none)
  forms = survey.find_forms(letters, counted, texts, newly_marked)
  Precedents { letters, counted, stems, unmarked: Set.of(forms.map(form => key_of(form))) }
}

fn marked_among(words: [Str]) -> Set<Text> {
  Set.of(words.filter(word => word.has(alphabet.mark)).map(word => key_of(word)))
}

// Returns each word of a draft that a mark may reach. The longest match splits the rest.
pub fn Precedents.gather(self, draft: Draft) -> Vocabulary {
  words = @counted.punctuation.words(draft.text)
  marked = marked_among(words)
  var gathered = Vocabulary.new(@stems)
  for written in words {
    key = key_of(written)
    gathered.adopt(@counted.aside, key)
    if marked.has(key) and @unmarked.has(key) {
      _ = gathered.note(@letters, vocabulary.without_marks(written))
    }

    if marked.has(key) or @counted.marks.words.has(key) or joining.is_joined(written) {
      _ = gathered.note(@letters, written)
    }
  }

  // A loose mark can make the words that are printed differ from those that are written.
  if not marked.is_empty() {
    for printed in @counted.punctuation.words(sentences.printed(draft.text)) {
      gathered.adopt(@counted.aside, key_of(printed))
    }
  }

  gathered
}
