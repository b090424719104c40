// Finds the words that the team has marked, so that a Reader can set every use of them aside.
// joining.stet carries their marks into joined words.
import parallel
import ./alphabet
import ./entries
import ./punctuation { Punctuation }
import ./texts { Piece, Texts }
import ./vocabulary

// The team's marks. One is loose if taking it out would change where its word begins or ends.
pub data Marks {
  words: Set<Text> = Set(),  // the normalized form of every word that one may reach
  any_is_loose: Bool = false,
  any_is_carried: Bool = false,  // Some joined word has a marked word for a part.
}

pub fn Marks.find(punctuation: Punctuation, texts: Texts) -> Marks {
  found = parallel.map(texts.batches(1 << 17, :between_words), batch => {
    var marks = Marks {}
    for piece in batch {
      if piece.may_have_marks { marks.add(punctuation, piece) }
    }

    marks
  })

  var all = Marks { any_is_loose: found.any(marks => marks.any_is_loose) }
  for marks in found { all.words.add_all(marks.words) }
  all
}

fn Marks.add(edit self, punctuation: Punctuation, piece: Piece) {
  entries.each_with(piece.text, piece.kind, "|", entry => {
    var unmarked = List<Text>()
    entries.each_word(punctuation, entry, piece.kind, written => {
      word = vocabulary.without_marks(written)
      if word.size < written.size { _ = @words.add(alphabet.normalize(word)) }
      unmarked.push(word)
    })

    if piece.kind == :story {
      var bare = List<Text>()
      punctuation.each_word(vocabulary.without_marks(entry), (_, word) => bare.push(word))
      if bare != unmarked { @any_is_loose = true }
    }
  })
}
