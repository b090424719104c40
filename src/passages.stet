// Finds the sentences that each lesson unlocks, and keeps the best.
//
// Lessons count from 0 here, and what can never be read is in the lesson after the last.
import parallel
import ./punctuation { Punctuation }
import ./sentences { OpenSentence, Span }
import ./texts { Piece, Texts }

// Its place breaks ties, and is nearly always its offset.
pub data Sentence { offset: Size, size: Size, word_count: Size, place: Size }

// Lower is better. Short sentences are the easiest, but one of a single word is poor practice.
pub fn Sentence.rank(self) -> Int {
  if @word_count == 1 { Int.max_value() - 1 } else { @word_count }
}

// What a worker has found in one round, each with its lesson.
pub type Finds { sentences: List<(Size, Sentence)> = [] }

pub fn Finds.new() -> Finds { Finds {} }

pub fn Finds.clear(edit self) { @sentences.clear() }

// Follows one piece of a story, a chunk at a time.
pub type Follower {
  open: OpenSentence = OpenSentence.new(),
  lesson: Size = 0,  // the latest that a word of the open sentence needs
}

pub fn Follower.new() -> Follower { Follower {} }

// Call this before each chunk is added.
pub inline fn Follower.reach(
  edit self,
  punctuation: Punctuation,
  piece: Piece,
  start: Size,
  shelf: Shelf,
  edit finds: Finds,
) {
  if @open.advance(punctuation, piece.text, start) is some(ended) {
    @file(piece, ended, shelf, edit finds)
  }
}

pub inline fn Follower.needs(edit self, lesson: Size) { @lesson = max(@lesson, lesson) }

pub inline fn Follower.sentence(self) -> edit OpenSentence { @open }

// Call this at the end of the piece.
pub inline fn Follower.finish(edit self, piece: Piece, shelf: Shelf, edit finds: Finds) {
  if @open.span() is some(last) { @file(piece, last, shelf, edit finds) }
}

inline fn Follower.file(edit self, piece: Piece, span: Span, shelf: Shelf, edit finds: Finds) {
  Span { start, end, word_count } = span
  offset = piece.offset + start
  sentence = Sentence { offset, size: end - start, word_count, place: offset }
  if sentence.rank() < shelf.groups[@lesson].rank_to_beat {
    finds.sentences.push((@lesson, sentence))
  }

  @lesson = 0
}

// One lesson's sentences. Among those of the same rank, they're in the order of the text.
type Group { sentences: List<Sentence> = [], rank_to_beat: Int = Int.max_value() }

pub type Shelf {
  groups: List<Group>,
  capacity: Size,  // the most that can be wanted from one lesson
}

// Pruning costs more than it saves until a group has this many to spare.
const slack = 1024

pub fn Shelf.new(lesson_count: Size, capacity: Size) -> Shelf {
  Shelf { groups: List.filled(lesson_count + 1, Group {}), capacity }
}

// The finds have to come in the order of the text.
pub fn Shelf.add(edit self, finds: Finds) {
  for (lesson, sentence) in finds.sentences { @groups[lesson].sentences.push(sentence) }
}

// Drops the sentences that no lesson could want.
pub fn Shelf.prune(edit self, texts: Texts) {
  capacity = @capacity
  @groups.parallel_each((_, edit group) => {
    if group.sentences.size <= 2 * capacity + slack { return }
    group.sentences.sort_by_int(sentence => sentence.rank())
    group.sentences = distinct(texts, group.sentences, capacity)
    if group.sentences.size == capacity {
      group.rank_to_beat = group.sentences.last()?.rank() else 0
    }
  })
}

// A mark among punctuation can make two sentences that print alike have different words. Then the
// last one's words count, in the first one's place. This needs a shelf that has dropped nothing.
pub fn Shelf.merge_repeats(edit self, texts: Texts) {
  var all = List<(Size, Sentence)>()
  for lesson in 0..@groups.size {
    for sentence in @groups[lesson].sentences.take() { all.push((lesson, sentence)) }
  }

  all.sort_by_int(((_, sentence)) => sentence.offset)
  var by_text = Map<Text, (Size, Sentence)>()
  for (lesson, sentence) in all {
    edit known = by_text.get_or_insert(printed(texts, sentence), (lesson, sentence))
    known = (lesson, Sentence { ..sentence, place: known.1.place })
  }

  for _, (lesson, sentence) in by_text { @groups[lesson].sentences.push(sentence) }
}

// Returns the best sentences of each lesson, once each. `wanted` is given how many each lesson has,
// up to `room`, and says how many to return.
pub fn Shelf.best(
  take self,
  texts: Texts,
  room: Size,
  wanted: fn([Int]) -> List<Size>,
) -> List<Sentence> {
  var groups = take @groups
  groups.pop()
  groups.parallel_each((_, edit group) => group.sentences.sort_by_int(sentence => sentence.rank()))
  counts = wanted(parallel.map(groups, group => Int(distinct(texts, group.sentences, room).size)))
  parallel.filled_by(groups.size, at => distinct(texts, groups[at].sentences, counts[at])).flatten()
}

pub fn printed(texts: Texts, sentence: Sentence) -> Text {
  sentences.printed(texts.slice(sentence.offset, sentence.size))
}

// Returns up to `count` sentences, leaving out those that print the same as an earlier one.
fn distinct(texts: Texts, sentences: [Sentence], count: Size) -> List<Sentence> {
  var kept = List<Sentence>(), seen = Set<Text>()
  for sentence in sentences {
    if kept.size == count { break }
    if seen.add(printed(texts, sentence)) { kept.push(sentence) }
  }

  kept
}
