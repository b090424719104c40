// Goes through all of the text once, on every core, and adds up the uses of the words by mask.
//
// Scoring doesn't care which word is which, so this keeps no list of them, apart from the few that
// a Reader sets aside.
import parallel
import ./alphabet { Alphabet, Letter }
import ./audit
import ./automaton { Automaton }
import ./entries { Malformed }
import ./joining { Stems }
import ./marks { Marks }
import ./packing
import ./punctuation { Punctuation }
import ./reading { Reader }
import ./scanning { Run, Scanner }
import ./tally { Outbox, Tally }
import ./texts { Piece, Texts }
import ./vocabulary { TooManyUses, Uses, Vocabulary, Word }

pub type Census {
  pub readonly punctuation: Punctuation,
  pub readonly machine: Automaton,
  pub readonly marks: Marks,
  pub readonly aside: Vocabulary = Vocabulary.new(),
  pub readonly first_offsets: List<Size> = [],  // of each of those words
  pub readonly spelled_uses: Uses = 0,          // of all the words that can be offered
}

pub spec fn Census.is_for(self, letters: Alphabet) -> Bool {
  audit.is_faithful(@machine, letters.keys, @punctuation)
}

// Returns the words that can't be spelled, in the order that they first appear.
pub fn Census.stuck_words(self) -> List<read Word> {
  from self

  positions = List
    .filled_by(@aside.words.size, at => at)
    .filter(at => @aside.words[at].stuck_at is not none)
    .sorted_by(at => @first_offsets[at])
  List<read Word>.filled_by(positions.size, at => @aside.words[positions[at]])
}

// Replaces the words that were set aside with every word there is.
pub fn Census.set_all_aside(edit self, take words: Vocabulary) {
  @marks.words = Set.of(words.keys())
  @first_offsets = List.filled_by(words.words.size, at => Size(at))  // Only their order matters.
  @aside = words
}

// The work is done in rounds, so that little has to be held between reading it and adding it up.
pub const worker_count = 8
pub const batch_size = 1 << 16

// A word that's been set aside, where it's written. All the uses of a word are in the same share.
data Use { offset: Size, size: Size, uses: Uses, share: Int }

const share_count = 8

// Where a worker puts the words of one round.
type Sink {
  outbox: Outbox = Outbox.new(),
  by_last_bit: List<u64>,
  uses: u64 = 0,  // of the words in those two
  aside: List<Use> = [],
  is_faulty: Bool = false,  // A line is malformed, or the uses are too many.
}

// What to add the uses up by.
type Goal = masks | last_bit

// Returns the uses of each mask, which is what a search needs.
pub fn count_masks(letters: Alphabet, texts: Texts, size: Size = batch_size) -> (Census, Tally) {
  claim if succeeds { result.0.is_for(letters) }

  // There can't be more masks than sets of letters, and most of the words are usually in the list.
  expected = min(texts.line_count(), 1 << min(letters.size(), 40))
  var masks = Tally.new(packing.width(letters.size()), expected)
  order = packing.in_order(letters.size())
  census = take_census(letters, texts, order, :masks, size, sinks => {
    masks.collect(sinks, sink => sink.outbox)
  })

  (census, masks)
}

// Returns the uses of the words that can be read after each lesson of a finished plan. With the
// letters in the order they're taught, that only depends on each mask's last bit.
pub fn rescore(
  letters: Alphabet,
  texts: Texts,
  plan: [List<Letter>],
  size: Size = batch_size,
) -> (Census, List<Int>) {
  claim if succeeds { result.0.is_for(letters) }

  var by_bit = List.filled(letters.size(), 0)
  census = take_census(letters, texts, plan.flatten(), :last_bit, size, sinks => {
    for sink in sinks {
      for bit, uses in sink.by_last_bit { by_bit[bit] += Int(uses) }
    }
  })

  var taught = 0, readable = List<Int>()
  for lesson in plan {
    taught += lesson.size
    readable.push(by_bit[..taught].sum())
  }

  (census, readable)
}

// Passes the sinks to `collect` after each round. It fails just as reading word by word would.
fn take_census(
  letters: Alphabet,
  texts: Texts,
  order: [Letter],
  goal: Goal,
  size: Size,
  collect: fn([Sink]),
) -> Census {
  claim if succeeds { result.is_for(letters) }

  punctuation = Punctuation.of(letters, texts.word_list())
  (written_marks, machine) = parallel.both_complete(
    () => Marks.find(punctuation, texts),
    () => Automaton.new(letters, punctuation),
  )
  marks = joining.with_joined_words(written_marks, letters, punctuation, machine, texts)
  reader = Reader.new(letters, punctuation, machine, order, marks.words)
  batches = texts.batches(size, :between_words)

  // Only an outbox takes so much room that it has to be emptied on the way.
  round_size = max(1, if goal == :masks { min(batches.size, worker_count) } else { batches.size })
  var sinks = List.filled(round_size, Sink { by_last_bit: List.filled(order.size, u64(0)) })
  var set_aside = List<Use>(), total = i128(0)
  for round in batches.chunks(round_size) {
    sinks.truncate(round.size)
    sinks.parallel_each((at, edit sink) => sink.read(reader, round[at], goal))
    for sink in sinks {
      total += i128(sink.uses) + sink.aside.sum(use => i128(use.uses))
      set_aside.extend(sink.aside)
    }

    if total > Int.max_value() or sinks.any(sink => sink.is_faulty) {
      // This finds the line, if the list is at fault.
      _ = Vocabulary.parse(letters, texts.word_list())
      fail TooManyUses {}
    }

    collect(sinks)
  }

  // Only now can the marked words' masks be known.
  (aside, first_offsets) = look_up(letters, texts, marks, set_aside)
  sinks.truncate(1)
  sinks[0].clear()
  for word in aside.words {
    if word.stuck_at is none {
      sinks[0].add(reader.pack(word.mask.list()), word.uses, goal)
    } else {
      total -= word.uses
    }
  }

  collect(sinks)
  Census { punctuation, machine, marks, aside, first_offsets, spelled_uses: Int(total) }
}

// Returns the words of some uses, and where each first appears. The cores share out the words.
fn look_up(letters: Alphabet, texts: Texts, marks: Marks, uses: [Use]) -> (Vocabulary, List<Size>) {
  if uses.is_empty() { return (Vocabulary.new(), []) }
  stems = if marks.any_is_carried {
    Stems.among(letters, texts, uses.map(use => (use.offset, use.size)))
  } else {
    Stems.empty()
  }

  var shares = parallel.filled_by(share_count, share => {
    var words = Vocabulary.new(stems), first_offsets = List<Size>()
    for use in uses {
      if use.share != share { continue }
      written = texts.slice(use.offset, use.size)
      at = match texts.kind_at(use.offset) {
        :word_list => words.add_entry(letters, written, use.uses)
        :story => words.add_use(letters, written)
      }

      if at == first_offsets.size { first_offsets.push(use.offset) }
    }

    (words, first_offsets)
  })

  var all = Vocabulary.new(), first_offsets = List<Size>()
  for (words, offsets) in take shares {
    all.append(words)
    first_offsets.extend(offsets)
  }

  (all, first_offsets)
}

fn Sink.read(edit self, reader: Reader, batch: [Piece], goal: Goal) {
  @clear()
  var scanner = Scanner.new(reader)
  for piece in batch {
    scanner.scan(
      reader,
      piece,
      edit self,
      (edit sink, run) => sink.add_run(run, goal),
      (edit sink, start, end) => sink.add_plainly(reader, piece, start, end, goal),
    )
  }
}

simd fn Sink.add_run(edit self, run: Run, goal: Goal) {
  @uses += run.uses.sum()

  // The usual width gets copies of the loop in which it's a constant.
  match (run.masks.size == run.size(), goal) {
    (true, :masks) => @outbox.post_all(run.masks, run.uses)
    (true, :last_bit) => @add_each(run, 1, :last_bit)
    else => @add_each(run, run.masks.size / run.size(), goal)
  }
}

inline fn Sink.add_each(edit self, run: Run, width: Size, goal: Goal) {
  require run.masks.size == run.size() * width

  for at, uses in run.uses { @file(run.masks.chunk(at, width), uses, goal) }
}

fn Sink.add_plainly(edit self, reader: Reader, piece: Piece, start: Size, end: Size, goal: Goal) {
  text = piece.text[start..end]
  entries.each_written(reader.punctuation, text, piece.kind, (at, written, uses) => {
    match reader.spell(written) {
      :spelled(pieces) => @add(reader.pack(pieces.filter_map(letter => letter)), uses, goal)
      :set_aside(word) => {
        share = word.bytes.sum(byte => Int(byte)) % share_count
        @aside.push(Use { offset: piece.offset + start + at, size: written.size, uses, share })
      }
    }
  }) catch Malformed(_) {
    @is_faulty = true
  }
}

fn Sink.clear(edit self) {
  @outbox.clear()
  @by_last_bit.fill(0)
  @uses = 0
  @aside.clear()
}

fn Sink.add(edit self, mask: [u64], uses: Uses, goal: Goal) {
  if i128(@uses) + uses > Int.max_value() {
    @is_faulty = true
    return
  }

  @uses += u64(uses)
  @file(mask, u64(uses), goal)
}

inline fn Sink.file(edit self, mask: [u64], uses: u64, goal: Goal) {
  match goal {
    :masks => @outbox.post(mask, uses)
    :last_bit => @by_last_bit[packing.last_letter(mask)] += uses
  }
}
