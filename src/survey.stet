// Goes through all of the text again, once the lessons' letters are known, and files each word
// and sentence under the lesson that unlocks it.
import parallel
import ./alphabet { Alphabet, Letter }
import ./automaton
import ./blocks { block_size }
import ./census { Census }
import ./entries { Malformed }
import ./lexicon { Entry, Layout, Lexicon, Mail }
import ./packing
import ./passages { Finds, Follower, Shelf }
import ./reading { Reader }
import ./scanning { Run, Scanner }
import ./sentences
import ./texts { Piece, Texts }
import ./vocabulary { Uses }

pub type Survey {
  counted: read Census,
  reader: Reader,
  layout: Layout,
  lesson_of_bit: List<Size>,

  // The lesson of each word that the census set aside. It's past the last if there's none.
  pub readonly aside_lessons: List<Size>,
}

type Worker { scanner: Scanner, notes: Notes = Notes {} }

type Notes {
  mail: Mail = Mail.new(),
  finds: Finds = Finds.new(),
  follower: Follower = Follower.new(),
  lessons: List<Size> = List.filled(block_size, Size(0)),  // of the words in a run
  keys: List<u64> = List.filled(block_size, u64(0)),
  values: List<u64> = List.filled(block_size, u64(0)),
}

pub fn Survey.new(
  letters: Alphabet,
  counted: Census,
  plan: [List<Letter>],
  layout: Layout,
) -> Survey {
  from letters, counted
  proved require counted.is_for(letters)

  // With a mask's bits in the order that they're taught, its last one says which lesson it's for.
  reader =
    Reader.new(letters, counted.punctuation, counted.machine, plan.flatten(), counted.marks.words)
  var lesson_of_bit = List<Size>()
  for lesson, taught in plan { lesson_of_bit.grow_by(taught.size, lesson) }

  aside_lessons: List<Size> = counted.aside.words.map(word => {
    if word.stuck_at is not none { return plan.size }
    lesson_of_bit[packing.last_letter(reader.pack(word.mask.list()))]
  })

  Survey { counted, reader, layout, lesson_of_bit, aside_lessons }
}

// The lexicon gets every word that the census didn't set aside.
pub fn Survey.run(self, texts: Texts, batch_size: Size, edit words: Lexicon, edit shelf: Shelf) {
  batches = texts.batches(batch_size, :between_sentences)
  var workers = List.filled_by(min(batches.size, census.worker_count), _ => Worker {
    scanner: Scanner.new(@reader, with_keys: true),
  })

  for round in batches.chunks(census.worker_count) {
    workers.truncate(round.size)
    workers.parallel_each((at, edit worker) => @read(round[at], shelf, edit worker))
    words.collect(List<read Mail>.filled_by(workers.size, at => workers[at].notes.mail))
    for worker in workers { shelf.add(worker.notes.finds) }
    shelf.prune(texts)
  }
}

// Returns the words of a lexicon that could be keywords. Of those that a letter's lesson unlocks,
// they're the commonest that begins with it, and the commonest that has it anywhere.
pub fn Survey.possible_keywords(self, words: Lexicon) -> List<Entry> {
  lesson_of = @reader.bit_of.map(bit => @lesson_of_bit[bit])
  letter_count = lesson_of.size
  base = automaton.digit_base(@reader.letters)

  // Groups go by number, so each letter has two: one for the words that have it, and one for those
  // that begin with it.
  (having, beginning_with) = (0, letter_count)
  words.commonest_by_group(2 * letter_count, (key, lesson, edit groups) => {
    var initial: Letter = 0, length = 0
    lexicon.each_digit_backward(key, base, digit => {
      if digit > letter_count { return }  // It's a hyphen.
      letter = digit - 1
      if lesson_of[letter] == lesson { groups.push(having + letter) }
      initial = letter  // The first letter is the last to be visited.
      length += 1
    })

    if lesson_of[initial] == lesson { groups.push(beginning_with + initial) }
    if length == 1 { groups.clear() }  // A word of one letter is no keyword.
  })
}

fn Survey.read(self, batch: [Piece], shelf: Shelf, edit worker: Worker) {
  worker.notes.mail.clear()
  worker.notes.finds.clear()
  for piece in batch {
    worker.notes.follower = Follower.new()
    worker.scanner.scan(
      @reader,
      piece,
      edit worker.notes,
      (edit notes, run) => @read_run(piece, run, shelf, edit notes),
      (edit notes, start, end) => @read_other(piece, start, end, shelf, edit notes),
    )

    worker.notes.follower.finish(piece, shelf, edit worker.notes.finds)
  }
}

fn Survey.read_run(self, piece: Piece, run: Run, shelf: Shelf, edit notes: Notes) {
  edit lessons = notes.lessons[..run.size()]
  width = @reader.speller.width()

  // The usual width gets a copy of the loop in which it's a constant.
  if width == 1 {
    for at in 0..lessons.size { lessons[at] = @lesson_of(run.masks.chunk(at, 1)) }
  } else {
    for at in 0..lessons.size { lessons[at] = @lesson_of(run.masks.chunk(at, width)) }
  }

  @post_words(
    piece.offset + run.base,
    run,
    lessons,
    edit notes.mail,
    edit notes.keys[..run.size()],
    edit notes.values[..run.size()],
  )
  if piece.kind == :story {
    @follow_words(piece, run, lessons, shelf, edit notes.follower, edit notes.finds)
  }
}

inline fn Survey.lesson_of(self, mask: [u64]) -> Size { @lesson_of_bit[packing.last_letter(mask)] }

simd fn Survey.post_words(
  self,
  offset: Size,
  run: Run,
  lessons: [Size],
  edit mail: Mail,
  edit keys: [u64],
  edit values: [u64],
) {
  require lessons.size == run.size(), run.starts.size == run.size(), run.ends.size == run.size()
  require keys.size == run.size(), values.size == run.size()

  layout = @layout
  var count: Size = 0
  for at in 0..lessons.size {
    value = layout.value(run.uses[at], lessons[at], offset + run.starts[at])
    if run.block.short_key(run.ends[at]) is some(key) {
      (keys[count], values[count]) = (key, value)
      count += 1
    } else {
      @post_long(run.block.bytes()[run.starts[at]..run.ends[at]], value, edit mail)
    }
  }

  mail.post_short(keys[..count], values[..count])
}

fn Survey.follow_words(
  self,
  piece: Piece,
  run: Run,
  lessons: [Size],
  shelf: Shelf,
  edit follower: Follower,
  edit finds: Finds,
) {
  require lessons.size == run.size()

  // A run's words have just one space between them, so only punctuation can end a sentence there.
  var first: Size = 0
  while first < lessons.size {
    var at = first, latest = lessons[at]
    while at + 1 < lessons.size and not run.is_punctuated(at) {
      at += 1
      latest = max(latest, lessons[at])
    }

    (start, end) = (run.base + run.starts[at], run.base + run.ends[at])
    follower.reach(@reader.punctuation, piece, run.base + run.starts[first], shelf, edit finds)
    follower.needs(latest)
    if first < at { follower.sentence().add_words(at - first, start - 1) }
    follower.sentence().add_word(@reader.punctuation, start, piece.text[start..end])
    first = at + 1
  }
}

fn Survey.read_other(self, piece: Piece, start: Size, end: Size, shelf: Shelf, edit notes: Notes) {
  text = piece.text[start..end]
  if piece.kind == :word_list {
    _ = @read_plainly(piece, start, text, edit notes.mail)
    return
  }

  sentences.each_chunk(text, (at, chunk) => {
    notes.follower.reach(@reader.punctuation, piece, start + at, shelf, edit notes.finds)
    notes.follower.needs(@read_plainly(piece, start + at, chunk, edit notes.mail))
    notes.follower.sentence().add(@reader.punctuation, start + at, chunk)
  })
}

fn Survey.post_long(self, chunk: [u8], value: u64, edit mail: Mail) {
  var key = List<u64>()
  base = automaton.digit_base(@reader.letters)
  _ = @counted.machine.run(chunk, digit => lexicon.add_digit(edit key, digit, base))
  mail.post(key, value)
}

// Posts the words of a line or a chunk, and returns the latest lesson that one of them needs.
fn Survey.read_plainly(self, piece: Piece, start: Size, text: Str, edit mail: Mail) -> Size {
  letters = @reader.letters
  var latest: Size = 0
  each_checked(@reader, piece, text, (at, written, uses) => {
    pieces = match @reader.spell(written) {
      :spelled(found) => found
      :set_aside(word) => {
        position = @counted.aside.position_of(word) else panic("the census set this word aside")
        latest = max(latest, @aside_lessons[position])
        return
      }
    }

    var key = List<u64>()
    for each in pieces {
      lexicon.add_digit(edit key, automaton.digit_of(letters, each), automaton.digit_base(letters))
    }

    lesson = @lesson_of(@reader.pack(pieces.filter_map(letter => letter)))
    mail.post(key, @layout.value(u64(uses), lesson, piece.offset + start + at))
    latest = max(latest, lesson)
  })

  latest
}

fn each_checked(reader: Reader, piece: Piece, text: Str, visit: fn(Size, Str, Uses)) {
  entries.each_written(reader.punctuation, text, piece.kind, visit) catch Malformed(_) {
    panic("the census has checked every line")
  }
}

// Returns each way that some normalized words are written, in the text's order.
pub fn find_forms(letters: Alphabet, counted: Census, texts: Texts, words: Set<Text>) -> Set<Text> {
  proved require counted.is_for(letters)

  if words.is_empty() { return Set() }
  order = packing.in_order(letters.size())
  reader = Reader.new(letters, counted.punctuation, counted.machine, order, words)
  found = parallel.map(texts.batches(census.batch_size, :between_words), batch => {
    var scanner = Scanner.new(reader), seen = Set<Text>()
    for piece in batch {
      scanner.scan(
        reader,
        piece,
        edit seen,
        (_, _) => {},
        (edit kept, start, end) => {
          each_checked(reader, piece, piece.text[start..end], (_, written, _) => {
            if words.has(alphabet.normalize(written)) { _ = kept.add(written) }
          })
        },
      )
    }

    seen.keys()
  })

  Set.of(found.flatten())
}
