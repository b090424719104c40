// Goes through all of the text again, once the lessons' letters are known, and files each word,
// sentence and story under the lesson that unlocks it.
import parallel
import ./alphabet { Alphabet, Letter }
import ./automaton
import ./blocks { Block }
import ./census { Census }
import ./lexicon { Layout, Lexicon, Mail }
import ./packing
import ./passages { Finds, Follower, Shelf }
import ./prose
import ./reading { Hit, Malformed, Reader }
import ./texts { Piece, Texts }

pub type Survey {
  counted: read Census,
  reader: Reader,
  layout: Layout,
  lesson_of_bit: List<Size>,

  // The lesson of each word that the census set aside. It's past the last if there's none.
  pub readonly aside_lessons: List<Size>,
}

type Worker { block: Block, notes: Notes = Notes {} }

type Notes {
  mail: Mail = Mail.new(),
  finds: Finds = Finds.new(),
  follower: Follower = Follower.new(),
}

pub fn Survey.new(
  letters: Alphabet,
  counted: Census,
  plan: [List<Letter>],
  layout: Layout,
) -> Survey {
  from letters, counted

  // With a mask's bits in the order that they're taught, its last one says which lesson it's for.
  var reader = Reader.new(letters, counted.machine, plan.flatten(), counted.marks.words)
  reader.add_keys(counted.machine)
  var lesson_of_bit = List<Size>()
  for lesson, taught in plan { lesson_of_bit.grow_by(taught.size, lesson) }

  aside_lessons: List<Size> = counted.aside.words.map(word => {
    if word.stuck_at is not none { return plan.size }
    lesson_of_bit[packing.last_letter(reader.pack(word.mask.list()))]
  })

  Survey { counted, reader, layout, lesson_of_bit, aside_lessons }
}

// The lexicon gets every word that the census didn't set aside.
pub fn Survey.run(self, texts: Texts, batch_size: Size, edit words: Lexicon, edit shelf: Shelf) {
  batches = texts.batches(batch_size, :between_sentences)
  var workers = List.filled_by(min(batches.size, census.worker_count), _ => Worker {
    block: Block.new(@reader.speller),
  })

  for round in batches.chunks(census.worker_count) {
    workers.truncate(round.size)
    workers.parallel_each((at, edit worker) => @read(round[at], shelf, edit worker))
    words.collect(List<read Mail>.filled_by(workers.size, at => workers[at].notes.mail))
    for worker in workers { shelf.add(worker.notes.finds) }
    shelf.prune(texts)
  }
}

fn Survey.read(self, batch: [Piece], shelf: Shelf, edit worker: Worker) {
  worker.notes.mail.clear()
  worker.notes.finds.clear()
  for piece in batch {
    // The usual width gets a copy of the loop in which it's a constant.
    var narrow = [u64(0); 1], wide = List.filled(@reader.speller.width(), u64(0))
    if wide.size == 1 {
      @read_piece(piece, shelf, edit worker, edit narrow)
    } else {
      @read_piece(piece, shelf, edit worker, edit wide)
    }
  }
}

inline fn Survey.read_piece(
  self,
  piece: Piece,
  shelf: Shelf,
  edit worker: Worker,
  edit mask: [u64],
) {
  worker.notes.follower = Follower.new()
  @reader.scan(
    piece,
    edit worker.block,
    edit mask,
    edit worker.notes,
    (edit notes, hit, found, block) => {
      (start, end) = (hit.base + hit.start, hit.base + hit.end)
      lesson = @lesson_of_bit[packing.last_letter(found)]
      value = @layout.value(hit.uses, lesson, piece.offset + start)
      if block.short_key(hit.end) is some(key) {
        notes.mail.post_short(key, value)
      } else {
        notes.mail.post(@long_key(piece.text[start..end]), value)
      }

      if piece.story is none { return }
      notes.follower.reach(piece, start, shelf, edit notes.finds)
      notes.follower.needs(lesson)
      if hit.is_punctuated {
        notes.follower.draft().add_part(@reader.punctuation, start, piece.text[start..end])
      } else {
        notes.follower.draft().add_word(end)
      }
    },
    (edit notes, start, end) => {
      text = piece.text[start..end]
      if piece.story is none {
        _ = @read_plainly(piece, start, text, edit notes.mail)
        return
      }

      prose.each_chunk(text, (at, chunk) => {
        notes.follower.reach(piece, start + at, shelf, edit notes.finds)
        notes.follower.needs(@read_plainly(piece, start + at, chunk, edit notes.mail))
        notes.follower.draft().add(@reader.punctuation, start + at, chunk)
      })
    },
  )

  worker.notes.follower.finish(piece, shelf, edit worker.notes.finds)
}

fn Survey.long_key(self, chunk: Str) -> List<u64> {
  var key = List<u64>()
  base = automaton.digit_base(@reader.letters)
  _ = @counted.machine.run(chunk, digit => lexicon.add_digit(edit key, digit, base))
  key
}

// Posts the words of a line or a chunk, and returns the latest lesson that one of them needs.
fn Survey.read_plainly(self, piece: Piece, start: Size, text: Str, edit mail: Mail) -> Size {
  letters = @reader.letters
  var latest: Size = 0
  reading.each_written(@reader.punctuation, text, piece.story is none, (at, written, uses) => {
    pieces = @reader.spell(written) else {
      position = @counted.aside.find(written) else panic("the census set this word aside")
      latest = max(latest, @aside_lessons[position])
      return
    }

    var key = List<u64>()
    for each in pieces {
      lexicon.add_digit(edit key, automaton.digit_of(letters, each), automaton.digit_base(letters))
    }

    lesson = @lesson_of_bit[packing.last_letter(@reader.pack(pieces.filter_map(letter => letter)))]
    mail.post(key, @layout.value(uses, lesson, piece.offset + start + at))
    latest = max(latest, lesson)
  }) catch Malformed(_) {
    panic("the census has checked every line")
  }

  latest
}

// Returns those of the words that are written somewhere in just that way.
pub fn find_written(
  letters: Alphabet,
  counted: Census,
  texts: Texts,
  words: Set<Text>,
) -> Set<Text> {
  if words.is_empty() { return Set() }
  order = List.filled_by(letters.size(), at => Letter(at))
  reader =
    Reader.new(letters, counted.machine, order, Set.of(words.map(word => alphabet.normalize(word))))
  found = parallel.map(texts.batches(4 * census.batch_size, :between_words), batch => {
    var block = Block.new(reader.speller), mask = List.filled(reader.speller.width(), u64(0))
    var seen = Set<Text>()
    for piece in batch {
      reader.scan(
        piece,
        edit block,
        edit mask,
        edit seen,
        (_, _, _, _) => {},
        (edit kept, start, end) => {
          reading.each_written(
            reader.punctuation,
            piece.text[start..end],
            piece.story is none,
            (_, written, _) => {
              if words.has(written) { _ = kept.add(written) }
            },
          ) catch Malformed(_) {
            panic("the census has checked every line")
          }
        },
      )
    }

    seen.keys()
  })

  Set.of(found.flatten())
}
