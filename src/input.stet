// Reads the team's files, and decides which of their faults is named.
//
// Only the first is. The functions below find them in this order, and each step waits for those
// before it:
// 1. `Input.read`: a fault in the letters, or a word list that can't be read.
// 2. `go_through`: a mistake in the words, and then a story that can't be read.
// 3. `count`: an alphabet with no letters, or no word in use.
// 4. `fixed_lessons`: a fault in the fixed lessons.
// 5. `read_drafts`: a fault in the drafts, which are only read once there's an order.
import cli
import cores
import io
import ./alphabet { Alphabet }
import ./census { Census }
import ./corpus
import ./drafts { Draft }
import ./punctuation { Punctuation }
import ./report
import ./schedule { Fixed }
import ./source { Mistake }
import ./texts { Contents, Story, Texts }
import ./vocabulary { TooManyUses, Vocabulary }

pub data Files {
  letters: cli.File,        // the alphabet, with spaces or lines between its letters
  words: cli.File,          // a word on each line, and perhaps how often it's used
  stories: List<cli.File>,  // plain text, one story to a file
}

pub Files is cli.Cli { letters as "LETTERS", words as "WORDS", stories as "STORY" }

pub type Failure = bad_input(Text) | unreadable(Text)

pub type Input {
  files: read Files,
  pub readonly letters: Alphabet,
  pub readonly texts: Texts,  // as far as the first story that can't be read
  unread_story: Failure?,
}

pub fn Input.read(files: Files) -> Input {
  from files

  letters = parse_file(files.letters, text => Alphabet.parse(text))
  (texts, unread_story) = read_texts(files)
  Input { files, letters, texts, unread_story }
}

// Runs a pass over the words. A mistake in them only shows then, since they aren't parsed before.
fn Input.go_through<T: Owned>(self, pass: fn() -> T fails Mistake | TooManyUses) -> T {
  found = pass() catch e {
    fail match e {
      Mistake(mistake) => located(@files.words, mistake)
      TooManyUses(_) => in_file(@files.words, "the counts are too large to add up")
    }
  }

  if @unread_story is some(failure) { fail failure }
  found
}

pub fn Input.every_word(self) -> Vocabulary {
  @go_through(() => corpus.every_word(@letters, @texts))
}

// Takes a census, warns of the words that it left out, and fails if there's nothing to teach.
pub fn Input.count<T: Owned>(
  self,
  take_census: fn() -> (Census, T) fails Mistake | TooManyUses,
) -> (Census, T) {
  (counted, found) = @go_through(take_census)
  if @letters.size() == 0 { fail in_file(@files.letters, "it has no letters") }
  if report.left_out(counted.stuck_words()) is some(warning) { io.print_error("primer: {warning}") }
  if counted.spelled_uses == 0 {
    fail in_file(@files.words, "the letters spell no word that's in use")
  }

  (counted, found)
}

// These are read before the census, since they say which kind to take. So if they're at fault, it
// takes one itself, in case there's an earlier fault to name.
pub fn Input.fixed_lessons(self, file: cli.File) -> Fixed {
  read_fixed(file, @letters) catch failure {
    _ = @count(() => census.count_masks(@letters, @texts))
    fail failure
  }
}

fn read_fixed(file: cli.File, letters: Alphabet) -> Fixed {
  text = read_file(file)
  if text.is_empty() {
    fail in_file(file, "it's empty (> empties a file before it's read, so save under a new name)")
  }

  schedule.parse_fixed(letters, text) catch Mistake(mistake) { fail located(file, mistake) }
}

pub fn read_drafts(file: cli.File, punctuation: Punctuation, lesson_count: Size) -> List<Draft> {
  parse_file(file, text => drafts.parse(punctuation, text, lesson_count))
}

// The stories are read on all cores, in up to this many jobs.
const read_jobs = 32

// Reads the word list, and the stories until one can't be read. It returns that failure too.
fn read_texts(files: Files) -> (Texts, Failure?) {
  words = [files.words]
  var jobs: List<[cli.File]> = [words]
  jobs.extend(files.stories.chunks(files.stories.size / read_jobs + 1).list())

  var all = List<Contents>(), unread: Failure? = none
  for (more, failure) in take cores.map(jobs, job => read_some(job)) {
    all.append(more)
    unread = failure
    if unread is not none { break }
  }

  if all.is_empty() and unread is some(failure) { fail failure }
  word_list = all.remove(0)
  var stories = List<Story>()
  for at, contents in take all {
    stories.push(Story { name: files.stories[at].text(), contents })
  }

  (Texts.new(word_list, stories), unread)
}

// Reads files until one can't be read, and returns that failure too.
fn read_some(files: [cli.File]) -> (List<Contents>, Failure?) {
  var all = List<Contents>()
  for file in files {
    text = read_file(file) catch failure { return (all, failure) }
    all.push(Contents.new(text))
  }

  (all, none)
}

fn parse_file<T: Owned>(file: cli.File, parse: fn(Str) -> T fails Mistake) -> T {
  parse(read_file(file)) catch Mistake(mistake) { fail located(file, mistake) }
}

fn read_file(file: cli.File) -> Text {
  saved = io.read_text(file.path()) catch e { fail Failure.unreadable(e.unquoted()) }
  text = source.with_plain_line_ends(saved)

  // Windows editors begin a file with this byte-order mark.
  if text.strip_prefix("\u{feff}") is some(rest) { return rest }
  text
}

fn in_file(file: cli.File, message: Str) -> Failure { :bad_input("{file.text()}: {message}") }

fn located(file: cli.File, mistake: Mistake) -> Failure {
  :bad_input("{file.text()}:{mistake.line}: {mistake.message}")
}
