// The command line, and the only code that reads files or prints.
import cli
import cores
import io
import system
import ./alphabet { Alphabet, Letter }
import ./census { Census }
import ./corpus { Amounts }
import ./drafts
import ./primer
import ./readiness { Assessment }
import ./report
import ./schedule { Fixed, OutOfReach, Pace, Positive }
import ./scoring { Table }
import ./search
import ./source { Mistake }
import ./texts { Contents, Story, Texts }
import ./vocabulary { TooManyUses }

// Orders a reading primer's lessons, so that useful words can be read early.
type Command =
  | lessons(Printing)  // print the lessons, with words and sentences to practice
  | order(Planning)    // print each lesson's letters and score, in the form that --fixed reads
  | check(Checking)    // say whether each draft can be read in its lesson, and what holds it back
  | spell(Files)       // show how each word splits into letters

data Files {
  letters: cli.File,        // the alphabet, with spaces or lines between its letters
  words: cli.File,          // a word on each line, and perhaps how often it's used
  stories: List<cli.File>,  // plain text, one story to a file
}

data Planning {
  files: Files,
  fixed: cli.File?,     // lessons that have to stay in place, on lines such as 3: ng k
  first: Positive = 4,  // how many letters the first lesson teaches
  pace: Positive = 2,   // how many letters each later lesson teaches
  beam: Positive = 32,  // how many promising orders the search keeps
}

data Printing {
  planning: Planning,
  max_words: Size = 12,     // the most words that a lesson offers
  max_sentences: Size = 4,  // the most sentences that a lesson offers
  drafts: cli.File?,        // stories written for the lessons, each under a line such as Lesson 3:
  keywords: Bool,           // give each new letter a word, such as m as in mama
}

data Checking {
  planning: Planning,
  drafts: cli.File,  // stories written for the lessons, each under a line such as Lesson 3:
}

Command is cli.Cli
Planning is cli.Cli
Printing is cli.Cli
Checking is cli.Cli
Files is cli.Cli { letters as "LETTERS", words as "WORDS", stories as "STORY" }

// Lessons are only printed by the function that proves that a child can read them.
claim never uses report.lessons except [primer.printed]

type Failure = bad_input(Text) | unreadable(Text)

// The stories are read on all cores, in up to this many jobs.
const read_jobs = 32

fn read_file(file: cli.File) -> Text {
  saved = io.read_text(file.path()) catch e { fail Failure.unreadable(e.unquoted()) }
  text = source.with_plain_line_ends(saved)

  // Windows editors begin a file with this byte-order mark.
  if text.strip_prefix("\u{feff}") is some(rest) { return rest }
  text
}

fn located(file: cli.File, mistake: Mistake) -> Failure {
  :bad_input("{file.text()}:{mistake.line}: {mistake.message}")
}

fn emptied(file: cli.File) -> Failure {
  :bad_input(
    "{file.text()}: it's empty (> empties a file before it's read, so save under a new name)"
  )
}

fn parse_file<T: Owned>(file: cli.File, parse: fn(Str) -> T fails Mistake | Failure) -> T {
  parse(read_file(file)) catch Mistake(mistake) { fail located(file, mistake) }
}

// Reads files until one can't be read, and returns that failure too.
fn read_some(files: [cli.File]) -> (List<Contents>, Failure?) {
  var contents = List<Contents>()
  for file in files {
    text = read_file(file) catch failure { return (contents, failure) }
    contents.push(Contents.new(text))
  }

  (contents, none)
}

// A story that can't be read is only reported once those before it have been checked, so that the
// first problem is always the one that's named.
data Input { letters: Alphabet, texts: Texts, unread: Failure? }

fn read_input(files: Files) -> Input {
  letters = parse_file(files.letters, text => Alphabet.parse(text))
  words = [files.words]
  var jobs: List<[cli.File]> = [words]
  jobs.extend(files.stories.chunks(files.stories.size / read_jobs + 1).list())

  var contents = List<Contents>(), unread: Failure? = none
  for (more, failure) in take cores.map(jobs, job => read_some(job)) {
    contents.append(more)
    unread = failure
    if unread is not none { break }
  }

  if contents.is_empty() and unread is some(failure) { fail failure }
  word_list = contents.remove(0)
  var stories = List<Story>()
  for at, each in take contents {
    stories.push(Story { name: files.stories[at].text(), contents: each })
  }

  Input { letters, texts: Texts.new(word_list, stories), unread }
}

// Runs something that goes through the words, and reports what's wrong with the files.
fn checked<T: Owned>(input: Input, files: Files, read: fn() -> T fails Mistake | TooManyUses) -> T {
  found = read() catch e {
    fail match e {
      Mistake(mistake) => located(files.words, mistake)
      TooManyUses(_) =>
        Failure.bad_input("{files.words.text()}: the counts are too large to add up")
    }
  }

  if input.unread is some(failure) { fail failure }
  found
}

fn check_census(input: Input, files: Files, counted: Census) {
  if input.letters.size() == 0 {
    fail Failure.bad_input("{files.letters.text()}: it has no letters")
  }

  if report.left_out(counted.stuck_words()) is some(warning) { io.print_error("primer: {warning}") }
  if counted.spelled_uses == 0 {
    fail Failure.bad_input("{files.words.text()}: the letters spell no word that's in use")
  }
}

// Each lesson's letters, and the uses of the words that can be read after it.
data Planned { counted: Census, order: List<List<Letter>>, readable: List<Int> }

fn plan(input: Input, options: Planning) -> Planned {
  claim if succeeds { result.counted.is_for(input.letters) }
  claim if succeeds {
    schedule.teaches_each_once(result.order, input.letters.size())
  }

  claim if succeeds {
    every schedule.parse_fixed(_, text) returned fixed {
      text.size > 0 and schedule.keeps_fixed(result.order, fixed)
    }
  }

  claim if succeeds and options.fixed is not none { schedule.parse_fixed returned _ }

  Input { letters, texts, .. } = input

  // These say how to read the words, but a mistake in the words is reported first.
  var fixed = Fixed(), fixed_failure: Failure? = none
  if options.fixed is some(file) {
    {
      fixed = parse_file(file, text => {
        if text.is_empty() { fail emptied(file) }
        schedule.parse_fixed(letters, text)
      })
    } catch failure {
      fixed_failure = failure
    }
  }

  if schedule.finished_plan(fixed, letters.size()) is some(order) {
    (counted, readable) = checked(input, options.files, () => census.rescore(letters, texts, order))
    check_census(input, options.files, counted)
    return Planned { counted, order, readable }
  }

  (counted, masks) = checked(input, options.files, () => census.count_masks(letters, texts))
  check_census(input, options.files, counted)
  if fixed_failure is some(failure) { fail failure }

  table = Table.new(letters.size(), masks)
  pace = Pace { first: options.first, later: options.pace }
  order = search.plan(table, fixed, pace, options.beam) catch OutOfReach(e) {
    fail Failure.bad_input(report.out_of_reach(e))
  }

  Planned { counted, readable: table.readable_after(order), order }
}

// The drafts are only read once the order is settled, so they can't sway it.
fn assess_drafts(
  input: Input,
  counted: Census,
  order: [List<Letter>],
  file: cli.File,
) -> List<Assessment> {
  proved require counted.is_for(input.letters)
  claim if succeeds {
    every each in result { each.is_for(input.letters, counted.punctuation, order) }
  }

  written = parse_file(file, text => drafts.parse(counted.punctuation, text, order.size))
  readiness.assess(input.letters, input.texts, counted, order, written)
}

fn warn_of_unready(file: cli.File, assessed: [Assessment]) {
  for each in assessed {
    if not each.is_ready() {
      io.print_error("primer: {report.left_out_draft(file.text(), each)}")
    }
  }
}

// If the teacher gave fixed lessons, they've been read from a file that hadn't been emptied, and
// this order keeps them.
spec fn follows_the_teacher(command: Command, order: [List<Letter>]) -> Bool {
  has_fixed = match command {
    :lessons(printing) => printing.planning.fixed is not none
    :order(planning) => planning.fixed is not none
    :check(checking) => checking.planning.fixed is not none
    :spell(_) => false
  }

  (not has_fixed or schedule.parse_fixed returned _)
    and every schedule.parse_fixed(_, text) returned fixed {
      text.size > 0 and schedule.keeps_fixed(order, fixed)
    }
}

data Outcome { output: Text, exit_code: u8 = 0 }

fn run(command: Command) -> Outcome {
  claim before primer.printed(plan: printed) { follows_the_teacher(command, printed) }
  claim before report.order(plan: printed) { follows_the_teacher(command, printed) }
  claim before report.drafts(plan: printed) { follows_the_teacher(command, printed) }

  match command {
    :lessons(Printing { planning, max_words, max_sentences, drafts: given, keywords }) => {
      input = read_input(planning.files)
      Planned { counted, order, readable } = take plan(input, planning)
      var assessed = List<Assessment>()
      if given is some(file) {
        assessed = assess_drafts(input, counted, order, file)
        warn_of_unready(file, assessed)
      }

      amounts = Amounts { words: max_words, sentences: max_sentences, has_keywords: keywords }
      Outcome {
        output: primer.printed(
          input.letters, input.texts, counted, order, readable, amounts, assessed,
        ),
      }
    }
    :order(options) => {
      input = read_input(options.files)
      planned = plan(input, options)
      Outcome { output: report.order(input.letters, planned.readable, planned.order) }
    }
    :check(Checking { planning, drafts: file }) => {
      input = read_input(planning.files)
      planned = plan(input, planning)
      assessed = assess_drafts(input, planned.counted, planned.order, file)
      Outcome {
        output: report.drafts(input.letters, planned.order, assessed),
        exit_code: if assessed.all(each => each.is_ready()) { 0 } else { 4 },
      }
    }
    :spell(files) => {
      input = read_input(files)
      words = checked(input, files, () => corpus.every_word(input.letters, input.texts))
      Outcome { output: report.spellings(input.letters, words.words) }
    }
  }
}

fn main() -> u8 {
  command = cli.read<Command>("primer", reject_repeats: true) catch e { return cli.report(e) }
  outcome = run(command) catch failure {
    return match failure {
      :bad_input(message) => io.report(1, "primer: {system.unquoted_line(message)}")
      :unreadable(message) => io.report(2, "primer: {system.unquoted_line(message)}")
    }
  }

  io.with_stdout(add => add(outcome.output)) catch e {
    return io.report(3, "primer: output was lost: {e}")
  }

  outcome.exit_code
}
