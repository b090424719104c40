// The command line, and what each command does. Only this and input.stet read files or print.
import cli
import io
import system
import ./alphabet { Letter }
import ./census { Census }
import ./corpus { Amounts }
import ./input { Failure, Files, Input, read_drafts }
import ./primer
import ./readiness { Assessment }
import ./report
import ./schedule { Fixed, OutOfReach, Pace, Positive }
import ./scoring { Table }
import ./search

// Orders a reading primer's lessons, so that useful words can be read early.
type Command =
  | lessons(Printing)  // print the lessons, with words and sentences to practice
  | order(Planning)    // print each lesson's letters and score, in the form that --fixed reads
  | check(Checking)    // say whether each draft can be read in its lesson, and what holds it back
  | spell(Files)       // show how each word splits into letters

data Planning {
  files: Files,
  fixed: cli.File?,     // lessons that have to stay in place, on lines such as 3: ng k
  first: Positive = 4,  // how many letters the first lesson teaches
  pace: Positive = 2,   // how many letters each later lesson teaches
  beam: Positive = 32,  // how many promising orders the search keeps
}

data Printing {
  planning: Planning,
  max_words: Size = 12,     // the most words that a lesson offers
  max_sentences: Size = 4,  // the most sentences that a lesson offers
  drafts: cli.File?,        // stories written for the lessons, each under a line such as Lesson 3:
  keywords: Bool,           // give each new letter a word, such as m as in mama
}

data Checking {
  planning: Planning,
  drafts: cli.File,  // stories written for the lessons, each under a line such as Lesson 3:
}

Command is cli.Cli
Planning is cli.Cli
Printing is cli.Cli
Checking is cli.Cli

// Lessons are only printed by the function that proves that a child can read them.
claim never uses report.lessons except [primer.printed]

// Each lesson's letters, and the uses of the words that can be read after it.
data Planned { counted: Census, order: List<List<Letter>>, readable: List<Int> }

fn plan(input: Input, options: Planning) -> Planned {
  claim if succeeds { result.counted.is_for(input.letters) }
  claim if succeeds {
    schedule.teaches_each_once(result.order, input.letters.size())
  }

  claim if succeeds {
    every schedule.parse_fixed(_, text) returned fixed {
      text.size > 0 and schedule.keeps_fixed(result.order, fixed)
    }
  }

  claim if succeeds and options.fixed is not none { schedule.parse_fixed returned _ }

  (letters, texts) = (input.letters, input.texts)
  fixed = if options.fixed is some(file) { input.fixed_lessons(file) } else { Fixed() }

  // If the teacher has placed every letter, there's only a score to work out.
  if schedule.finished_plan(fixed, letters.size()) is some(order) {
    (counted, readable) = input.count(() => census.rescore(letters, texts, order))
    return Planned { counted, order, readable }
  }

  (counted, masks) = input.count(() => census.count_masks(letters, texts))
  table = Table.new(letters.size(), masks)
  pace = Pace { first: options.first, later: options.pace }
  order = search.plan(table, fixed, pace, options.beam) catch OutOfReach(e) {
    fail Failure.bad_input(report.out_of_reach(e))
  }

  Planned { counted, readable: table.readable_after(order), order }
}

// The drafts are only read once the order is settled, so they can't sway it.
fn assess_drafts(
  input: Input,
  counted: Census,
  order: [List<Letter>],
  file: cli.File,
) -> List<Assessment> {
  proved require counted.is_for(input.letters)
  claim if succeeds {
    every each in result { each.is_for(input.letters, counted.punctuation, order) }
  }

  written = read_drafts(file, counted.punctuation, order.size)
  readiness.assess(input.letters, input.texts, counted, order, written)
}

fn warn_of_unready(file: cli.File, assessed: [Assessment]) {
  for each in assessed {
    if not each.is_ready() {
      io.print_error("primer: {report.left_out_draft(file.text(), each)}")
    }
  }
}

// If the teacher gave fixed lessons, they've been read from a file that hadn't been emptied, and
// this order keeps them.
spec fn follows_the_teacher(command: Command, order: [List<Letter>]) -> Bool {
  has_fixed = match command {
    :lessons(printing) => printing.planning.fixed is not none
    :order(planning) => planning.fixed is not none
    :check(checking) => checking.planning.fixed is not none
    :spell(_) => false
  }

  (not has_fixed or schedule.parse_fixed returned _)
    and every schedule.parse_fixed(_, text) returned fixed {
      text.size > 0 and schedule.keeps_fixed(order, fixed)
    }
}

data Outcome { output: Text, exit_code: u8 = 0 }

fn run(command: Command) -> Outcome {
  claim before primer.printed(plan: printed) { follows_the_teacher(command, printed) }
  claim before report.order(plan: printed) { follows_the_teacher(command, printed) }
  claim before report.drafts(plan: printed) { follows_the_teacher(command, printed) }

  match command {
    :lessons(Printing { planning, max_words, max_sentences, drafts: given, keywords }) => {
      input = Input.read(planning.files)
      Planned { counted, order, readable } = take plan(input, planning)
      var assessed = List<Assessment>()
      if given is some(file) {
        assessed = assess_drafts(input, counted, order, file)
        warn_of_unready(file, assessed)
      }

      amounts = Amounts { words: max_words, sentences: max_sentences }
      Outcome {
        output: primer.printed(
          input.letters, input.texts, counted, order, readable, amounts, keywords, assessed,
        ),
      }
    }
    :order(options) => {
      input = Input.read(options.files)
      planned = plan(input, options)
      Outcome { output: report.order(input.letters, planned.readable, planned.order) }
    }
    :check(Checking { planning, drafts: file }) => {
      input = Input.read(planning.files)
      planned = plan(input, planning)
      assessed = assess_drafts(input, planned.counted, planned.order, file)
      Outcome {
        output: report.drafts(input.letters, planned.order, assessed),
        exit_code: if assessed.all(each => each.is_ready()) { 0 } else { 4 },
      }
    }
    :spell(files) => {
      input = Input.read(files)
      Outcome { output: report.spellings(input.letters, input.every_word().words) }
    }
  }
}

fn main() -> u8 {
  command = cli.read<Command>("primer", reject_repeats: true) catch e { return cli.report(e) }
  outcome = run(command) catch failure {
    return match failure {
      :bad_input(message) => io.report(1, "primer: {system.unquoted_line(message)}")
      :unreadable(message) => io.report(2, "primer: {system.unquoted_line(message)}")
    }
  }

  io.with_stdout(add => add(outcome.output)) catch e {
    return io.report(3, "primer: output was lost: {e}")
  }

  outcome.exit_code
}
