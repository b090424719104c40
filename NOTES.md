# Notes

## Open questions
- Is `“Kam!”—Ani i go.` two sentences? The next word is to decide, whatever punctuation comes before
  it, but `kam.—Ani` is to stay in one sentence. Here a sentence only ends at a space, so both are one.
- Does `“Kam!”. em i tok.` go on? Here the stop right after the quote ends the sentence, as any stop
  outside speech does. With a space first, as in `“Kam!” ... em i tok.`, it goes on.

## Rules that must always hold
1. No lesson offers a word, a sentence or a story with a letter that hasn't been taught yet. A
   keyword is such a word.
2. A letter that's written with several characters counts as one. The longest match wins, unless
   the team marks otherwise. A mark that carries into a part of a joined word is the team's mark.
3. A lesson that the teacher fixed keeps its number and its letters.
4. Every letter is taught, and in just one lesson.
5. The same files and options always give the same primer.
6. Rescoring fifty thousand words feels instant, and so does checking a hundred drafts against them,
   or making their lessons with keywords.
7. A word that the letters don't spell is never offered, and nor is its sentence or its whole story.
8. `spell`, the lessons, the scores and `check` all find the same words in a text, and read a word in
   the same way. A draft's word is read as it would be if that draft alone were one more story.
9. A lesson prints a draft only if a child can read all of it by then, and just when `check` calls it
   ready.
10. Drafts change nothing else: the order, the scores and every other line of the lessons are as
    they'd be without them.
11. A keyword always has the letter that it stands for.
12. Keywords change nothing else: the order, the scores and every other line of the lessons are as
    they'd be without them.
13. No sentence ends inside speech, except at a blank line.

## Other rules
- A useful word is one that's often used: its count in the word list, plus each time that it appears
  in a story.
- A teacher fixes only a lesson's number and letters. The command chooses all the practice but the
  drafts.
- A capital isn't a letter of its own, and an alphabet has no limit on its size.
- A word that the letters don't spell gets a warning, doesn't count in any percentage, and doesn't
  change the exit code. That includes numbers, and words with a symbol or stray punctuation inside.
- The longest match never backs up. With the letters `a`, `ab` and `bc`, the word `abc` needs a mark.
- A word that the team splits in two ways waits for the letters of both. A story's unmarked word is
  split as the word list has it, or by longest match if it isn't listed.
- A hyphen inside a word keeps letters apart, as a mark does, unless it's part of a letter. `-`, `‐`
  and `‑` are all the same hyphen, so any two in a row make a dash in a story or a draft.
- A joined word's part is split by its own marks, or else as the list has that whole part on any line,
  or else by longest match. A story's marks don't carry into a part, and nothing carries from a joined
  word back to its parts. A story's unmarked word that's listed whole is read as the list has it.
- If the list splits a part in several ways, the joined word waits for the letters of them all.
  `spell` shows each of those ways at least once, but not every combination.
- An accented letter is a letter of its own, and has to be listed. How it was typed doesn't matter in
  a word, but a sentence that's typed in both ways counts as two, and both may be offered.
- `'`, `‘`, `’`, `ʻ`, `ʼ` and `ꞌ` are all the same character. If a letter is written with it, or with
  other punctuation such as `:`, that character is part of a word wherever it appears in a story. So
  a language with a glottal stop should put speech in double quotes.
- If no letter has an apostrophe, a story's word is a listed one such as `'ama`, `mama'` or `'ama'`
  when each of that word's apostrophes is right against it, in the same place. It's then no use of
  the word without them. If several listed words fit, it's the longest, and then the one with more
  apostrophes at its end. The apostrophe of `mama-mama'` is a quote unless that whole word is listed.
- A letter can't have a comma, `|`, `#`, a control character or an invisible one, such as a
  zero-width space or joiner.
- A line may end with LF, CR LF, CR, or Unicode's line or paragraph separator.
- A line of the word list whose word has only `-` and `|` is a mistake, even if `-` is a letter.
- A word with no count is used once, and a word that's listed twice gets both counts. One with a count
  of 0 can be offered, but doesn't sway the order. If no word is in use, there's no primer.
- A word is printed in whichever of its written forms has the fewest capitals, and the first of those
  on a tie, with the list before the stories. A sentence is printed as it's written.
- A sentence ends at a blank line, or at the first space after a `.`, `!`, `?` or `…` outside speech.
  So `kam.—Ani` doesn't end one. Brackets aren't speech, so one ends inside `(kam! kam!)`.
- After `…`, or a stop just inside closing quotes or brackets, the sentence goes on if the next word
  begins with a small letter. That word isn't looked for past a blank line. Three typed dots aren't `…`.
- A glottal stop at that word's start is passed over if it's an apostrophe or `ʔ`. The letters `?` and
  `7` end the sentence there, and `ˀ` counts as a small letter.
- After a stop with other punctuation right behind it, as in `kam.,` or `kam.—`, the sentence goes on
  only if a small letter comes straight after the space.
- Speech goes in `“ ”`, `" "`, `„ “`, `‘ ’`, `« »`, `<< >>` or `< >`, and inside other speech also in
  `‹ ›`.
- Quotes don't nest right inside their own kind. There a second `"` closes the speech, and any other
  opening quote is passed over.
- Inside another kind of speech, `"` and `“` open speech if they come before a word with no space
  between. A `”` or `"` that has no partner of its own closes the innermost `“`, `"` or `„`.
- A `"` that has nothing to close opens speech, even after a word, and so does `«`. So the closing `"`
  of speech that had a blank line in it, or speech in `» «`, joins the sentences after it.
- `<<<` at the start of speech is `<<` and then `<`.
- Other punctuation may come between a single quote and its word, as in `‘…kam—’`. With spaces between
  it and any word, `‘` still opens speech and `’` still closes it.
- A file of fixed lessons with only a byte-order mark is empty, and so a mistake. One with only spaces,
  blank lines or comments is fine.
- A fixed lesson teaches only the letters that the teacher gave it. Open lessons slow down, to as few
  as one letter each, to reach a late fixed lesson. If that isn't enough, the command refuses.
- An option with a value can only be given once, so all the fixed lessons go in one file.
- A letter that no word uses is still taught. The team's order breaks ties at each step of the search,
  but of two whole orders with the same score, the one that's printed may not follow it.
- A lesson offers its newly readable words, commonest first, and fills any room that's left with
  earlier ones, least shown first. Sentences go the same way, shortest first, with those of one word
  last. A whole story is named, by its file, in the lesson that completes it.
- A draft's heading is `Lesson`, with that capital, a whole number and a colon, with any spaces around
  them. Any other line is text. Headings may come in any order, and several may name one lesson.
- The drafts file has no comments. A `#` note before the first heading is a mistake, and one inside a
  draft keeps it from being ready.
- Text before the first heading, a draft with no words and a number that isn't one of the primer's
  lessons are mistakes. The first is reported, once the other files have none. A file with no drafts
  is no mistake.
- `check` names each word that holds a draft back once, in order of first appearance, as that draft
  first writes it, without marks. Its untaught letters come in the order that the lessons print them.
- A stray mark outside a hyphen, as in `an|g-|`, makes a draft's word differ from the one that's
  printed, `ang`. The draft waits for both, as a story's sentence does. `check` names the printed one
  last, and only if it asks for more than the written words do.
- A ready draft's sentences are all printed, in its order and with repeats, whatever `--max-sentences`
  is. One that isn't ready is left out whole, and isn't moved to a later lesson.
- Of the words that would do as a keyword, it's the most used, and on a tie the first in the word list
  and then in the stories. A draft's words don't count. Two letters may have the same keyword.
- A keyword's letters are those that it's split into, so `nga` doesn't begin with `n`, and `ng` is a
  word of one letter. A hyphen that isn't a letter doesn't count, so `-ma` begins with `m`.
- A word that's split in several ways has to fit as a keyword in each way that `spell` shows. With both
  `san|ga` and `sanga`, it may stand for `s` or `a`, but not for `n`, `g` or `ng`. It only begins with
  a letter if every way does, and it's no keyword if any way has just one letter.
- A keyword takes no room from a lesson's other words, may be among them, and doesn't count as shown.
