# Notes

## Open questions
- The spec doesn't say what makes a word useful. Here it's how often the word is used: its count in
  the word list, plus each time that it appears in a story.
- Does a teacher fix only a lesson's number and letters, or its practice words too? Here it's the
  number and the letters, and the command always chooses the practice.
- Is a capital a letter to be taught separately? Here it isn't, so an alphabet in which `N` and `n`
  are different sounds can't be described.

## Rules that must always hold
1. No lesson offers a word, a sentence or a story with a letter that hasn't been taught yet.
2. A letter that's written with several characters counts as one. The longest match wins, unless
   the team marks otherwise.
3. A lesson that the teacher fixed keeps its number and its letters.
4. Every letter is taught, and in just one lesson.
5. The same files and options always give the same primer.
6. Rescoring fifty thousand words feels instant.
