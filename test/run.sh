#!/bin/sh
# Tries the built program, $PROGRAM, on the files in sample/, as README.md does.
set -e

cp "$(dirname "$0")"/../sample/*.txt .

"$PROGRAM" lessons letters.txt words.txt pik.txt kanu.txt --fixed fixed.txt > lessons 2> warnings
test ! -s warnings
grep -qx 'Lesson 1: a m p i n' lessons
grep -qx 'Lesson 4: review' lessons

"$PROGRAM" lessons letters.txt words.txt pik.txt kanu.txt --fixed fixed.txt --keywords > keyed
grep -qx '  Keywords       e as in em' keyed
grep -qx '                 o as in no' keyed
grep -v ' as in ' keyed | cmp - lessons

code=0
"$PROGRAM" check letters.txt words.txt pik.txt kanu.txt --fixed fixed.txt --drafts drafts.txt > report || code=$?
test "$code" -eq 4
grep -qx 'Line 7, lesson 3: ready' report
grep -qx 'Line 10, lesson 3: not until lesson 7' report

"$PROGRAM" lessons letters.txt words.txt pik.txt kanu.txt --fixed fixed.txt --drafts drafts.txt > drafted 2> warnings
grep -qx '  Story          Ani i lap long papa.' drafted
test "$(grep -c '^  Story' drafted)" -eq 3
grep -q '^primer: drafts.txt:10: ' warnings

"$PROGRAM" order letters.txt words.txt > order
"$PROGRAM" order letters.txt words.txt --fixed order | cmp - order

# The shell empties the file first, and the search's own order mustn't take its place.
cp order mine
code=0
"$PROGRAM" order letters.txt words.txt --fixed mine > mine 2> errors || code=$?
test "$code" -eq 1
test ! -s mine
grep -q "mine: it's empty" errors

"$PROGRAM" spell letters.txt words.txt > spellings
grep -qx 'singsing: s i ng s i ng' spellings
grep -qx 'sanglas: s a n g l a s' spellings

code=0
"$PROGRAM" lessons letters.txt missing.txt 2> errors || code=$?
test "$code" -eq 2
grep -q 'missing.txt: no such file' errors
