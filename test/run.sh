#!/bin/sh
# Tries the built program, $PROGRAM, in an empty folder.
set -e

echo 'a n g ng' > letters
echo nanga > words
test "$("$PROGRAM" spell letters words)" = 'nanga: n a ng a'
