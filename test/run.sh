#!/bin/sh
# Tries the built program, $PROGRAM, in an empty folder.
set -e

echo 'a n g ng' > letters
test "$("$PROGRAM" letters nanga)" = 'n a ng a'
