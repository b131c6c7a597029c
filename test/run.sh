#!/bin/sh
# Tests the files and exit codes of the built program, $PROGRAM. It runs in an empty folder.
set -eu

printf 'size 40 25\nframes 4\nstart point 0 0\nat 2 12.5%%\n' > scene
"$PROGRAM" scene masks > /dev/null
test "$(ls masks | tr '\n' ' ')" = \
  'frame_00001.ppm frame_00002.ppm frame_00003.ppm frame_00004.ppm master.ppm '

# 125 black pixels have three zero bytes each.
test "$(tr -cd '\000' < masks/frame_00002.ppm | wc -c)" -eq 375

"$PROGRAM" scene again > /dev/null
diff -r masks again

code=0
"$PROGRAM" missing masks 2> err || code=$?
test "$code" -eq 2
grep -q 'no such file or folder' err
