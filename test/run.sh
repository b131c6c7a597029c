#!/bin/sh
# Tests the files and exit codes of the built program, $PROGRAM. It runs in an empty folder.
set -eu

printf 'size 40 25\nframes 4\nstart point 0 0\nat 2 12.5%%\n' > scene
"$PROGRAM" scene masks > /dev/null
test "$(ls masks | tr '\n' ' ')" = \
  'frame_00001.ppm frame_00002.ppm frame_00003.ppm frame_00004.ppm master.ppm '

# 125 black pixels have three zero bytes each.
test "$(tr -cd '\000' < masks/frame_00002.ppm | wc -c)" -eq 375

"$PROGRAM" scene again > /dev/null
diff -r masks again

# A folder may end in /., whether or not it's there, and whatever its name's bytes are.
for folder in dotted "$(printf 'caf\351')"; do
  "$PROGRAM" scene "$folder/." > /dev/null
  (cd "$folder" && "$PROGRAM" ../scene ./. > /dev/null)
  diff -r masks "$folder"
done

# The grain is worked out on all cores, and the masks mustn't depend on how many there are.
for grain in frost smoke paper; do
  printf 'size 640 360\nframes 2\nstart point 9 9\ngrain %s\n' "$grain" > scene
  STET_CORES=1 "$PROGRAM" scene one > /dev/null
  STET_CORES=3 "$PROGRAM" scene three > /dev/null
  diff -r one three
done

code=0
"$PROGRAM" missing masks 2> err || code=$?
test "$code" -eq 2
grep -q 'no such file or folder' err

# A link or a named pipe isn't a mask, wherever it leads, and the masks beside it stay.
for make in 'ln -s frame_00001.ppm' 'ln -s ../one/frame_00001.ppm' 'ln -s nowhere' mkfifo; do
  $make masks/frame_00009.ppm
  code=0
  "$PROGRAM" scene masks > out 2> err || code=$?
  test "$code" -eq 2
  test ! -s out
  grep -q "frame_00009.ppm\" has a mask's name" err
  rm masks/frame_00009.ppm
  diff -r masks again
done

# A mask that's used as a matte is kept, by whatever path or link it's named.
mkdir shot
ln -s ../masks/frame_00002.ppm shot/soft.ppm
ln masks/frame_00002.ppm shot/hard.ppm
ln -s ../masks shot/linked
ln -s frame_00002.ppm masks/beside.ppm
ln -s frame_00002.ppm again/beside.ppm
for matte in soft.ppm hard.ppm linked/frame_00002.ppm linked/../masks/./frame_00002.ppm \
  ../masks/beside.ppm "$PWD/masks//frame_00002.ppm"; do
  printf 'size 8 4\nframes 2\nstart matte %s\n' "$matte" > shot/scene
  for folder in masks shot/linked "$PWD/masks/" masks/. shot/linked/. "$PWD/masks/./."; do
    code=0
    "$PROGRAM" shot/scene "$folder" > out 2> err || code=$?
    test "$code" -eq 2
    test ! -s out
    grep -qF "$(basename "$matte")\" is the mask" err
    diff -r masks again
  done

  "$PROGRAM" shot/scene elsewhere > /dev/null
done

# A link in the folder may lead to a matte outside it.
ln -s ../again/frame_00002.ppm masks/outside.ppm
printf 'size 8 4\nframes 2\nstart matte masks/outside.ppm\n' > scene
"$PROGRAM" scene masks > /dev/null
diff -r -x outside.ppm -x beside.ppm masks elsewhere
