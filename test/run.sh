#!/bin/sh
# Tests the output and exit codes of the built program, $PROGRAM. It runs in an empty folder.
set -eu

# Runs a command, saves what it prints in the files out and err, and checks its exit code.
expect_exit() {
  expected_code=$1
  shift
  code=0
  "$@" > out 2> err || code=$?
  if [ "$code" != "$expected_code" ]; then
    echo "$*: expected exit code $expected_code, but got $code: $(cat err)"
    exit 1
  fi
}

expect_text() {
  grep -qF -- "$2" "$1" || { echo "expected '$2' in $1, but got: $(cat "$1")"; exit 1; }
}

head -c 16000 /dev/urandom > points
mkdir elsewhere
expect_exit 0 "$PROGRAM" build points elsewhere/ordered
expect_exit 0 "$PROGRAM" build points again --spill elsewhere
cmp again elsewhere/ordered

# A survey on another disk can be reached through a link in the current folder.
mkdir home
ln -s ../points home/dive
(cd home && expect_exit 0 "$PROGRAM" build dive ordered)
cmp home/ordered again

# Any name can lead through a link to a file or a folder, wherever the command is run and spills.
mkdir disk links
"$PROGRAM" read again --text > disk/text
ln -s ../disk links/folder
for name in text points ordered; do ln -s "../disk/$name" "links/$name"; done
top=$PWD
for current in links elsewhere; do
  for spill in . "$top/links" "$top/links/folder"; do
    for via in ../links ../links/folder; do
      rm -f disk/points disk/ordered
      cd "$current"
      expect_exit 0 "$PROGRAM" pack "$via/text" "$via/points"
      expect_exit 0 "$PROGRAM" build "$via/points" "$via/ordered" --spill "$spill"
      expect_exit 0 "$PROGRAM" info "$via/ordered"
      expect_exit 0 "$PROGRAM" read "$via/ordered" --text
      cmp out ../disk/text
      expect_exit 1 "$PROGRAM" build "$via/points" ../disk/points
      expect_text err 'the output would replace it'
      cd "$top"
      cmp disk/ordered again
    done
  done
done

# Large reads use several cores, and still report lost output, and stop quietly at a closed pipe.
head -c 8000000 /dev/urandom > many
expect_exit 0 "$PROGRAM" build many many-ordered
expect_exit 0 "$PROGRAM" read many-ordered
tail -c 8000000 many-ordered | cmp - out
if [ -w /dev/full ]; then
  expect_exit 1 sh -c '"$PROGRAM" read many-ordered > /dev/full'
  expect_text err 'standard output: the disk is full'
  expect_exit 1 sh -c '"$PROGRAM" info many-ordered > /dev/full'
  expect_text err 'standard output: the disk is full'
fi
expect_exit 0 sh -c '{ "$PROGRAM" read many-ordered --text; echo $? >&2; } | head -n 1'
[ "$(cat err)" = 141 ] || { echo "a closed pipe gave $(cat err)"; exit 1; }

# A text packs the same from a file, from standard input and through a pipe.
"$PROGRAM" read many-ordered --text > text
expect_exit 0 "$PROGRAM" pack text from-file
expect_exit 0 "$PROGRAM" pack - from-stdin < text
cat text | expect_exit 0 "$PROGRAM" pack - from-pipe
for packed in from-file from-stdin from-pipe; do tail -c 8000000 many-ordered | cmp - $packed; done
expect_exit 0 "$PROGRAM" pack text /dev/null
cp text kept
expect_exit 1 "$PROGRAM" pack - kept < kept
cmp text kept

# A text that's cut short is refused however it's read, and README.md's remedy ends its last line.
head -c $(($(wc -c < text) - 1)) text > cut
for output in from-file /dev/null; do
  for command in '"$PROGRAM" pack cut' '< cut "$PROGRAM" pack -' 'cat cut | "$PROGRAM" pack -'; do
    expect_exit 1 sh -c "$command $output"
    expect_text err 'line 500000: it has no line feed, so the text may have been cut short'
    cmp from-file from-pipe
  done
done
echo >> cut
cmp cut text

# An export goes from start to end, and takes a second dive through a pipe.
printf '# Dive 12, UTM zone 33N\r\nEasting,Northing,Depth,Intensity\r\n' > line1.csv
printf '512251.09,6123490.21,-81.32,1970\r\n512251.94,6123489.88,-81.3,2673\r\n' >> line1.csv
printf '512252.82,6123489.58,-81.34,2462\r\n' > line2.csv
expect_exit 0 "$PROGRAM" pack --decimals 2 line1.csv dive.points
expect_exit 0 "$PROGRAM" build dive.points dive.ordered
"$PROGRAM" read dive.ordered --text | expect_exit 0 "$PROGRAM" pack --decimals 2 - line2.csv dive.points
expect_exit 0 "$PROGRAM" build dive.points dive.ordered
expect_exit 0 "$PROGRAM" read dive.ordered -x 512251.5:512253 -z -81.345:-81.31 --text
[ "$(cat out)" = '512252.82 6123489.58 -81.34 2462' ] || { echo "read gave $(cat out)"; exit 1; }

# A forgotten output doesn't cost the last text, and nor does one that's hidden behind a pipe.
expect_exit 1 "$PROGRAM" pack --decimals 2 line*.csv
expect_text err 'line2.csv: it looks like text'
cat line2.csv | expect_exit 1 "$PROGRAM" pack --decimals 2 - line2.csv
expect_text line2.csv 512252.82

# Nor does build replace an export or points, even through a link.
cp dive.points kept
ln -s line2.csv linked.csv
for output in line2.csv linked.csv dive.points; do
  expect_exit 1 "$PROGRAM" build points $output
  expect_text err "$output: it's not an ordered file"
done
expect_text line2.csv 512252.82
cmp dive.points kept

# Half a million soundings with decimals come back exactly, from more texts than can be open at
# once. They're nearly 2^32 steps wide on each axis.
awk '{ printf "%.0f.%03d,%.0f.%03d,%.0f.%03d,%s\n", 512000000 + int($1 / 1001), NR % 1000,
  -999990000000 + int($2 / 1001), NR % 997, 3000000 + int($3 / 1001), NR % 991, $4 }' text > export
mkdir parts
split -a 3 -l 1000 export parts/
(ulimit -n 64 && expect_exit 0 "$PROGRAM" pack --decimals 3 parts/* export.points)
expect_exit 0 "$PROGRAM" pack --decimals 3 export whole.points
cmp export.points whole.points
expect_exit 0 "$PROGRAM" build export.points export.ordered
expect_exit 0 "$PROGRAM" read export.ordered --text
tr , ' ' < export | LC_ALL=C sort > given
LC_ALL=C sort out | cmp - given
"$PROGRAM" read export.ordered > whole.points
expect_exit 0 "$PROGRAM" build whole.points whole.ordered
cmp export.ordered whole.ordered

# With a heading and comments, in Latin-1, they pack the same, and are still known for a text.
{
  printf '# 81\260N\nOst,Nord,H\366he\n'
  awk 'NR % 37 == 0 { print " #" $0 } { print }' export
} > noted
cp noted kept
for command in '"$PROGRAM" pack noted' '< noted "$PROGRAM" pack -' 'cat noted | "$PROGRAM" pack -'; do
  expect_exit 0 sh -c "$command noted.points --decimals 3"
  cmp export.points noted.points
done
expect_exit 1 "$PROGRAM" build noted wrong
expect_text err 'looks like text'
expect_exit 1 "$PROGRAM" pack --decimals 3 export noted
expect_text err 'noted: it looks like text'
cmp noted kept

echo 1 2 >> text
expect_exit 1 "$PROGRAM" pack text from-file
expect_text err 'line 500001:'

# No command replaces its input, however each of the two is named. This is both a text and a point.
echo 100 200 300 400 > original
cp original own
ln own own-hard
ln -s own own-soft
for output in own "$PWD/own" own-hard own-soft; do
  for command in 'pack own' 'pack own-soft' 'pack /dev/stdin' 'pack -' \
    'build own' 'build own-soft' 'build /dev/stdin'; do
    expect_exit 1 "$PROGRAM" $command "$output" < own
    expect_text err 'the output would replace it'
    cmp original "$output"
  done
done

# The directory for a terabyte wouldn't fit in 16M. The file is sparse, so it takes no space.
dd if=/dev/null of=huge bs=1048576 seek=1048576 2> err
expect_exit 1 "$PROGRAM" build huge ordered --memory 16M
expect_text err 'too many points for so little --memory'

# A wrong output is refused before the long work.
expect_exit 1 "$PROGRAM" build huge line2.csv
expect_text err 'not an ordered file'

# A build that's told to stop leaves nothing behind. This one would take far longer than the test.
mkdir stopped
"$PROGRAM" build huge stopped/ordered --spill stopped 2> err &
build=$!
for _ in $(seq 300); do
  [ -z "$(ls -A stopped)" ] || break
  sleep 0.1
done
kill "$build"
expect_exit 143 wait "$build"
[ -z "$(ls -A stopped)" ] || { echo "a stopped build left $(ls -A stopped)"; exit 1; }

# A wrong file is called that, however large it is.
dd if=again of=huge conv=notrunc 2> err
expect_exit 1 "$PROGRAM" build huge wrong --memory 16M
expect_text err 'already ordered'
expect_exit 1 "$PROGRAM" build text wrong
expect_text err 'looks like text'
[ ! -e wrong ] || { echo "a wrong file was built"; exit 1; }
rm huge

mkfifo pipe
expect_exit 1 "$PROGRAM" build pipe ordered
expect_text err 'has to be a regular file'

expect_exit 1 "$PROGRAM" build missing ordered
expect_text err 'no such file or folder'

expect_exit 0 "$PROGRAM" --help
expect_text out usage
