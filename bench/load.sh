#!/bin/sh
# Times each part of a dive's work: `load.sh PROGRAM DIVE.xyz`, where dive.stet made the text.
# It needs GNU time, and leaves its files in the current folder.
set -eu
program=$1
text=$2

timed() {
  label=$1
  shift
  env time -f "$label: %e s, %U + %S s of CPU, %M KB" "$@" > /dev/null
}

# Reads the ordered file once for each line of options in a file.
timed_reads() {
  for form in "" --text; do
    timed "$1 $form" sh -ec 'while read -r options; do "$0" read ordered $options $1; done' \
      "$program" "$form" < "$1"
  done
}

rm -f points ordered ordered-64M
sync
timed pack "$program" pack "$text" points
timed build "$program" build points ordered
timed "build 64M" "$program" build points ordered-64M --memory 64M
cmp ordered ordered-64M

yes -- '--level 11' | head -n 20 > overviews
awk 'BEGIN {
  for (n = 0; n < 300; n++) {
    width = 20000 + n * 7919 % 481 * 1000
    x = n * 611953 % (2500000 - width)
    y = n * 1299709 % (2500000 - width)
    printf "-x %d:%d -y %d:%d --level %d\n", x, x + width, y, y + width, 9 + n % 15
  }
}' > regions
echo > whole
for list in overviews regions whole; do timed_reads $list; done
