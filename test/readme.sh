#!/bin/sh
# Runs README.md's example as it's shown, with $PROGRAM in place of the build that it begins with.
set -eu

sed -n '/^## From an export/,/^## What/s/^    //p' "$(dirname "$0")/../README.md" > example
sed -n 's/^# //p' example > expected
grep -v '^stet build -o tmp/coarse$' example > commands
mkdir tmp
ln -s "$PROGRAM" tmp/coarse
bash -e commands > printed
diff expected printed
[ -s expected ]
[ "$(wc -l < tmp/overview.xyz)" -eq 9 ]
"$PROGRAM" info tmp/both.ordered | grep -q '^1,000,001 points'
