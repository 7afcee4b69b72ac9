#!/bin/sh
# Reverses a thousand steps on a terminal-sized bath with the built program, $PROGRAM.
set -eu

"$PROGRAM" --seed 2027 > listing
awk '$1 == "forwards" { print $2, $3 }' listing > forwards
awk '$1 == "backwards" { print $2, $3 }' listing > backwards

# Frames 0 to 1,000 come once each, and no two are the same picture.
seq 0 1000 > numbers
cut -d' ' -f1 forwards | diff numbers -
test "$(cut -d' ' -f2 forwards | sort -u | wc -l)" -eq 1001

# The same pictures come back in the opposite order.
sort -rn forwards | diff - backwards

grep -qxF 'Forward steps: 4,290 (1,000 to stir, 3,290 to unstir), the minimum for 8 slots.' listing

# All eight slots are used, no more are, and the first always holds the starting picture.
awk '$4 == "slots" { n = split($5, frames, ","); if (frames[1] != 0) bad = 1; if (n > most) most = n }
  END { exit bad || most != 8 }' listing
