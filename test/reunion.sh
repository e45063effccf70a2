#!/bin/sh
# Draws a family far larger than any doorframe's, with the built program.
set -e

for i in $(seq 1 60); do
  echo "Cousin $i, $((1940 + i)), 1:$((70 + i % 9)) 7:$((115 + i % 13)) 18:$((155 + i % 35))"
done > family.txt

"$PROGRAM" family.txt --out party.svg
test "$(grep -o "id='mark-" party.svg | wc -l)" -eq 180
test "$(tail -n 1 party.svg)" = "</svg>"

# The same input always makes the same picture.
"$PROGRAM" - < family.txt | cmp - party.svg
