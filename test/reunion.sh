#!/bin/sh
# Draws a family far larger than any doorframe's, with the built program.
set -e

for i in $(seq 1 60); do
  echo "Cousin $i, $((1940 + i)), 1:$((70 + i % 9)) 7:$((115 + i % 13)) 18:$((155 + i % 35))"
done > family.txt

"$PROGRAM" family.txt --out party.svg
test "$(grep -o "id='mark-" party.svg | wc -l)" -eq 180
test "$(tail -n 1 party.svg)" = "</svg>"

# The same input always makes the same picture.
"$PROGRAM" - < family.txt | cmp - party.svg

# They all get through the lowest door that the tallest of them, at 189 cm, is allowed.
"$PROGRAM" family.txt --door 126 --out party.svg
grep -q " 0V-1260h820V0Z' fill='#fbe6a8'" party.svg
test "$(grep -o "id='mark-" party.svg | wc -l)" -eq 180

# Six children who were measured in every month stop the party as often as it can be stopped.
for i in $(seq 1 6); do
  printf 'Child %s, 1950-01-31,' "$i"
  for months in $(seq 12 216); do
    eighths=$((220 + i + months * 3 / 2))
    printf ' %sy%sm:%s-%s/8in' $((months / 12)) $((months % 12)) $((eighths / 8)) $((eighths % 8))
  done
  echo
done > monthly.txt

"$PROGRAM" monthly.txt --inches --out party.svg
test "$(grep -o "id='mark-" party.svg | wc -l)" -eq $((6 * 205))
test "$(tail -n 1 party.svg)" = "</svg>"
