#!/bin/sh
# Tries to save the picture over the family's file, by the routes that only a real system has.
set -e

echo "Rosa, 1951, 7:123.5" > family.txt
cp family.txt original.txt
ln -s family.txt soft.txt
ln family.txt hard.txt

refused() {
  code=0
  "$PROGRAM" "$@" 2> message.txt || code=$?
  test "$code" -eq 2
  test "$(cat message.txt)" = "seven: the picture would overwrite the family's file"
  cmp family.txt original.txt
}

for name in family.txt ./family.txt soft.txt hard.txt; do
  refused family.txt -o "$name"
  refused "$name" -o family.txt
  refused - -o "$name" < family.txt
  refused - -o "$name" <> family.txt
done

# Printing is no different, if the shell has pointed standard output at the family's file.
refused family.txt >> family.txt
refused family.txt 1<> family.txt

# Any other file can be saved, whether it's new or not.
"$PROGRAM" family.txt > expected.svg
"$PROGRAM" - -o party.svg < family.txt
cmp party.svg expected.svg
cat family.txt | "$PROGRAM" - -o party.svg
cmp party.svg expected.svg
"$PROGRAM" - -o original.txt < family.txt
cmp original.txt expected.svg
