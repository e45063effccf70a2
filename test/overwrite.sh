#!/bin/sh
# Tries to save the picture over a file of heights, by the routes that only a real system has.
set -e

echo "Rosa, 1951, 7:123.5" > family.txt
cp family.txt original.txt
ln -s family.txt soft.txt
ln family.txt hard.txt

refused() {
  code=0
  "$PROGRAM" "$@" 2> message.txt || code=$?
  test "$code" -eq 2
  test "$(cat message.txt)" = "seven: the picture would overwrite the family's file"
  cmp family.txt original.txt
}

for name in family.txt ./family.txt soft.txt hard.txt; do
  refused family.txt -o "$name"
  refused "$name" -o family.txt
  refused - -o "$name" < family.txt
  refused - -o "$name" <> family.txt

  # Printing is no different, if the shell has pointed standard output at the family's file.
  for source in family.txt -; do
    refused "$source" < family.txt >> "$name"
    refused "$source" < family.txt 1<> "$name"
    refused "$source" -o /dev/stdout < family.txt >> "$name"
  done
done

# A file that isn't a picture is kept, by any of its names, wherever the family comes from.
kept() {
  code=0
  cat family.txt | "$PROGRAM" "$@" -o "$name" 2> message.txt || code=$?
  test "$code" -eq 2
  test "$(cat message.txt)" = "seven: \"$name\" isn't a picture, so it wasn't replaced"
  cmp family.txt original.txt
  cmp "$name" original.txt
}

mkdir elsewhere
ln -s ../soft.txt elsewhere/link.svg
for name in family.txt soft.txt hard.txt elsewhere/link.svg; do
  kept
  kept -
  kept original.txt
  kept >> family.txt
done

# A new file, an empty one or a picture can be saved, and so can a link to one.
"$PROGRAM" family.txt > expected.svg
"$PROGRAM" - -o party.svg < family.txt
cmp party.svg expected.svg
cat family.txt | "$PROGRAM" - -o party.svg
cmp party.svg expected.svg
: > empty.txt
echo "<svg/>" > old.svg
for name in new.svg empty.txt old.svg; do
  ln -s "../$name" "elsewhere/$name"
  "$PROGRAM" - -o "elsewhere/$name" < family.txt
  cmp "$name" expected.svg
done

# Devices and pipes are written without being read.
"$PROGRAM" family.txt -o /dev/null
"$PROGRAM" family.txt -o /dev/stdout | cmp - expected.svg
mkfifo pipe
timeout 60 "$PROGRAM" family.txt -o pipe &
timeout 60 cmp pipe expected.svg
wait $!

# Naming a standard stream is printing, so it can add to a file that isn't a picture.
echo "<body>" > page.html
"$PROGRAM" family.txt -o /dev/stdout >> page.html
"$PROGRAM" family.txt -o /dev/stderr 2>> page.html
echo "<body>" | cat - expected.svg expected.svg | cmp - page.html

# Any other standard output can be printed to.
"$PROGRAM" - < family.txt > party.svg
cmp party.svg expected.svg
"$PROGRAM" - < family.txt | cmp - expected.svg
"$PROGRAM" family.txt > /dev/null

# The standard streams work even if their files can't be looked up, as when a path is too long.
python3 - <<'END'
import os, subprocess
family, expected = open("family.txt", "rb").read(), open("expected.svg", "rb").read()
for _ in range(25):
    os.mkdir("d" * 200)
    os.chdir("d" * 200)
with open("family.txt", "w+b", buffering=0) as source, open("party.svg", "wb") as output:
    source.write(family)
    source.seek(0)
    subprocess.run([os.environ["PROGRAM"], "-"], stdin=source, stdout=output, cwd="/", check=True)
assert open("party.svg", "rb").read() == expected
END
rm -r ddd*
