# Notes

## Open questions
- Is `-o /dev/stdout` printing, or a link to a file? It's taken as printing, and so is `/dev/stderr`,
  by those names or as descriptors 1 and 2 in `/dev/fd` and `/proc/self/fd`. So it can add to a file
  that isn't a picture after a shell's `>>`, or write over one after `1<>`, as printing can.

## What must always hold
1. When I'm measured, the top of my head is level with my own mark, and everyone's marks are on one
   scale.
2. I get a mark for each birthday that I was measured on, and for no other.
3. Across birthdays that I missed, I grow steadily from one real mark to the next.
4. Nobody is taller than the one whom the crown hops to.
5. No name covers another, on the doorframe or under the feet, however close the marks are.
6. Nothing that I can see jumps when the loop starts again.
7. Nobody walks through the top of the doorway, and no toddler is let go of on the way back.
8. Saving with `-o` never destroys a file that isn't a picture.
9. A height on a tag is always for the age in the headline.

## Other rules
- The birthdays run from 1 to 18, and a height at any other age is refused.
- Before their first mark and after their last, people follow the typical child's curve, in
  proportion to the nearest mark, and get no marks.
- A guessed height can win the crown, even from a measured one.
- There's no largest family.
- The eldest stands back to back with the youngest, nearest the doorframe, then the next eldest with
  the next youngest, and so on. An odd one out stands alone at the end.
- The crown hops once the year's marks are made. Until then, last year's winner keeps it.
- In a tie, the crown stays with its wearer if they're in it, and otherwise goes to whoever stands
  nearest the doorframe.
- Every third year, a runner-up within 3 cm of the crown tries tiptoe. It never affects a mark or
  the crown.
- A tag hangs level with its child's head, unless other tags or the floor are in the way. A crowd
  spreads evenly both ways: the tag that's moved furthest up goes as far as the one that's moved
  furthest down.
- On a missed birthday, a child's tag says "no mark", and no height is shown.
- When the headline moves on, even to "grown", the tags keep their names, but their heights and
  "no mark" are blank until the next measuring.
- Heights are rounded to the millimeter, and always shown in centimeters. One that's accepted is
  drawn as it's given, even if it's less than an earlier one.
- The refusal of a birth year or a height gives its line, and quotes the whole word as it was typed,
  with any control characters escaped. For a repeated age, that's the second word. A comma ends a
  word, so of `7:120,5` it's the `5` that's quoted.
- A tag always has the whole name. The copy up the post may be shortened.
- Under the feet, a name that doesn't fit at the smallest size is broken onto two lines, at a space,
  with as many words as fit on the first. Only a line that still doesn't fit is shortened. The
  picture is then one line taller, and everyone's year moves down.
- A name is stretched or squeezed to fit its room if it has symbols, or a script other than Latin,
  Greek, Cyrillic, Hebrew, Chinese, Japanese or Korean. So is one with a rare letter of those.
- An age isn't written beside a mark that's very close to an earlier one of the same child's.
- Every grown-up ducks through the doorway. It's always high enough for the toddlers to walk through
  upright, even in a family whose heights shrink.
- An invented family has four to six people. Grandmother wins the crown at seven, at least 5 cm
  taller than her grandson, and the crown changes heads at least six times.
- The same family and seed always make the same picture.
- The picture is never saved or printed into the family's file, even if that's standard input or
  standard output. A pipe hides which file it came from, and a shell's `>` empties the file before
  the program starts. If the two can't be compared, printing goes ahead, and `-o` is refused.
