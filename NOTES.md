# Notes

## Open questions
None.

## What must always hold
1. Whenever the pencil makes my mark, everyone is that age, and the top of my head is level with it.
   Everyone's marks are on one scale.
2. I get a mark for each age that I was measured at, and for no other.
3. Across ages that I missed, I grow steadily from one real mark to the next.
4. Nobody is taller than the one whom the crown hops to.
5. No name covers another, on the doorframe or under the feet, however close the marks are.
6. Nothing that I can see jumps when the loop starts again.
7. Nobody walks through the top of the doorway, and no toddler is let go of on the way back.
8. Saving with `-o` never destroys a file that isn't a picture.
9. A height on a tag is always for the age in the headline.
10. A height at an age makes the same picture, however either is written.
11. With `--inches`, a height that I typed in eighths of an inch is shown unchanged.
12. In a picture made with `--door`, the opening is exactly as high as I said, on the same scale as
    the marks.
13. From the moment that the children stop growing until they next start, each tag hangs level with
    its own child's head as it's measured, unless other tags or the floor are in the way. A stretch
    or tiptoe doesn't move it.
14. A mark's pencil line shows until it's rubbed out, over any ink or dotted line, except where the
    lines themselves overlap. Only the pencil and the crown pass in front of it.
15. Pointing at the doorframe only ever tells me about a mark that I can see there. So a mark doesn't
    answer before it's made, once it's rubbed out, or from behind the pencil or the crown.

## Other rules
These are the ones that neither SPEC.md nor README.md gives.

### Reading a family
- People turn a month older on their birth's day of each month, or on the last day of a month that's
  too short. A dated mark takes its age from the nearest such day, the earlier in a tie. A day that
  doesn't exist is refused.
- Feet are whole, and inches after them are under 12. `ft` goes with `in`, and `'` with `"`. A
  fraction comes after whole inches and a hyphen, and is below one.
- Heights are rounded to the millimeter, halves up, and are shown in centimeters without `--inches`.
- The refusal of a birth, an age, a date, a height or a door quotes the whole word as it was typed,
  with any control characters escaped, and gives its line if it has one. For a repeated age, however
  it's written, that's the second word. A comma ends a word, so of `7:120,5` it's the `5` that's quoted.
- An invented family has four to six people. Grandmother wins the crown at seven, at least 5 cm
  taller than her grandson, and the crown changes heads at least six times.
- The same family and seed always make the same picture.

### The party
- The typical child's curve runs straight between birthdays, for guessed heights and for the rule on
  a forgotten unit alike.
- Birth dates decide who's eldest, and a bare year counts as 1 January. An odd one out stands alone at
  the end of the row.
- In a tie, the crown stays with its wearer if they're in it, and otherwise goes to whoever stands
  nearest the doorframe. Tiptoe never affects a mark or the crown.
- At a stop between birthdays, everyone grows and stands flat, with no flare or stretch, and the years
  under the feet stay.
- The headline there says "Everyone is seven and 5 months", or "and 1 month". If the longest one
  wouldn't fit in the picture, the headline is smaller all round the loop.
- The still picture has just the marks that were made by the seventh birthday.

### Marks
- A mark is a pencil line, 4 mm thick, along a band of its child's ink.
- Where pencil lines run together, pointing gives either's age and height. Away from the lines, a
  mark's ink and numeral answer too, and they all answer through anyone who walks past.
- An age isn't written beside a birthday's mark that's very close to an earlier birthday's of the
  same child's. A tick between birthdays never crowds it out.

### Tags and names
- A crowd of tags spreads evenly both ways, unless the floor stops it: the tag that's moved furthest
  up goes as far as the one that's moved furthest down.
- As the children grow, the tags slide in their old order, and trade places at once at the end.
- A tag gives the height that was measured, or "no mark" on a missed birthday, for at least 0.8
  seconds. Between birthdays, the tags of those who weren't measured have only names.
- When the headline moves on, even to "grown", the tags keep their names, but their heights and
  "no mark" are blank until the next measuring.
- A tag always has the whole name. The copy up the post may be shortened.
- Under the feet, a name that doesn't fit at the smallest size is broken onto two lines, at a space,
  with as many words as fit on the first. Only a line that still doesn't fit is shortened. The
  picture is then one line taller, and everyone's year moves down.
- A name with no space is broken by the same rules after a hyphen, which stays on the first line.
  That's `-` or the typographic U+2010, but not a dash, a non-breaking hyphen or one that ends the
  name.
- A name is stretched or squeezed to fit its room if it has symbols, or a script other than Latin,
  Greek, Cyrillic, Hebrew, Chinese, Japanese or Korean. So is one with a rare letter of those.

### The doorway
- Any doorway is high enough for the toddlers to walk through upright, even in a family whose heights
  shrink.
- A door's height needs no unit, however low it is. Its refusal gives heights in centimeters, even
  with `--inches`.
- With `--door`, the opening is as wide as a made-up one, and the frame rises to leave at least 24 cm
  of transom above the beam. The headline and the garlands go up with it. A door changes no height,
  mark, tag or crown.

### Saving
- The picture is never saved or printed into the family's file, even if that's standard input or
  standard output. If the two can't be compared, printing goes ahead, and `-o` is refused.
- `-o /dev/stderr` counts as printing, as `/dev/stdout` does, and so do descriptors 1 and 2 in
  `/dev/fd` and `/proc/self/fd`.
