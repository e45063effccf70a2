# Notes

## Open questions
None.

## What must always hold
1. Whenever the pencil makes my mark, everyone is that age, and the top of my head is level with it.
   Everyone's marks are on one scale.
2. I get a mark for each age that I was measured at, and for no other.
3. Across ages that I missed, I grow steadily from one real mark to the next.
4. Nobody is taller than the one whom the crown hops to.
5. No name covers another, on the doorframe or under the feet, however close the marks are.
6. Nothing that I can see jumps when the loop starts again.
7. Nobody walks through the top of the doorway, and no toddler is let go of on the way back.
8. Saving with `-o` never destroys a file that isn't a picture.
9. A height on a tag is always for the age in the headline.
10. A height at an age makes the same picture, however either is written.
11. With `--inches`, a height that I typed in eighths of an inch is shown unchanged.
12. In a picture made with `--door`, the opening is exactly as high as I said, on the same scale as
    the marks.
13. From the moment that the children stop growing until they next start, each tag hangs level with
    its own child's head as it's measured, unless other tags or the floor are in the way. A stretch
    or tiptoe doesn't move it.
14. A mark's pencil line shows until it's rubbed out, over any ink or dotted line, except where the
    lines themselves overlap. Only the pencil and the crown pass in front of it.
15. Pointing at the doorframe only ever tells me about a mark that I can see there. So a mark doesn't
    answer before it's made, once it's rubbed out, or from behind the pencil or the crown.

## Other rules
- Ages are whole months, from exactly 1 to exactly 18, and a height at any other age is refused. So
  is a second mark at one age, however it's written.
- People turn a month older on their birth's day of each month, or on the last day of a month that's
  too short. A dated mark takes its age from the nearest such day, the earlier in a tie. It needs a
  birth date, and a day that doesn't exist is refused.
- Feet are whole, and inches after them are under 12. `ft` goes with `in`, and `'` with `"`. A
  fraction comes after whole inches and a hyphen, and is below one.
- Between birthdays, the typical child's curve runs straight, month by month. Missed ages are bridged
  from the nearest marks on either side, of any kind. The rule for a forgotten unit uses this curve.
- Before their first mark and after their last, people follow the typical child's curve, in
  proportion to the nearest mark, and get no marks.
- The party stops, in order, at each age between birthdays at which anyone was measured. Everyone
  grows to it and stands flat, with no flare, stretch or tiptoe, and the years under the feet stay.
- The headline there says "Everyone is seven and 5 months", or "and 1 month". If the longest one
  wouldn't fit in the picture, the headline is smaller all round the loop.
- A tick between birthdays is shorter than a birthday's, and has no numeral. Its hover text is like
  "Rosa at 7 and 5 months: 125.7 cm".
- A mark is a pencil line, 4 mm thick, along a band of its child's ink.
- Pointing at a pencil line gives its own age and height, or either's where lines run together. Away
  from the lines, a mark's ink and numeral give it too. A mark answers through anyone who walks past.
- Between birthdays, those who were measured show their heights for at least 0.8 seconds, and the
  others' tags have only names.
- The still picture is the seventh birthday, with the marks made by then.
- A guessed height can win the crown, even from a measured one.
- There's no largest family.
- The eldest stands back to back with the youngest, nearest the doorframe, then the next eldest with
  the next youngest, and so on. An odd one out stands alone at the end. Birth dates decide who's
  eldest, and a bare year counts as 1 January.
- The crown hops once a birthday's marks are made. Until then, last year's winner keeps it, even if
  they're overtaken between birthdays.
- In a tie, the crown stays with its wearer if they're in it, and otherwise goes to whoever stands
  nearest the doorframe.
- Every third year, a runner-up within 3 cm of the crown tries tiptoe. It never affects a mark or
  the crown.
- A crowd of tags spreads evenly both ways: the tag that's moved furthest up goes as far as the one
  that's moved furthest down.
- As the children grow, the tags slide in their old order, and trade places at once at the end.
- On a missed birthday, a child's tag says "no mark", and no height is shown.
- When the headline moves on, even to "grown", the tags keep their names, but their heights and
  "no mark" are blank until the next measuring.
- Heights are rounded to the millimeter, halves up. They're shown in centimeters, or with `--inches`
  to the nearest eighth of an inch, as `4' 0⅞"`. One that's accepted is drawn as it's given, even if
  it's less than an earlier one.
- The refusal of a birth, an age, a date or a height gives its line, and quotes the whole word as it
  was typed, with any control characters escaped. For a repeated age, that's the second word. A comma
  ends a word, so of `7:120,5` it's the `5` that's quoted.
- A tag always has the whole name. The copy up the post may be shortened.
- Under the feet, a name that doesn't fit at the smallest size is broken onto two lines, at a space,
  with as many words as fit on the first. Only a line that still doesn't fit is shortened. The
  picture is then one line taller, and everyone's year moves down.
- A name with no space is broken by the same rules after a hyphen, which stays on the first line.
  That's `-` or the typographic U+2010, but not a dash, a non-breaking hyphen or one that ends the
  name.
- A name is stretched or squeezed to fit its room if it has symbols, or a script other than Latin,
  Greek, Cyrillic, Hebrew, Chinese, Japanese or Korean. So is one with a rare letter of those.
- An age isn't written beside a birthday's mark that's very close to an earlier birthday's of the
  same child's. A tick between birthdays never crowds it out.
- Every grown-up ducks through the doorway, even where there's room to spare. It's always high enough
  for the toddlers to walk through upright, even in a family whose heights shrink.
- A `--door` is too low if it's under two thirds of anyone's height at eighteen, which is how they
  stand bent double, or under 110% of anyone's at one, who has a hand in the air. Guessed heights
  count, and heights at other ages don't.
- A door's height needs no unit, however low it is. Its refusal quotes the word as it was typed, with
  any control characters escaped, and gives heights in centimeters, even with `--inches`.
- With `--door`, the opening keeps its width, and the frame rises to leave at least 24 cm of transom
  above the beam. The headline and the garlands go up with it.
- An invented family has four to six people. Grandmother wins the crown at seven, at least 5 cm
  taller than her grandson, and the crown changes heads at least six times.
- The same family and seed always make the same picture.
- The picture is never saved or printed into the family's file, even if that's standard input or
  standard output. A pipe hides which file it came from, and a shell's `>` empties the file before
  the program starts. If the two can't be compared, printing goes ahead, and `-o` is refused.
- `-o /dev/stdout` is printing, and so is `/dev/stderr`, by those names or as descriptors 1 and 2 in
  `/dev/fd` and `/proc/self/fd`. So it can add to a file that isn't a picture after a shell's `>>`,
  or write over one after `1<>`, as printing can.
