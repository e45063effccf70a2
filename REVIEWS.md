# Reviews

## 2027-01-06, at 26737e3
Three bugs, all small. None is in the heights, the marks or the saving.

### What I tried
- 1,500 random families, with months, dates, inches, extreme heights, and doors at and just under
  the lowest allowed. Marks, openings and refusals matched a separate model, and nothing panicked.
- Every half-millimeter tie, about forty spellings of a door, and names with markup, emoji, other
  scripts or 100,000 letters.
- Forty pictures without `--door`. They have the same bytes as in the build before it.
- Saving through links, `..`, descriptors, a pipe and a terminal, over a file that was replaced during
  the drawing, and piping the program into itself.
- Sixty people who were measured every month, with a door: 81 MB in 25 seconds.
- In Chromium, the tags at every tick, the lettering, and seven people going through their lowest
  door, also between ticks. They clear it by about 4 cm. Georgia and other browsers weren't available.

### Bugs
**1. When one child overtakes another, their tags slide to each other's heads.**

    Ann, 1950, 14:160 15:161
    Bo, 1980, 14:159 15:170
    Cy, 1985, 15:184
    Di, 2005, 15:185

Pause the picture at 35.3 seconds. It says "Everyone is fifteen", and Ann and Bo stand flat, at 161
and 170 cm.
- Right: Ann's tag is at 161 cm and Bo's at 170. NOTES.md says "A tag hangs level with its child's
  head, unless other tags or the floor are in the way", and there's room for both.
- Seen: Ann's tag is at 170.0 cm and Bo's at 161.0, so the names say that Ann is the taller. They
  rest there from 34.72 to 35.84 seconds, while Cy tries tiptoe, and then jump to the right places.
  In a year without tiptoe, the rest lasts 0.16 seconds. In examples/family.txt, at 39.85 seconds,
  Grandpa Joe (170 cm) has his tag below Nana Rosa's (162 cm) and Miriam's (166 cm).

**2. A comment isn't skipped where two files with byte order marks are joined.** Some Windows editors
save files that way, and each of these is a good family by itself.

    printf '\357\273\277Ann, 1950, 7:120\n' > a.txt
    printf '\357\273\277# Bo, 1951, 7:121\nCy, 1980, 7:119\n' > b.txt
    cat a.txt b.txt | tmp/main -

- Right: Ann and Cy are drawn, since README.md says that comments are skipped.
- Seen: exit 0, with a third child called "# Bo". If the comment is ordinary words, the family is
  refused with "expected a name, a birth year and heights".

**3. A refusal can ask for a door that isn't allowed.** It takes a toddler of over 182 cm, as when
`in` is typed for `cm`: `echo "Kit, 2017, 1:76in" | tmp/main - --door 275`.
- Right: it says that no door will do. README.md says "you're told the lowest that would do".
- Seen: "that's too low for this family, who need 291.1 cm to get through". Then `--door 291.1` is
  refused as out of range. Neither message points to Kit.

### For the owner to decide
- **A shell can still destroy the family's file,** as NOTES.md warns. `tmp/main f > f` empties it, and
  then says that the picture "would overwrite" it, as if it were safe. `cat f | tmp/main - >> f` adds
  the picture to it, and `tmp/main -o /dev/stdout 1<> f` writes over it, both with exit 0.
- **`-o` replaces any file that starts with `<svg`** without a word, even a drawing of your own.
- **Low doors are refused,** though the ticket allows them from 30 cm. The default invented family
  needs 121.9 cm. That's the open question in NOTES.md.
- **"Great-Grandma" and "Great-Grandpa" both become "Great-Gran…" under the feet.** In Liberation
  Serif they'd take 307 and 295 mm of the 365 that there are. Georgia may need more.
- **The pencil can cover a letter of the headline** in a small, tall family. With only
  `Bo, 1990, 17y11m:195`, it's over the "and" of "seventeen and 11 months".

## 2027-01-06, a second look, at 653512f
Two more bugs, both small, and both where marks are close. The code hasn't changed, so the three
above still stand.

### What I tried
- In Chromium, as a file of its own: hovering over the marks, close views of crowded marks, the walk
  out and back, and names that run right to left. There were no fonts for Thai or Indian scripts.
- Three families' painted pixels. The loop's seam doesn't show, the eleventh loop matches the first
  at seven, and with the animation taken out, the picture is the seventh birthday.
- 500 invented families, from seed -100 to 399. Each has four to six people, Grandmother wins at
  seven with 5 cm over her grandson, and the drawn crown changes heads six times or more.
- Sixty odd files (line endings, encodings, spreadsheet rows, repeats, mistyped heights and huge
  numbers) and 36 odd command lines. Nothing panicked, and each file's picture was well-formed XML.
- A save that fails partway, which keeps the old picture, and one over a private file, which keeps
  its permissions.

### Bugs
**1. Hovering over a mark can give the age and height of one that hasn't been made yet.**

    Kit, 2017, 7:119 7y1m:119.5 12:150

Pause the picture at 15 seconds. It says "Everyone is seven", and there's one mark on the post, with
a 7 beside it. Point at its dark line, a little left of the middle.
- Right: "Kit at 7, in 2024: 119.0 cm", since that's the mark under the pointer.
- Seen: the hovered title is "Kit at 7 and 1 month: 119.5 cm".
- It happens with only birthdays too. With `Rosa, 1951, 7:123.5 16:163 17:163.5 18:164`, at 33.5
  seconds, everyone is sixteen, and her newest mark gives "Rosa at 17, in 1968: 163.5 cm".
- Bare wood answers as well. At 3 seconds Kit has no marks, but the post at 150 cm gives "Kit at 12,
  in 2029: 150.0 cm".
- And a mark in plain view may not answer. With no arguments, at 21 seconds, the middle of Luz's mark
  at one gives nothing, though its ends do.

**2. A new mark paints out the pencil line of one that's within 6 mm.** That's a month's ordinary
growth, and README.md speaks of families who were measured every month.

    Kit, 2017, 7y1m:120 7y2m:120.6 7y3m:121.2 7y4m:121.8 7y5m:122.4

Pause at 35 seconds, and zoom in on the post.
- Right: five pencil lines. Rule 2 says "I get a mark for each age that I was measured at", and the
  lines are 4 mm thick, so there's room for all five.
- Seen: one line, at 122.4 cm, on a red patch. With six people who were measured every month, each
  column is a plain stripe from about five years up, with only the tips of the birthdays' lines
  showing. The ticks are all in the file, but can't be seen.

### For the owner to decide
- **Mending either bug changes the bytes of pictures without `--door`,** which rule 14 holds fixed.
- **Decimal inches are rounded twice.** With `--inches`, `7:48.8in` is shown as `4' 0⅞"`, though ¾ is
  nearer. Of the 460 tenths from 30.0 to 75.9, 37 miss. It follows from NOTES.md's rounding to the
  millimeter, but README.md says "the nearest eighth of an inch".
- **A birth year of two digits is believed.** With `Rosa, 51, 7:120` and `Kit, 17, 7:119`, Kit counts
  as the elder, and is seven "in 24", with no warning.
- **A person who's continued on a second line is drawn twice,** even with the same name and year.
  Each copy has only the marks on its own line.
- **Large pictures play jerkily.** In headless Chromium, at 1920 by 1080, six people play at 60 frames
  a second, twenty at 31 and sixty at 10. If they were measured every month, it's 16, 4 and 2, and
  the last takes 33 seconds to open. README.md doesn't mention that.
