# Reviews

## 2027-01-06, at 26737e3
Three bugs, all small. None is in the heights, the marks or the saving.

### What I tried
- 1,500 random families, with months, dates, inches, extreme heights, and doors at and just under
  the lowest allowed. Marks, openings and refusals matched a separate model, and nothing panicked.
- Every half-millimeter tie, about forty spellings of a door, and names with markup, emoji, other
  scripts or 100,000 letters.
- Forty pictures without `--door`. They have the same bytes as in the build before it.
- Saving through links, `..`, descriptors, a pipe and a terminal, over a file that was replaced during
  the drawing, and piping the program into itself.
- Sixty people who were measured every month, with a door: 81 MB in 25 seconds.
- In Chromium, the tags at every tick, the lettering, and seven people going through their lowest
  door, also between ticks. They clear it by about 4 cm. Georgia and other browsers weren't available.

### Bugs
**1. When one child overtakes another, their tags slide to each other's heads.**

    Ann, 1950, 14:160 15:161
    Bo, 1980, 14:159 15:170
    Cy, 1985, 15:184
    Di, 2005, 15:185

Pause the picture at 35.3 seconds. It says "Everyone is fifteen", and Ann and Bo stand flat, at 161
and 170 cm.
- Right: Ann's tag is at 161 cm and Bo's at 170. NOTES.md says "A tag hangs level with its child's
  head, unless other tags or the floor are in the way", and there's room for both.
- Seen: Ann's tag is at 170.0 cm and Bo's at 161.0, so the names say that Ann is the taller. They
  rest there from 34.72 to 35.84 seconds, while Cy tries tiptoe, and then jump to the right places.
  In a year without tiptoe, the rest lasts 0.16 seconds. In examples/family.txt, at 39.85 seconds,
  Grandpa Joe (170 cm) has his tag below Nana Rosa's (162 cm) and Miriam's (166 cm).

**2. A comment isn't skipped where two files with byte order marks are joined.** Some Windows editors
save files that way, and each of these is a good family by itself.

    printf '\357\273\277Ann, 1950, 7:120\n' > a.txt
    printf '\357\273\277# Bo, 1951, 7:121\nCy, 1980, 7:119\n' > b.txt
    cat a.txt b.txt | tmp/main -

- Right: Ann and Cy are drawn, since README.md says that comments are skipped.
- Seen: exit 0, with a third child called "# Bo". If the comment is ordinary words, the family is
  refused with "expected a name, a birth year and heights".

**3. A refusal can ask for a door that isn't allowed.** It takes a toddler of over 182 cm, as when
`in` is typed for `cm`: `echo "Kit, 2017, 1:76in" | tmp/main - --door 275`.
- Right: it says that no door will do. README.md says "you're told the lowest that would do".
- Seen: "that's too low for this family, who need 291.1 cm to get through". Then `--door 291.1` is
  refused as out of range. Neither message points to Kit.

### For the owner to decide
- **A shell can still destroy the family's file,** as NOTES.md warns. `tmp/main f > f` empties it, and
  then says that the picture "would overwrite" it, as if it were safe. `cat f | tmp/main - >> f` adds
  the picture to it, and `tmp/main -o /dev/stdout 1<> f` writes over it, both with exit 0.
- **`-o` replaces any file that starts with `<svg`** without a word, even a drawing of your own.
- **Low doors are refused,** though the ticket allows them from 30 cm. The default invented family
  needs 121.9 cm. That's the open question in NOTES.md.
- **"Great-Grandma" and "Great-Grandpa" both become "Great-Gran…" under the feet.** In Liberation
  Serif they'd take 307 and 295 mm of the 365 that there are. Georgia may need more.
- **The pencil can cover a letter of the headline** in a small, tall family. With only
  `Bo, 1990, 17y11m:195`, it's over the "and" of "seventeen and 11 months".
