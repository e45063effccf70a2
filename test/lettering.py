#!/usr/bin/env python3
"""Has Chromium set odd names in its real fonts, and checks that each copy keeps to its own room."""
import re, unicodedata
from harness import evaluated, picture_of, skip_without_chromium

skip_without_chromium()


def still_picture(name):
    """Draws someone alone, so that no longer name can make their tag wider."""
    return re.sub("<animate[^>]*>", "", picture_of(f"{name}, 1950, 1:75 7:128.8"))


def widest_of_each_kind():
    """Returns the widest character of each category, and for letters, of each script too."""
    codes = [*range(0x21, 0x3400), *range(0xA000, 0xAC10), *range(0xF900, 0xFFFD), *range(0x1D400, 0x1FB00)]
    chars = [c for c in map(chr, codes) if unicodedata.category(c)[0] in "LMNPS" and c != ","]
    widths = evaluated(f"""
      const pen = document.createElement('canvas').getContext('2d');
      pen.font = 'bold 100px Georgia, Liberation Serif, serif';
      return {list(map(ord, chars))}.map(code => pen.measureText('a' + String.fromCodePoint(code)).width);
    """)
    widest = {}
    for _, char in sorted(zip(widths, chars)):
        category = unicodedata.category(char)
        script = unicodedata.name(char, "?").split()[0] if category in ("Lu", "Ll", "Lo") else ""
        widest[category, script] = char
    return list(widest.values())


MEASURE = """return [...document.querySelectorAll('svg')].map(svg => {
  const end = text => text.getBBox().x + text.getBBox().width;
  const [tag, reading] = svg.querySelector('#tag-0-7').parentNode.querySelectorAll('text');
  return {
    name: tag.textContent, before_reading: reading.getBBox().x - end(tag),
    up_the_post: 40 + end(svg.querySelector('text[transform]')),
    from_back: 24 + Math.max(...[...svg.querySelectorAll('g[text-anchor] > text')].map(end)),
  };
})"""

names = ["Ann ❤️❤️❤️❤️❤️", "Ann 1️⃣2️⃣3️⃣4️⃣", "ᙱᙲᙳᙴ", "Grandma ᙱᙲᙳᙴᙱᙲᙳᙴ", "ᙱᙲᙳᙴᙱᙲᙳᙴ Margaret"]
names += ["A" + char * 20 for char in widest_of_each_kind() + list("Wmœшщω…")]

# Chromium rounds a glyph's box out to whole pixels, so a pixel has to be well under a millimeter.
ENLARGED = "<style>svg { width: 16000px }</style>"

measured = evaluated(MEASURE, ENLARGED + "".join(map(still_picture, names)))
assert [each["name"] for each in measured] == names

# A name stops before the height on its tag, below the first mark, and by halfway to the next pair.
spilled = [
    each for each in measured
    if not (each["before_reading"] > 0 and each["up_the_post"] < 750 - 20 and each["from_back"] <= 780 / 2)
]
assert not spilled, f"{len(spilled)} of {len(names)} names spill: {spilled}"
