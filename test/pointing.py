#!/usr/bin/env python3
"""Points at the marks in Chromium, all round the loop, and reads the hover text that it would show."""
from harness import evaluated, picture_of, skip_without_chromium

skip_without_chromium()

# A millimeter is four pixels, since Chromium may round the pointer's place to a pixel.
POINT = """
const svg = document.querySelector('svg'), wrong = [], answered = new Set();
svg.pauseAnimations();
svg.style.width = 4 * svg.viewBox.baseVal.width + 'px';
const hoverText = element =>
  element == svg ? null : element.querySelector(':scope > title')?.textContent ?? hoverText(element.parentNode);
const under = (x, y) => {
  scrollTo(4 * (x - svg.viewBox.baseVal.x) - 100, 4 * (y - svg.viewBox.baseVal.y) - 100);
  const spot = new DOMPoint(x, y).matrixTransform(svg.getScreenCTM());
  return document.elementFromPoint(spot.x, spot.y);
};
const opacity = element => element == svg ? 1 : getComputedStyle(element).opacity * opacity(element.parentNode);
const marks = [...svg.querySelectorAll('[id^=mark-]')].map(path => ({path, box: path.getBBox(), words: hoverText(path)}));
const distance = ({box}, x, y) => Math.hypot(Math.max(box.x - x, 0, x - box.x - box.width), y - box.y);

// Each moment is halfway between two ticks, so some are partway through a fade.
for (let time = 0.04; time < svg.querySelector('animate').getSimpleDuration(); time += 0.88) {
  svg.setCurrentTime(time);
  const made = marks.filter(mark => opacity(mark.path) > 0);
  for (const {box} of marks) for (const along of [0.1, 0.8]) for (const up of [0, 6]) {
    const x = box.x + along * box.width, y = box.y - up, element = under(x, y), answer = hoverText(element);
    const within = reach => made.filter(mark => distance(mark, x, y) < reach).map(mark => mark.words);

    // At the very edge of a line or a band, what's on either side will do.
    const allowed = element.closest('#pencil, #crown') ? [null]
      : within(1.5).length ? within(2.5)
      : within(8).length ? within(9)
      : [null, ...within(9)];
    if (!allowed.includes(answer)) wrong.push({time, x, y, answer, allowed});
    if (answer) answered.add(answer);
  }
}
return {wrong, silent: marks.map(mark => mark.words).filter(words => !answered.has(words))};
"""

FAMILIES = [
    "Kit, 2017, 7:119 7y1m:119.5 12:150",
    "Rosa, 1951, 7:123.5 16:163 17:163.5 18:164",
    "Ann, 1950, 1:76.2 7:120 7y1m:120.6 7y2m:120.7\nBo, 1980, 1:76 7y1m:120\nCy, 2015, 1:76.1 7:120.5 8:120.6",
]
for family in FAMILIES:
    found = evaluated(POINT, picture_of(family))
    assert not found["wrong"], f"{len(found['wrong'])} wrong answers for {family!r}, like {found['wrong'][0]}"
    assert not found["silent"], found["silent"]
