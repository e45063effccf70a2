#!/usr/bin/env python3
"""Has Chromium lay out a crowded picture, and measures its heads, marks, tags, headline and names."""
from xml.dom import minidom
from harness import evaluated, picture_of, skip_without_chromium

# There are enough people for every hairstyle, and their marks crowd.
NAMES = ["Rosa", "WILHELMINA MAMMAW", "Zoë & <Jo>", "花子", "Женя", "Al", "Jean-Baptiste O'Hara",
         "Grandma Margaret", "Grandpa William"]
AGES = ["1", "7", "7y5m", "12", "17y10m", "18"]
TYPICAL = [750, 1215, 1240, 1500, 1696, 1700]
family = "".join(
    f"{name}, {1940 + 10 * i}, "
    + " ".join(f"{age}:{(height + 3 * i) / 10}" for age, height in zip(AGES, TYPICAL))
    + (", dress\n" if i < 4 else "\n")
    for i, name in enumerate(NAMES)
)
svg = picture_of(family)
minidom.parseString(svg)

skip_without_chromium()

MEASURE = """
const svg = document.querySelector('svg'), found = [];
svg.pauseAnimations();
const box = element => {
  const b = element.getBBox(), m = svg.getCTM().inverse().multiply(element.getCTM());
  const p = new DOMPoint(b.x, b.y).matrixTransform(m);
  const q = new DOMPoint(b.x + b.width, b.y + b.height).matrixTransform(m);
  return {left: Math.min(p.x, q.x), right: Math.max(p.x, q.x), top: -Math.min(p.y, q.y), bottom: -Math.max(p.y, q.y)};
};
for (const mark of svg.querySelectorAll('[id^=mark-]')) {
  const [, place, age] = mark.id.split('-');
  const fade = mark.parentNode.querySelector('animate');
  const drawn = fade.getAttribute('values').split(';').indexOf('1');
  svg.setCurrentTime(fade.getAttribute('keyTimes').split(';')[drawn] * fade.getSimpleDuration());
  const tag = svg.getElementById(`tag-${place}-${age}`);
  const [name, reading] = tag.parentNode.querySelectorAll('text');
  found.push({
    age, name: name.textContent, head: box(svg.getElementById(`child-${place}-head`)),
    mark: box(mark), tag: box(tag), name_box: box(name), reading: box(reading),
  });
}
const lanes = [...svg.querySelectorAll('text[transform]')].map(box);
const captions = [...svg.querySelectorAll('g[text-anchor][transform]')].map(caption => {
  const lines = [...caption.querySelectorAll(':scope > text')];
  return {
    name: lines.map(line => line.textContent).join(' '),
    boxes: [...lines, ...caption.querySelectorAll(':scope > path, :scope > g')].map(box),
  };
});
const room = box(svg.querySelector('[fill="url(#flecks)"]'));
const headlines = [...svg.querySelectorAll('text')].filter(text => /^Everyone| months$/.test(text.textContent)).map(box);
const bottom = -svg.viewBox.baseVal.y - svg.viewBox.baseVal.height;
return {found, lanes, captions, bottom, room, headlines};
"""
measured = evaluated(MEASURE, svg)
found, lanes, captions = measured["found"], measured["lanes"], measured["captions"]

assert len(found) == len(NAMES) * len(AGES), len(found)
for each in found:
    height = TYPICAL[AGES.index(each["age"])] + 3 * NAMES.index(each["name"])
    assert abs(each["mark"]["top"] - height) < 0.1, each
    assert abs(each["head"]["top"] - height) < 0.1, each
    name, reading, tag = each["name_box"], each["reading"], each["tag"]
    assert tag["left"] < name["left"] < name["right"] < reading["left"] < reading["right"] < tag["right"], each

# The longest headlines keep inside the room, and end before the tags begin.
assert len(measured["headlines"]) == 3, measured["headlines"]
for words in measured["headlines"]:
    assert measured["room"]["left"] < words["left"] < words["right"] < found[0]["tag"]["left"], words

# No name up the post touches another, and they stop below the marks.
assert len(lanes) == len(NAMES), lanes
lanes.sort(key=lambda name: name["left"])
assert all(one["right"] < other["left"] for one, other in zip(lanes, lanes[1:])), lanes
assert all(0 < name["bottom"] < name["top"] < TYPICAL[0] - 20 for name in lanes), lanes

# Under the feet, a name's lines, its rule and its years are stacked between the floor and the edge.
assert len(captions) == len(NAMES), captions
assert {"Grandma Margaret", "Grandpa William"} <= {caption["name"] for caption in captions}, captions
for caption in captions:
    levels = [-130] + [box[edge] for box in caption["boxes"] for edge in ("top", "bottom")] + [measured["bottom"]]
    assert levels == sorted(levels, reverse=True), caption

# And no caption touches another.
spans = sorted(
    (min(box["left"] for box in caption["boxes"]), max(box["right"] for box in caption["boxes"]))
    for caption in captions
)
assert all(one[1] < other[0] for one, other in zip(spans, spans[1:])), spans
