#!/usr/bin/env python3
"""Has Chromium paint the built program's picture, and looks at the blended inks and the wall."""
import re, struct, zlib
from harness import picture_of, screenshot, skip_without_chromium

skip_without_chromium()

svg = picture_of("Rosa, 1951, 7:123.5, dress\nKit, 2016, 7:119\n")
WIDTH, HEIGHT = 900, 800
PAPER, PASSAGE = "#f7eed8", "#fbe6a8"
rosa, kit = (re.search(f"id='child-{place}' fill='(#\\w+)'", svg).group(1) for place in (0, 1))
view_left, _, view_width, _ = map(int, re.search("viewBox='(.*?)'", svg).group(1).split())
door_left, door_width = map(int, re.search(f"d='M(\\d+) 0V-\\d+h(\\d+)V0Z' fill='{PASSAGE}'", svg).groups())
wall = door_left + door_width


def pixels_of(png):
    """Returns (column, color) for each pixel."""
    width, height, depth, kind = struct.unpack(">IIBB", png[16:26])
    assert depth == 8 and kind in (2, 6)
    step, at, packed = 3 if kind == 2 else 4, 8, b""
    while at < len(png):
        size, name = struct.unpack(">I4s", png[at:at + 8])
        packed += png[at + 8:at + 8 + size] if name == b"IDAT" else b""
        at += size + 12
    data, stride, pixels = zlib.decompress(packed), width * step + 1, []
    above = bytearray(width * step + step)
    for start in range(0, height * stride, stride):
        method, row = data[start], bytearray(step) + data[start + 1:start + stride]
        for i in range(step, len(row)):
            a, b, c = row[i - step], above[i], above[i - step]
            if method == 4:
                guess = min((a, b, c), key=lambda near: abs(a + b - c - near))
            else:
                guess = (0, a, b, (a + b) // 2)[method]
            row[i] = (row[i] + guess) % 256
        pixels += [(x, tuple(row[(x + 1) * step:(x + 1) * step + 3])) for x in range(width)]
        above = row
    return pixels


def painted_when(condition):
    """Paints the first moment at which a condition in JavaScript holds."""
    script = f"""
      const svg = document.querySelector('svg');
      const x = id => svg.getCTM().inverse().multiply(svg.getElementById(id).getCTM()).e;
      const shows = id => getComputedStyle(svg.getElementById(id).parentNode).opacity == 1;
      svg.pauseAnimations();
      for (let tick = 0; tick < 2000 && !({condition}); tick++) svg.setCurrentTime(tick * 0.08);
    """
    return pixels_of(screenshot(script, f"<style>svg {{ width: {WIDTH}px }}</style>{svg}", WIDTH, HEIGHT))


def printed_in(pixels, *inks):
    """Returns the picture's x for each pixel that has these inks, one over another."""
    color = [255.0] * 3
    for ink in inks:
        color = [have * part / 255 for have, part in zip(color, bytes.fromhex(ink[1:]))]
    near = {found for found in {found for _, found in pixels} if all(abs(a - b) <= 2 for a, b in zip(found, color))}
    return [view_left + x * view_width / WIDTH for x, found in pixels if found in near]


# At seven, each has their own ink, and there's a third color where their backs meet.
at_seven = painted_when("shows('mark-0-7')")
assert len(printed_in(at_seven, PAPER, rosa)) > 2000 and len(printed_in(at_seven, PAPER, kit)) > 2000
assert len(printed_in(at_seven, PAPER, rosa, kit)) > 500

# Halfway through the door, Rosa shows in the passage, and not on the wall beyond it.
leaving = painted_when(f"x('child-0-head') > {wall + 300}")
assert len(printed_in(leaving, PASSAGE, rosa)) > 500
assert max(printed_in(leaving, PAPER, rosa), default=0) < wall

# The grown-ups are switched on and off by a group of their own, which mustn't stop them blending.
passing = painted_when("shows('leader-0') && x('leader-0-head') < x('child-1-head')")
assert len(printed_in(passing, PAPER, rosa, kit)) > 500
