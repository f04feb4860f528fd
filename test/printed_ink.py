#!/usr/bin/env python3
"""Checks that every arc, cross and radius on Planet's first sheet stands out from the paper.

A page test can't read an SVG's pixels, so this has `stet eval` take a picture, and reads that.
"""
import ast
import json
import math
import struct
import subprocess
import zlib

PIXEL_RATIO = 3.0

# The lightness of ink is under this, out of 255. The spokes are too faint to count.
INK = 140
PAPER = 240

# These give the boxes of the sheet and its labels, and each arc's needle, radius and places.
STEPS = f"""
tab = open_tab("/")
tab.click("By hand")
tab.click("Compass template")
tab.set_printing(true)
tab.resize(740, 1300, pixel_ratio: {PIXEL_RATIO})
tab.screenshot("printed_sheet")
boxes = tab.bounding_boxes(css(".sheet:first-child, .sheet:first-child .radius"))
etched = plate.etch(examples.Example.planet.drawing(), settings.Settings(:by_hand, :exact))
sheet = template.Template(etched).sheets[0]
(boxes.map(it => (it.x, it.y, it.width, it.height)), sheet.arcs.map(arc => (
  (arc.center().x, arc.center().y), arc.radius(), arc.spans
  .flat_map(span => List.filled_by(span.last - span.first + 1, i => span.first + i))
  .map(notch => (arc.place_at(F64(notch)).x, arc.place_at(F64(notch)).y)))))
"""


def take_picture():
    line = STEPS.strip().replace("\n  ", "").replace("\n", "; ")
    command = ["stet", "eval", "--json", "site/src/sheet_view.stet", line]
    report = json.loads(subprocess.run(command, stdout=subprocess.PIPE).stdout)
    assert report["ok"], report
    return ast.literal_eval(report["lines"][0]["cases"][0]["results"][-1])


def predict(kind, left, up, up_left):
    """What one of PNG's five filters expects a byte to be."""
    if kind == 4:
        return min((left, up, up_left), key=lambda byte: abs(left + up - up_left - byte))
    return (0, left, up, (left + up) // 2)[kind]


def read_greens(path):
    """Each row of a PNG as its pixels' green, which is most of what makes a color look light."""
    with open(path, "rb") as file:
        png = file.read()

    width, height, *form = struct.unpack(">IIBBBBB", png[16:29])
    assert form == [8, 2, 0, 0, 0], "only plain 8-bit RGB is understood"
    packed, at = b"", 8
    while at < len(png):
        size, kind = struct.unpack(">I4s", png[at : at + 8])
        if kind == b"IDAT":
            packed += png[at + 8 : at + 8 + size]
        at += size + 12

    # A row is its filter's kind, and then each pixel's red, green and blue. The filters take there
    # to be zeros above the picture and on its left.
    filtered, stride = zlib.decompress(packed), 1 + 3 * width
    rows, above = [], bytearray(1 + width)
    for start in range(0, height * stride, stride):
        kind, row = filtered[start], bytearray(1) + filtered[start + 2 : start + stride : 3]
        for i in range(1, len(row)):
            row[i] = (row[i] + predict(kind, row[i - 1], above[i], above[i - 1])) % 256
        rows.append(row[1:])
        above = row

    return rows


(paper, *labels), arcs = take_picture()
greens = read_greens("tmp/screenshots/printed_sheet.png")

# This follows the sheet's viewBox. Chromium starts an SVG on a whole pixel.
scale = paper[2] / 1800
plate_left, plate_top = round(paper[0]) + 100 * scale, round(paper[1]) + 560 * scale


def lightness(x, y):
    """Takes a place in plate units, as the functions below do."""
    row = greens[int((plate_top + y * scale) * PIXEL_RATIO)]
    return row[int((plate_left + x * scale) * PIXEL_RATIO)]


def places_within(left, top, width, height):
    return [(left + x, top + y) for x in range(int(width)) for y in range(int(height))]


def has_ink_near(x, y):
    """A line is only two pixels wide, so this looks just beside the place too."""
    return any(lightness(*place) < INK for place in places_within(x - 1, y - 1, 3, 3))


def is_near_a_line(place):
    """Whether ink at a place could be a cross's or an arc's."""
    gaps = [(math.dist(place, needle), radius) for needle, radius, _ in arcs]
    return any(gap < 10 or abs(gap - radius) < 3 for gap, radius in gaps)


assert len(arcs) == len(labels) == 80
assert all(lightness(*place) > PAPER for place in places_within(10, 10, 80, 80)), "dark paper"
for (x, y), _, places in arcs:
    assert places and all(has_ink_near(*place) for place in places), f"faint arc round {x, y}"
    arms = [(x - 5, y), (x + 5, y), (x, y - 5), (x, y + 5)]
    assert all(has_ink_near(*arm) for arm in arms), f"faint cross at {x, y}"

for left, top, width, height in labels:
    x, y = (left - plate_left) / scale, (top - plate_top) / scale
    inked = [it for it in places_within(x, y, width / scale, height / scale) if lightness(*it) < INK]
    assert not all(is_near_a_line(place) for place in inked), f"faint radius at {x:.0f}, {y:.0f}"
