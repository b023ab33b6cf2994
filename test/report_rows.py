#!/usr/bin/env python3
"""Pointing at a row of a report draws nothing outside it.

A page test can only read a canvas's colors, so this has `stet eval` take pictures, and reads those.
"""
import re
import struct
import subprocess
import sys
import zlib

# A report's rows are cards at 320 and 1,000, where the panel is narrow, and a table's at the rest.
WIDTHS = [320, 740, 1000, 1200, 1300, 1920]
PAPER = bytes([0xFF, 0xFA, 0xF0])
ROWS = {"dock": ".docks tbody tr:nth-child(5)", "van": ".vans tbody tr:nth-child(1)"}

PHOTOGRAPH = """
fn photograph(width: Int, row: Str, name: Str) -> Text {
  tab = open_tab("/")
  tab.resize(width, 720)
  try_a_week(tab)
  expect tab.has_text(css(".headline"), "4,152 got one")
  expect tab.has_text(css(".headline"), "With no vans, 3,301 would have.")
  tab.hover(css(row))
  expect tab.count(css("tr:hover")) == 1
  tab.screenshot("{name}-pointed")
  tab.point_at(css("canvas"), 2.0, 2.0)
  tab.screenshot("{name}-plain")
  box = tab.bounding_box(css(row))
  "{name} is at {box.x} {box.y} {box.x + box.width} {box.y + box.height}"
}
"""


def photograph(widths):
    """Returns each picture's name, with the pixels that its row covers."""
    calls = [
        f'photograph({width}, "{row}", "{kind}-row-{width}")'
        for width in widths
        for kind, row in ROWS.items()
    ]
    run = subprocess.run(
        ["stet", "eval", "site/src/panel/account_tables.tests"],
        input=PHOTOGRAPH + "\n".join(calls),
        capture_output=True,
        text=True,
    )
    found = re.findall(r'"([\w-]+) is at ([\d. ]+)"', run.stdout)
    if len(found) != len(calls):
        sys.exit(f"The pictures weren't all taken:\n{run.stdout}{run.stderr}")
    return [(name, [round(float(edge)) for edge in box.split()]) for name, box in found]


def read_picture(name, columns):
    """Returns the first `columns` pixels of each line of a PNG file."""
    with open(f"tmp/screenshots/{name}.png", "rb") as file:
        png = file.read()
    width, height, _, kind = struct.unpack(">IIBB", png[16:26])
    size = {2: 3, 6: 4}[kind]
    packed, at = b"", 8
    while at < len(png):
        (length,) = struct.unpack(">I", png[at : at + 4])
        if png[at + 4 : at + 8] == b"IDAT":
            packed += png[at + 8 : at + 8 + length]
        at += length + 12

    data, stride, kept = zlib.decompress(packed), width * size + 1, min(columns, width) * size
    lines, above = [], bytes(size + kept)
    for start in range(0, height * stride, stride):
        line = bytearray(size) + data[start + 1 : start + 1 + kept]
        for k in range(size, len(line)):
            line[k] = (line[k] + predict(data[start], line[k - size], above[k], above[k - size])) % 256
        lines.append([bytes(line[k : k + 3]) for k in range(size, len(line), size)])
        above = line
    return lines


def predict(method, left, up, corner):
    if method == 4:
        return min((left, up, corner), key=lambda guess: abs(left + up - corner - guess))
    return (0, left, up, (left + up) // 2)[method]


def outside(lines, left, top, right, bottom):
    return lines[:top] + [line[:left] + line[right:] for line in lines[top:bottom]] + lines[bottom:]


faults = []
for name, (left, top, right, bottom) in photograph(WIDTHS):
    pointed, plain = (read_picture(f"{name}-{how}", right + 16) for how in ["pointed", "plain"])
    if outside(pointed, left, top, right, bottom) != outside(plain, left, top, right, bottom):
        faults.append(f"{name}: pointing at the row changes what's outside it")
    if any(set(line[left - 16 : left] + line[right:]) != {PAPER} for line in pointed[top:bottom]):
        faults.append(f"{name}: the panel isn't plain beside the row's ends")

sys.exit("\n".join(faults) or 0)
