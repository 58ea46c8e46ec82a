#!/usr/bin/env python3
"""Packs 900 icons with the built program, $PROGRAM, and rebuilds each one as README.md says to.

It reads and writes PNG by itself, so it shares no code with the program.
"""
import json
import os
import random
import struct
import subprocess
import zlib

CLEAR = bytes(4)
SIDE, PADDING = 384, 2


def write_png(path, rows):
    def chunk(kind, data):
        return struct.pack(">I", len(data)) + kind + data + struct.pack(">I", zlib.crc32(kind + data))

    header = struct.pack(">IIBBBBB", len(rows[0]), len(rows), 8, 6, 0, 0, 0)
    data = zlib.compress(b"".join(b"\0" + b"".join(row) for row in rows))
    with open(path, "wb") as file:
        file.write(b"\x89PNG\r\n\x1a\n" + chunk(b"IHDR", header) + chunk(b"IDAT", data) + chunk(b"IEND", b""))


def read_png(path):
    with open(path, "rb") as file:
        contents = file.read()
    width, height, *kind = struct.unpack(">IIBBBBB", contents[16:29])
    assert kind == [8, 6, 0, 0, 0]

    at, data = 8, b""
    while at < len(contents):
        size = int.from_bytes(contents[at:at + 4], "big")
        if contents[at + 4:at + 8] == b"IDAT":
            data += contents[at + 8:at + 8 + size]
        at += size + 12

    data, stride = zlib.decompress(data), 4 * width + 1
    rows, above = [], bytes(4 * width + 4)
    for y in range(height):
        method, line = data[y * stride], bytearray(CLEAR + data[y * stride + 1:(y + 1) * stride])
        for i in range(4, len(line)):
            a, b, c = line[i - 4], above[i], above[i - 4]
            paeth = min(a, b, c, key=lambda near: abs(a + b - c - near)) if method == 4 else 0
            line[i] = (line[i] + (0, a, b, (a + b) // 2, paeth)[method]) % 256
        rows.append([bytes(line[i:i + 4]) for i in range(4, len(line), 4)])
        above = line
    return rows


def make_icons(rng):
    pictures = []
    for _ in range(750):
        width, height = rng.choice([(16, 16), (24, 24), (rng.randint(1, 60), rng.randint(1, 40))])
        pictures.append([[rng.randbytes(3) + bytes([rng.randint(1, 255)]) for _ in range(width)]
                         for _ in range(height)])

    icons = {}
    for i, rows in enumerate(pictures + rng.choices(pictures, k=150)):
        left, top, right, bottom = (rng.randint(0, 5) for _ in range(4))
        rows = [[CLEAR] * left + row + [CLEAR] * right for row in rows]
        blank = [[CLEAR] * len(rows[0])]
        icons[f"icon {i}.png"] = blank * top + rows + blank * bottom
    return icons


def rebuild(frame, sheet):
    area = frame["area"]
    part = [row[area["x"]:area["x"] + area["width"]] for row in sheet[area["y"]:area["y"] + area["height"]]]
    if frame["turned"]:
        part = list(zip(*part))[::-1]
    icon = [[CLEAR] * frame["width"] for _ in range(frame["height"])]
    for y, row in enumerate(part):
        icon[frame["top"] + y][frame["left"]:frame["left"] + len(row)] = row
    return icon


def is_padded(area, sheet):
    columns = range(area["x"], area["x"] + area["width"])
    rows = range(area["y"], area["y"] + area["height"])
    return all(x >= 0 and y >= 0 and (x in columns and y in rows or sheet[y][x] == CLEAR)
               for y in range(rows.start - PADDING, rows.stop + PADDING)
               for x in range(columns.start - PADDING, columns.stop + PADDING))


rng = random.Random(1)
icons = make_icons(rng)
os.mkdir("icons")
for name, rows in icons.items():
    write_png(f"icons/{name}", rows)

names = rng.sample(list(icons), 400)
marks = {"upright": names[100:], "groups": {f"group {i}": names[i * 20:i * 20 + 20] for i in range(8)}}
with open("marks.json", "w") as file:
    json.dump(marks, file)

subprocess.run([os.environ["PROGRAM"], "icons", "out", "--rotate", "--marks", "marks.json",
                f"--width={SIDE}", f"--height={SIDE}", f"--padding={PADDING}"], check=True)

with open("out/coordinates.json") as file:
    coordinates = json.load(file)
sheets = [read_png(f"out/{sheet['file']}") for sheet in coordinates["sheets"]]
frames = {frame["name"]: frame for frame in coordinates["icons"]}

for sheet, listed in zip(sheets, coordinates["sheets"]):
    assert len(sheet[0]) == listed["width"] <= SIDE and len(sheet) == listed["height"] <= SIDE
assert frames.keys() == icons.keys()
for name, frame in frames.items():
    assert rebuild(frame, sheets[frame["sheet"]]) == icons[name], name
    assert is_padded(frame["area"], sheets[frame["sheet"]]), name

assert any(frame["turned"] for frame in frames.values())
assert not any(frames[name]["turned"] for name in marks["upright"])
for members in marks["groups"].values():
    assert len({frames[name]["sheet"] for name in members}) == 1

# Each picture is stored once, and on as few sheets as their area allows.
stored = {(frame["sheet"], *frame["area"].values()) for frame in frames.values()}
assert len(stored) == 750
needed = sum((width + PADDING) * (height + PADDING) for *_, width, height in stored)
assert len(sheets) == -(-needed // (SIDE - PADDING) ** 2)
