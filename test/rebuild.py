#!/usr/bin/env python3
"""Packs icons with the built program, $PROGRAM, and rebuilds each one as README.md says to.

It reads and writes PNG by itself, and has its own model of the old module, so it shares no code
with the program.
"""
import json
import os
import random
import shutil
import struct
import subprocess
import zlib

CLEAR = bytes(4)


def write_png(path, rows):
    def chunk(kind, data):
        return struct.pack(">I", len(data)) + kind + data + struct.pack(">I", zlib.crc32(kind + data))

    header = struct.pack(">IIBBBBB", len(rows[0]), len(rows), 8, 6, 0, 0, 0)
    data = zlib.compress(b"".join(b"\0" + b"".join(row) for row in rows))
    with open(path, "wb") as file:
        file.write(b"\x89PNG\r\n\x1a\n" + chunk(b"IHDR", header) + chunk(b"IDAT", data) + chunk(b"IEND", b""))


def read_png(path):
    with open(path, "rb") as file:
        contents = file.read()
    width, height, *kind = struct.unpack(">IIBBBBB", contents[16:29])
    assert kind == [8, 6, 0, 0, 0]

    at, data = 8, b""
    while at < len(contents):
        size = int.from_bytes(contents[at:at + 4], "big")
        if contents[at + 4:at + 8] == b"IDAT":
            data += contents[at + 8:at + 8 + size]
        at += size + 12

    data, stride = zlib.decompress(data), 4 * width + 1
    rows, above = [], bytes(4 * width + 4)
    for y in range(height):
        method, line = data[y * stride], bytearray(CLEAR + data[y * stride + 1:(y + 1) * stride])
        for i in range(4, len(line)):
            a, b, c = line[i - 4], above[i], above[i - 4]
            paeth = min(a, b, c, key=lambda near: abs(a + b - c - near)) if method == 4 else 0
            line[i] = (line[i] + (0, a, b, (a + b) // 2, paeth)[method]) % 256
        rows.append([bytes(line[i:i + 4]) for i in range(4, len(line), 4)])
        above = line
    return rows


def noise(rng, width, height):
    return [[rng.randbytes(3) + bytes([rng.randint(1, 255)]) for _ in range(width)] for _ in range(height)]


def with_border(rng, rows):
    left, top, right, bottom = (rng.randint(0, 5) for _ in range(4))
    rows = [[CLEAR] * left + row + [CLEAR] * right for row in rows]
    blank = [[CLEAR] * len(rows[0])]
    return blank * top + rows + blank * bottom


def rebuild(frame, sheet):
    area = frame["area"]
    part = [row[area["x"]:area["x"] + area["width"]] for row in sheet[area["y"]:area["y"] + area["height"]]]
    if frame["turned"]:
        part = list(zip(*part))[::-1]
    icon = [[CLEAR] * frame["width"] for _ in range(frame["height"])]
    for y, row in enumerate(part):
        icon[frame["top"] + y][frame["left"]:frame["left"] + len(row)] = row
    return icon


def is_padded(area, sheet, padding):
    columns = range(area["x"], area["x"] + area["width"])
    rows = range(area["y"], area["y"] + area["height"])
    return all(x >= 0 and y >= 0 and (x in columns and y in rows or sheet[y][x] == CLEAR)
               for y in range(rows.start - padding, rows.stop + padding)
               for x in range(columns.start - padding, columns.stop + padding))


def shelve(pictures, width, height, padding):
    """Returns the sheet, x and y that legacy/shelves.h describes for each picture."""
    places, sheet, x, y, below = {}, 0, padding, padding, padding
    for name in sorted(pictures, key=lambda name: (-len(pictures[name]), name)):
        across, down = len(pictures[name][0]) + padding, len(pictures[name]) + padding
        if x + across > width:
            x, y = padding, below
        if y + down > height:
            sheet, y, below = sheet + 1, padding, padding
        places[name] = (sheet, x, y)
        x, below = x + across, max(below, y + down)
    return places


def pack(icons, marks, width, height, padding, *options):
    """Packs the icons, and checks the rules that both versions keep.

    Returns the summary, the number of sheets, and the coordinates of each icon.
    """
    shutil.rmtree("icons", ignore_errors=True)
    os.mkdir("icons")
    for name, rows in icons.items():
        write_png(f"icons/{name}", rows)
    with open("marks.json", "w") as file:
        json.dump(marks, file)

    summary = subprocess.check_output(
        [os.environ["PROGRAM"], "icons", "out", "--marks", "marks.json", *options,
         f"--width={width}", f"--height={height}", f"--padding={padding}"], text=True)

    with open("out/coordinates.json") as file:
        coordinates = json.load(file)
    files = [sheet["file"] for sheet in coordinates["sheets"]]
    assert sorted(os.listdir("out")) == sorted(files + ["coordinates.json"])
    sheets = [read_png(f"out/{file}") for file in files]
    frames = {frame["name"]: frame for frame in coordinates["icons"]}

    for sheet, listed in zip(sheets, coordinates["sheets"]):
        assert len(sheet[0]) == listed["width"] <= width and len(sheet) == listed["height"] <= height
    assert frames.keys() == icons.keys()
    for name, frame in frames.items():
        assert rebuild(frame, sheets[frame["sheet"]]) == icons[name], name
        assert is_padded(frame["area"], sheets[frame["sheet"]], padding), name

    assert not any(frames[name]["turned"] for name in marks["upright"])
    for members in marks["groups"].values():
        assert len({frames[name]["sheet"] for name in members}) == 1
    return summary, len(sheets), frames


def check_new_packing(rng):
    side, padding = 384, 2
    distinct = [noise(rng, *rng.choice([(16, 16), (24, 24), (rng.randint(1, 60), rng.randint(1, 40))]))
                for _ in range(750)]
    pictures = {f"icon {i}.png": rows for i, rows in enumerate(distinct + rng.choices(distinct, k=150))}
    icons = {name: with_border(rng, rows) for name, rows in pictures.items()}
    names = rng.sample(list(icons), 400)
    marks = {"upright": names[100:], "groups": {f"group {i}": names[i * 20:i * 20 + 20] for i in range(8)}}

    summary, sheet_count, frames = pack(icons, marks, side, side, padding, "--rotate")
    old_count = 1 + max(sheet for sheet, _, _ in shelve(pictures, side, side, padding).values())
    assert f"Used the new packing. The old one needs {old_count} sheets" in summary, summary
    assert any(frame["turned"] for frame in frames.values())

    # Each picture is stored once, and on as few sheets as their area allows.
    stored = {(frame["sheet"], *frame["area"].values()) for frame in frames.values()}
    assert len(stored) == 750
    needed = sum((width + padding) * (height + padding) for *_, width, height in stored)
    assert sheet_count == -(-needed // (side - padding) ** 2) <= old_count


def check_old_packing(rng, padding, is_grouped):
    """Random jobs seldom suit shelves, so this one is made to.

    Two pictures fill a sheet each. Five blocks fill two shelves of a third, which no strategy of the
    new packer finds, and there's just room at the end for two thin twins and a blank.
    """
    unit = 16
    blocks = {f"block {i}.png": noise(rng, across * unit - padding, down * unit - padding)
              for i, (across, down) in enumerate([(4, 4), (7, 3), (3, 4), (2, 6), (4, 5)])}
    width, height = 10 * unit + padding + 3 * (1 + padding), 10 * unit + padding
    twin = noise(rng, 1, 2)
    pictures = blocks | {"twin a.png": twin, "twin b.png": twin, 'blank "é".png': [[CLEAR]]}
    pictures |= {f"full {i}.png": noise(rng, width - 2 * padding, height - 2 * padding) for i in range(2)}
    icons = {name: with_border(rng, rows) for name, rows in pictures.items()}
    marks = {"upright": list(blocks), "groups": {"blocks": list(blocks)} if is_grouped else {}}

    summary, sheet_count, frames = pack(icons, marks, width, height, padding, "--rotate")
    new_one = "can't place every icon" if is_grouped else "needs 4 sheets"
    assert summary == f"Packed 10 icons as 10 pictures on 3 sheets.\nUsed the old packing. The new one {new_one}.\n", summary
    assert sheet_count == 3 and not any(frame["turned"] for frame in frames.values())
    places = {name: (frame["sheet"], frame["area"]["x"], frame["area"]["y"]) for name, frame in frames.items()}
    assert places == shelve(pictures, width, height, padding)


# They all save in one folder, so each has to clear away the sheets of the one before.
rng = random.Random(1)
check_new_packing(rng)
for padding in [0, 1, 3]:
    for is_grouped in [False, True]:
        check_old_packing(rng, padding, is_grouped)
