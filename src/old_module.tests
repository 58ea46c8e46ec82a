// These tests call the real C code.

type Small = Int where 1 <= it <= 6
type Padding = Int where 0 <= it <= 2

test "trimming keeps just the visible pixels" (width: Small, height: Small, dots: [(u8, u8)]) {
  visible = dots.map(((x, y)) => (Int(x) % width, Int(y) % height))
  var pixels = List.filled(width * height, u32(0xffff_ff00))  // White, but transparent.
  for (x, y) in visible { pixels[y * width + x] = 0x0000_0001 }

  columns = visible.map(dot => dot.0)
  rows = visible.map(dot => dot.1)
  kept = OldModule.trim(pixels, width, height)
  expect kept.x == (columns.min() else 0) and kept.x + kept.width - 1 == (columns.max() else 0)
  expect kept.y == (rows.min() else 0) and kept.y + kept.height - 1 == (rows.max() else 0)
}

test "boxes fill a shelf, then the shelf below, then another sheet" {
  extents =
    [(4, 2), (4, 5), (3, 3), (8, 2), (3, 2)].map(((width, height)) => Extent { width, height })
  placements = OldModule.shelve(extents, SheetSpec { width: 10, height: 10, padding: 1 })
  expect placements == [
    Placement { sheet: 0, x: 1, y: 7 },
    Placement { sheet: 0, x: 1, y: 1 },
    Placement { sheet: 0, x: 6, y: 1 },
    Placement { sheet: 1, x: 1, y: 1 },
    Placement { sheet: 1, x: 1, y: 4 },
  ]
}

test "a box has to fit with its padding" {
  spec = SheetSpec { width: 10, height: 8, padding: 1 }
  expect OldModule.shelve([Extent { width: 8, height: 6 }], spec)
    == [Placement { sheet: 0, x: 1, y: 1 }]
  expect OldModule.shelve([Extent { width: 9, height: 6 }], spec) is none
  expect OldModule.shelve([Extent { width: 8, height: 7 }], spec) is none
  expect OldModule.shelve([], spec) == []
}

test "shelved boxes keep their padding" (sizes: [(Small, Small)], padding: Padding) {
  extents = sizes.map(((width, height)) => Extent { width, height })
  placements = OldModule.shelve(extents, SheetSpec { width: 14, height: 12, padding })
    else panic("every box fits")

  // Neighbors may share their padding, so each box owns only what's on its right and below it.
  var owned = Set<(Int, Int, Int)>()
  for i, at in placements {
    expect at.x >= padding and at.y >= padding
    for y in at.y..at.y + extents[i].height + padding {
      for x in at.x..at.x + extents[i].width + padding {
        expect x < 14 and y < 12 and not owned.has((at.sheet, x, y))
        owned.add((at.sheet, x, y))
      }
    }
  }
}
