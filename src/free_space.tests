type Small = Int where 1 <= it <= 7
type Padding = Int where 0 <= it <= 2

// Tries every position, and looks at the pictures that are there and not at the free rectangles.
fn has_room(space: FreeSpace, width: Small, height: Small) -> Bool {
  for y in 0..space.spec.height {
    for x in 0..space.spec.width {
      area = Rect { x, y, width, height }
      is_clear = space.used.all(other => area.is_apart(other, space.spec.padding))
      if is_clear and space.spec.has_inside(area) { return true }
    }
  }

  false
}

test "a picture is refused only if there's no room for it anywhere" (
  pictures: [(Small, Small, Bool)],
  padding: Padding,
  fit: Fit,
) {
  var space = FreeSpace.new(SheetSpec { width: 16, height: 13, padding })
  for (width, height, may_turn) in pictures {
    fits = has_room(space, width, height) or (may_turn and has_room(space, height, width))
    expect (space.place(Extent { width, height }, may_turn, fit) is not none) == fits

    // A rectangle inside another would only cost time.
    for room in space.free { expect space.free.count(other => other.holds(room)) == 1 }
  }
}

test "free rectangles overlap" {
  var space = FreeSpace.new(SheetSpec { width: 10, height: 10, padding: 1 })
  _ = space.place(Extent { width: 3, height: 2 }, false, :snuggest)
  expect space.free
    == [Rect { x: 1, y: 4, width: 8, height: 5 }, Rect { x: 5, y: 1, width: 4, height: 8 }]
}

test "each way of fitting picks its own rectangle" {
  var space = FreeSpace.new(SheetSpec { width: 10, height: 10, padding: 0 })
  _ = space.place(Extent { width: 4, height: 7 }, false, :snuggest)
  square = Extent { width: 3, height: 3 }
  expect best_spot(space.free, square, true, :snuggest)
    == Spot { area: Rect { x: 0, y: 7, width: 3, height: 3 }, is_turned: false }
  expect best_spot(space.free, square, true, :highest)
    == Spot { area: Rect { x: 4, y: 0, width: 3, height: 3 }, is_turned: false }
}

test "a sheet that's all padding has no room" {
  var space = FreeSpace.new(SheetSpec { width: 4, height: 9, padding: 2 })
  expect space.place(Extent { width: 1, height: 1 }, true, :highest) is none
}
