// The room that's left on one sheet, kept as the largest rectangles that a picture could fill.
// They overlap, so a picture fits somewhere exactly if it fits in one of them. This is known as
// MaxRects.
import ./geometry { Extent, Offset, Rect, SheetSpec, max_side }

// How to choose among the free rectangles that a picture fits in.
pub type Fit =
  | snuggest  // The one that leaves the thinnest strip beside or below the picture.
  | highest   // The one where the picture's lower edge is highest.

pub data Spot { area: Rect, is_turned: Bool }

// The padding has already been taken out of the free rectangles.
pub type FreeSpace { pub readonly spec: SheetSpec, pub readonly used: List<Rect>, free: List<Rect> }
  // Pictures keep their padding from the edges and from each other.
  claim every area in @used { @spec.has_inside(area) }
  claim every i in 0..@used.size {
    every j in 0..i { @used[i].is_apart(@used[j], @spec.padding) }
  }

  // So would a picture anywhere in a free rectangle.
  claim every room in @free { @spec.has_inside(room) }
  claim every room in @free {
    every area in @used { room.is_apart(area, @spec.padding) }
  }

pub fn FreeSpace.new(spec: SheetSpec) -> FreeSpace {
  width = spec.width - 2 * spec.padding
  height = spec.height - 2 * spec.padding
  if width <= 0 or height <= 0 { return FreeSpace { spec, used: [], free: [] } }
  FreeSpace { spec, used: [], free: [Rect { x: spec.padding, y: spec.padding, width, height }] }
}

// Takes the best spot for a picture, or returns none if there's no room.
pub fn FreeSpace.place(edit self, extent: Extent, may_turn: Bool, fit: Fit) -> Spot? {
  claim if result is some(spot) {
    @used == old @used + [spot.area] and has_shape(spot, extent, may_turn)
  } else {
    identical(self, old self)
  }

  spot = try best_spot(@free, extent, may_turn, fit)
  @free = free_around(@free, spot.area, @spec.padding)
  @used.push(spot.area)
  spot
}

spec fn has_shape(spot: Spot, extent: Extent, may_turn: Bool) -> Bool {
  if spot.is_turned {
    may_turn and spot.area.width == extent.height and spot.area.height == extent.width
  } else {
    spot.area.width == extent.width and spot.area.height == extent.height
  }
}

// Scores are compared part by part, and the lowest wins.
type Score = (Int, Int)

fn score(fit: Fit, room: Rect, area: Rect) -> Score {
  spare_width = room.width - area.width
  spare_height = room.height - area.height
  match fit {
    :snuggest => (min(spare_width, spare_height), max(spare_width, spare_height))
    :highest => (area.bottom(), area.x)
  }
}

fn best_spot(free: [Rect], extent: Extent, may_turn: Bool, fit: Fit) -> Spot? {
  claim if result is some(spot) {
    has_shape(spot, extent, may_turn) and any room in free { room.holds(spot.area) }
  }

  upright = best_area(free, extent, fit)
  if may_turn and best_area(free, extent.turned(), fit) is some((area, turned_score)) {
    // A tie leaves the picture upright.
    is_better = if upright is some((_, upright_score)) {
      turned_score < upright_score
    } else {
      true
    }

    if is_better { return Spot { area, is_turned: true } }
  }

  (area, _) = try upright
  Spot { area, is_turned: false }
}

fn best_area(free: [Rect], extent: Extent, fit: Fit) -> (Rect, Score)? {
  claim if result is some((area, _)) {
    area.width == extent.width
      and area.height == extent.height
      and any room in free { room.holds(area) }
  }

  var best: (Rect, Score)? = none
  for room in free {
    if room.width < extent.width or room.height < extent.height { continue }
    area = Rect { x: room.x, y: room.y, width: extent.width, height: extent.height }
    new_score = score(fit, room, area)
    if best is some((_, best_score)) and best_score <= new_score { continue }
    best = (area, new_score)
  }

  best
}

spec fn is_still_free(part: Rect, free: [Rect], taken: Rect, padding: Offset) -> Bool {
  part.is_apart(taken, padding) and any room in free { room.holds(part) }
}

// Returns the free rectangles that are left once `taken` is in use.
fn free_around(free: [Rect], taken: Rect, padding: Offset) -> List<Rect> {
  claim every part in result { is_still_free(part, free, taken, padding) }

  var kept = List<Rect>(), parts = List<Rect>()
  for room in free {
    invariant every part in parts { is_still_free(part, free, taken, padding) }

    if room.is_apart(taken, padding) {
      kept.push(room)
    } else {
      parts.append(parts_around(room, taken, padding))
    }
  }

  // Only a new part can be inside another rectangle. Taking the largest first means that it comes
  // after any that holds it.
  parts.sort_by_int(part => -part.width * part.height)
  for part in parts {
    if not kept.any(room => room.holds(part)) { kept.push(part) }
  }

  kept
}

// Returns all of `room` that's left of, right of, above and below `taken` and its padding.
fn parts_around(room: Rect, taken: Rect, padding: Offset) -> List<Rect> {
  require not room.is_apart(taken, padding), room.right() <= max_side, room.bottom() <= max_side
  claim every part in result { room.holds(part) and part.is_apart(taken, padding) }

  // No space is lost.
  claim every area: Rect {
    if room.holds(area) and area.is_apart(taken, padding) {
      any part in result { part.holds(area) }
    }
  }

  left = taken.x - padding
  right = taken.right() + padding
  top = taken.y - padding
  bottom = taken.bottom() + padding

  var parts = List<Rect>()
  if room.x < left { parts.push(Rect { ..room, width: left - room.x }) }
  if right < room.right() {
    parts.push(Rect { ..room, x: right, width: room.right() - right })
  }

  if room.y < top { parts.push(Rect { ..room, height: top - room.y }) }
  if bottom < room.bottom() {
    parts.push(Rect { ..room, y: bottom, height: room.bottom() - bottom })
  }

  parts
}
