// Which pieces are where on one sheet, and the ways to put them there.
import ./free_space { Fit, FreeSpace, Spot }
import ./geometry { Extent, SheetSpec }
import ./pieces { Piece }

// Large pieces go first, and this says what counts as large.
pub type Order = by_area | by_longer_side | by_height

pub fn Order.measure(self, extent: Extent) -> Int {
  match self {
    :by_area => extent.area()
    :by_longer_side => max(extent.width, extent.height)
    :by_height => extent.height
  }
}

pub data Strategy { order: Order, fit: Fit, turns: Bool }

// No one strategy is best for every set of icons. Those that don't turn come first, to win ties.
pub fn strategies(may_turn: Bool) -> List<Strategy> {
  var all = List<Strategy>()
  for turns in [false, true] {
    if turns and not may_turn { break }
    for fit in Fit.all {
      for order in Order.all { all.push(Strategy { order, fit, turns }) }
    }
  }

  all
}

// `spots` is keyed by a piece's position in the job's distinct pieces.
pub type SheetPlan { space: FreeSpace, pub readonly spots: Map<Size, Spot> }

pub fn SheetPlan.new(spec: SheetSpec) -> SheetPlan {
  SheetPlan { space: FreeSpace.new(spec), spots: Map() }
}

// Returns a new sheet with all of these pieces, by the first strategy that finds room for them.
pub fn SheetPlan.holding(
  spec: SheetSpec,
  pieces: [Piece],
  ids: [Size],
  tries: [Strategy],
) -> SheetPlan? {
  var sheet = SheetPlan.new(spec)
  for strategy in tries {
    if sheet.add_all(pieces, ids, strategy) { return sheet }
  }

  none
}

// Adds those pieces that the sheet lacks. Returns false, and changes nothing, unless they all fit.
pub fn SheetPlan.add_all(edit self, pieces: [Piece], ids: [Size], strategy: Strategy) -> Bool {
  var missing = ids.filter(id => not @spots.has(id))
  if missing is [id] { return @add(pieces[id], id, strategy) }  // This saves copying the sheet.

  missing.sort_by_int(id => -strategy.order.measure(pieces[id].extent))
  var trial = copy self
  for id in missing {
    if not trial.add(pieces[id], id, strategy) { return false }
  }

  self = trial
  true
}

fn SheetPlan.add(edit self, piece: Piece, id: Size, strategy: Strategy) -> Bool {
  spot =
    @space.place(piece.extent, strategy.turns and piece.may_turn, strategy.fit) else return false
  @spots[id] = spot
  true
}

// The pixels that the sheet will have, once it's cut down to what's in use.
pub fn SheetPlan.area(self) -> Int {
  var width = 0, height = 0
  for area in @space.used {
    width = max(width, area.right() + @space.spec.padding)
    height = max(height, area.bottom() + @space.spec.padding)
  }

  width * height
}
