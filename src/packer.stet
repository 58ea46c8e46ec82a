// The new packer. It packs the job once with each strategy, and keeps the tightest result.
import ./geometry { Extent, Placement }
import ./job { Job, Trimmed }
import ./pieces { Pieces }
import ./sheet_plan { SheetPlan, Strategy, strategies }

pub type NoRoom = for_icon(name: Text, trimmed: Extent)

// Returns a placement for each icon.
pub fn pack(job: Job, trimmed: [Trimmed]) -> List<Placement> {
  require trimmed.size == job.icons.size

  for i, icon in job.icons {
    extent = trimmed[i].picture.extent()
    may_turn = job.may_turn and not icon.is_upright
    if not (job.spec.has_room_for(extent)
        or (may_turn and job.spec.has_room_for(extent.turned()))) {
      fail NoRoom.for_icon(icon.name, extent)
    }
  }

  pieces = Pieces.of(job, trimmed)
  packings = strategies(job.may_turn).map(strategy => pack_by(strategy, job, pieces))
  best = packings.min_by(packing => packing.cost()) else panic("there's always a strategy")
  best.placements
}

data Packing { sheets: List<SheetPlan>, placements: List<Placement> }

// Fewer sheets are better, and after that fewer pixels.
fn Packing.cost(self) -> (Int, Int) { (@sheets.size, @sheets.sum(sheet => sheet.area())) }

fn pack_by(strategy: Strategy, job: Job, pieces: Pieces) -> Packing {
  var ids = List.filled_by(pieces.distinct.size, id => Size(id))
  ids.sort_by_int(id => -strategy.order.measure(pieces.distinct[id].extent))

  var sheets = List<SheetPlan>(), sheet_of_piece = List.filled(ids.size, Size(0))
  for id in ids {
    sheet_of_piece[id] = add_to_first(edit sheets, job, pieces, id, strategy)
  }

  placements = pieces.of_icon.map(id => {
    sheet = sheet_of_piece[id]
    spot = sheets[sheet].spots.get(id) else panic("the piece was put on this sheet")
    Placement { sheet, x: spot.area.x, y: spot.area.y, is_turned: spot.is_turned }
  })

  Packing { sheets, placements }
}

// Puts the piece on the first sheet that has room, or else on a new one, and returns which.
fn add_to_first(
  edit sheets: List<SheetPlan>,
  job: Job,
  pieces: Pieces,
  id: Size,
  strategy: Strategy,
) -> Size {
  for i in 0..sheets.size {
    if sheets[i].add(pieces.distinct, id, strategy) { return i }
  }

  var sheet = SheetPlan.new(job.spec)
  is_added = sheet.add(pieces.distinct, id, strategy)
    or sheet.add(pieces.distinct, id, Strategy { ..strategy, turns: true })
  if not is_added { panic("every icon was found to fit on a sheet") }
  sheets.push(sheet)
  sheets.size - 1
}
