// The new packer. It packs the job once with each strategy, and keeps the tightest result.
import ./batches { Batch, batches_of }
import ./geometry { Placement }
import ./job { Job, Trimmed }
import ./pieces { Pieces }
import ./sheet_plan { SheetPlan, Strategy, strategies }

// Returns a placement for each icon.
pub fn pack(job: Job, trimmed: [Trimmed]) -> List<Placement> {
  require trimmed.size == job.icons.size

  pieces = Pieces.of(job, trimmed)
  batches = batches_of(job, pieces)
  packings = strategies(job.may_turn).map(strategy => pack_by(strategy, job, pieces, batches))
  best = packings.min_by(packing => packing.cost()) else panic("there's always a strategy")
  best.placements
}

data Packing { sheets: List<SheetPlan>, placements: List<Placement> }

// Fewer sheets are better, and after that fewer pixels.
fn Packing.cost(self) -> (Int, Int) { (@sheets.size, @sheets.sum(sheet => sheet.area())) }

fn pack_by(strategy: Strategy, job: Job, pieces: Pieces, batches: [Batch]) -> Packing {
  var largest_first = copy batches
  largest_first.sort_by_int(batch => {
    -batch.pieces.sum(id => strategy.order.measure(pieces.distinct[id].extent))
  })

  var sheets = List<SheetPlan>(), sheet_of_icon = List.filled(job.icons.size, Size(0))
  for batch in largest_first {
    sheet = add_to_first(edit sheets, job, pieces, batch, strategy)
    for i in batch.icons { sheet_of_icon[i] = sheet }
  }

  var placements = List<Placement>()
  for i, sheet in sheet_of_icon {
    spot =
      sheets[sheet].spots.get(pieces.of_icon[i]) else panic("the icon's batch is on this sheet")
    placements.push(Placement { sheet, x: spot.area.x, y: spot.area.y, is_turned: spot.is_turned })
  }

  Packing { sheets, placements }
}

// Puts the batch on the first sheet that has room, or else on a new one, and returns which.
fn add_to_first(
  edit sheets: List<SheetPlan>,
  job: Job,
  pieces: Pieces,
  batch: Batch,
  strategy: Strategy,
) -> Size {
  for i in 0..sheets.size {
    if sheets[i].add_all(pieces.distinct, batch.pieces, strategy) { return i }
  }

  tries = [strategy] + strategies(job.may_turn)
  sheet = SheetPlan.holding(job.spec, pieces.distinct, batch.pieces, tries)
    else panic("every batch fits on an empty sheet")
  sheets.push(sheet)
  sheets.size - 1
}
