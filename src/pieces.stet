// The distinct trimmed pictures of a job. These are what the new packer places.
import ./geometry { Extent }
import ./job { Job, Trimmed }
import ./picture { Picture }

pub data Piece { extent: Extent, may_turn: Bool }

// `of_icon` has a position in `distinct` for each of the job's icons.
pub data Pieces { distinct: List<Piece>, of_icon: List<Size> }

pub fn Pieces.of(job: Job, trimmed: [Trimmed]) -> Pieces {
  require trimmed.size == job.icons.size

  var positions = Map<Picture, Size>(), distinct = List<Piece>(), of_icon = List<Size>()
  for i, icon in job.icons {
    position = positions.get_or_insert(trimmed[i].picture, distinct.size)
    if position == distinct.size {
      distinct.push(Piece { extent: trimmed[i].picture.extent(), may_turn: job.may_turn })
    }

    // One upright icon keeps the picture upright for all that share it.
    if icon.is_upright { distinct[position].may_turn = false }
    of_icon.push(position)
  }

  Pieces { distinct, of_icon }
}
