// Finished sheets, with the coordinates of each icon.
import json { Json }
import ./geometry { Extent, Offset, Placement, Rect, Side }
import ./job { Job, Trimmed }
import ./picture { Picture }
import ./promises

// All that's needed to rebuild one icon.
pub data Frame {
  name: Text,
  width: Side,  // The size of the whole icon, with its transparent border.
  height: Side,
  left: Offset,  // Where the trimmed picture goes in the whole icon.
  top: Offset,
  sheet: Size,
  area: Rect,  // The part of the sheet that holds the trimmed picture, as it lies there.
  is_turned: Bool,
}

Frame is Json { is_turned as "turned" }

// Returns the part of the whole icon that's stored.
pub fn Frame.kept_part(self) -> Rect {
  if @is_turned {
    Rect { x: @left, y: @top, width: @area.height, height: @area.width }
  } else {
    Rect { x: @left, y: @top, width: @area.width, height: @area.height }
  }
}

// The frames are in the order of the job's icons.
pub data Atlas { sheets: List<Picture>, frames: List<Frame> }

// Draws each icon at its placement. A sheet is no larger than its pictures and their padding need.
pub fn Atlas.draw(job: Job, trimmed: [Trimmed], placements: [Placement]) -> Atlas {
  require trimmed.size == job.icons.size, placements.size == job.icons.size
  claim promises.follows(result, placements)

  var frames = List<Frame>()
  for i, icon in job.icons {
    at = placements[i]
    extent = trimmed[i].picture.extent()
    Extent { width, height } = if at.is_turned { extent.turned() } else { extent }
    frames.push(Frame {
      name: icon.name,
      width: icon.picture.width,
      height: icon.picture.height,
      left: trimmed[i].left,
      top: trimmed[i].top,
      sheet: at.sheet,
      area: Rect { x: at.x, y: at.y, width, height },
      is_turned: at.is_turned,
    })
  }

  var sheets = blank_sheets(frames, job.spec.padding)
  for i, at in placements {
    part = trimmed[i].picture
    if at.is_turned {
      sheets[at.sheet].paste(part.turned(), at.x, at.y)
    } else {
      sheets[at.sheet].paste(part, at.x, at.y)
    }
  }

  Atlas { sheets, frames }
}

fn blank_sheets(frames: [Frame], padding: Offset) -> List<Picture> {
  var extents = List<Extent>()
  for frame in frames {
    while extents.size <= frame.sheet { extents.push(Extent { width: 1, height: 1 }) }
    edit extent = extents[frame.sheet]
    extent.width = max(extent.width, frame.area.right() + padding)
    extent.height = max(extent.height, frame.area.bottom() + padding)
  }

  extents.map(extent => Picture.blank(extent.width, extent.height))
}
