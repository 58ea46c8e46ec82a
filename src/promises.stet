// The rules in NOTES.md, as terms for claims. They follow README.md's words, and share no logic
// with the code that draws sheets or with the audit that checks them.
import ./atlas { Atlas, Frame }
import ./geometry { Placement, Rect, SheetSpec }
import ./job { Icon, Job }
import ./picture { Picture }

// Rules 1 to 3, 8 and 9, which both versions have to keep.
pub spec fn is_sound(job: Job, atlas: Atlas) -> Bool {
  atlas.frames.size == job.icons.size
    and (every sheet in atlas.sheets { is_small_enough(sheet, job.spec) })
    and (every i in 0..job.icons.size { is_kept(job, job.icons[i], atlas.frames[i], atlas) })
    and (every number in 0..atlas.sheets.size {
      is_cut_down(atlas.sheets[number], number, atlas.frames, job.spec.padding)
        and has_only_icons(atlas.sheets[number], number, atlas.frames)
    })
}

// Rule 4, which the old module may break.
pub spec fn keeps_groups(job: Job, atlas: Atlas) -> Bool {
  atlas.frames.size == job.icons.size and every i in 0..job.icons.size {
    every group in job.icons[i].groups { is_all_on(atlas.frames[i].sheet, group, job, atlas) }
  }
}

// Rule 5 is about the old module's own placements, before anything is drawn from them.
pub spec fn places_groups_together(job: Job, placements: [Placement]) -> Bool {
  placements.size == job.icons.size and every i in 0..job.icons.size {
    every j in 0..job.icons.size {
      every group in job.icons[i].groups {
        if job.icons[j].groups.has(group) { placements[i].sheet == placements[j].sheet }
      }
    }
  }
}

pub spec fn uses_at_least(placements: [Placement], sheet_count: Int) -> Bool {
  sheet_count == 0 or any at in placements { at.sheet + 1 >= sheet_count }
}

pub spec fn follows(atlas: Atlas, placements: [Placement]) -> Bool {
  atlas.frames.size == placements.size and every i, frame in atlas.frames {
    frame.sheet == placements[i].sheet
      and frame.area.x == placements[i].x
      and frame.area.y == placements[i].y
      and frame.is_turned == placements[i].is_turned
  }
}

// Rule 6, which the old module breaks. Icons with the same picture share one area. If they're on
// different sheets, then a group needs the picture on each.
pub spec fn stores_once(job: Job, atlas: Atlas) -> Bool {
  atlas.frames.size == job.icons.size
    and every i in 0..job.icons.size { is_no_spare_copy(i, job, atlas) }
}

pub spec fn is_no_spare_copy(i: Int, job: Job, atlas: Atlas) -> Bool {
  every j in 0..job.icons.size {
    if are_twins(i, j, job, atlas) {
      if atlas.frames[i].sheet == atlas.frames[j].sheet {
        atlas.frames[i].area == atlas.frames[j].area
      } else {
        is_needed_by_a_group(i, job, atlas)
      }
    }
  }
}

pub spec fn is_needed_by_a_group(i: Int, job: Job, atlas: Atlas) -> Bool {
  any j in 0..job.icons.size {
    are_twins(i, j, job, atlas)
      and atlas.frames[j].sheet == atlas.frames[i].sheet
      and job.icons[j].groups.size > 0
  }
}

// Whether the icons at two positions match once they're trimmed.
pub spec fn are_twins(i: Int, j: Int, job: Job, atlas: Atlas) -> Bool {
  0 <= i < job.icons.size
    and 0 <= j < job.icons.size
    and atlas.frames.size == job.icons.size
    and match_when_trimmed(
      job.icons[i].picture,
      atlas.frames[i],
      job.icons[j].picture,
      atlas.frames[j],
    )
}

pub spec fn match_when_trimmed(one: Picture, a: Frame, other: Picture, b: Frame) -> Bool {
  upright_width(a) == upright_width(b)
    and upright_height(a) == upright_height(b)
    and every y in 0..upright_height(a) {
      every x in 0..upright_width(a) {
        pixel(one, a.left + x, a.top + y) == pixel(other, b.left + x, b.top + y)
      }
    }
}

pub spec fn is_all_on(sheet: Int, group: Text, job: Job, atlas: Atlas) -> Bool {
  every i in 0..job.icons.size {
    if job.icons[i].groups.has(group) { i < atlas.frames.size and atlas.frames[i].sheet == sheet }
  }
}

pub spec fn is_small_enough(sheet: Picture, spec: SheetSpec) -> Bool {
  sheet.width <= spec.width and sheet.height <= spec.height
}

// The sheet ends where an icon's padding does, on the right and below. So some icon uses it.
pub spec fn is_cut_down(sheet: Picture, number: Int, frames: [Frame], padding: Int) -> Bool {
  (any frame in frames {
    frame.sheet == number and frame.area.x + frame.area.width + padding == sheet.width
  })
    and (any frame in frames {
      frame.sheet == number and frame.area.y + frame.area.height + padding == sheet.height
    })
}

// Everything that shows on the sheet is part of an icon.
pub spec fn has_only_icons(sheet: Picture, number: Int, frames: [Frame]) -> Bool {
  every y in 0..sheet.height {
    every x in 0..sheet.width {
      pixel(sheet, x, y) == 0 or is_in_an_icon(number, x, y, frames)
    }
  }
}

pub spec fn is_in_an_icon(number: Int, x: Int, y: Int, frames: [Frame]) -> Bool {
  any frame in frames { frame.sheet == number and covers(frame.area, x, y) }
}

pub spec fn is_kept(job: Job, icon: Icon, frame: Frame, atlas: Atlas) -> Bool {
  frame.sheet < atlas.sheets.size
    and is_rebuilt(icon, frame, atlas.sheets[frame.sheet])
    and is_trimmed(frame, atlas.sheets[frame.sheet])
    and has_clear_border(frame.area, atlas.sheets[frame.sheet], job.spec.padding)
    and (every other in atlas.frames { keeps_away(frame, other, job.spec.padding) })
    and (if frame.is_turned { job.may_turn and not icon.is_upright } else { true })
}

pub spec fn is_rebuilt(icon: Icon, frame: Frame, sheet: Picture) -> Bool {
  frame.name == icon.name
    and frame.width == icon.picture.width
    and frame.height == icon.picture.height
    and every y in 0..frame.height {
      every x in 0..frame.width {
        pixel(icon.picture, x, y) == rebuilt_pixel(frame, sheet, x, y)
      }
    }
}

// To rebuild an icon, cut its area out of the sheet, turn that back if it was turned, and put it at
// `left` and `top` on a transparent picture.
pub spec fn rebuilt_pixel(frame: Frame, sheet: Picture, x: Int, y: Int) -> Int {
  area = frame.area
  across = if frame.is_turned { area.width - 1 - (y - frame.top) } else { x - frame.left }
  down = if frame.is_turned { x - frame.left } else { y - frame.top }
  if covers(area, area.x + across, area.y + down) {
    pixel(sheet, area.x + across, area.y + down)
  } else {
    0
  }
}

// What's stored lies inside the icon, and something shows on each of its four edges. A single pixel
// may be transparent, since that's how a blank icon is stored.
pub spec fn is_trimmed(frame: Frame, sheet: Picture) -> Bool {
  Rect { x, y, width, height } = frame.area
  frame.left + upright_width(frame) <= frame.width
    and frame.top + upright_height(frame) <= frame.height
    and ((width == 1 and height == 1)
      or (shows_in_row(sheet, frame.area, y)
        and shows_in_row(sheet, frame.area, y + height - 1)
        and shows_in_column(sheet, frame.area, x)
        and shows_in_column(sheet, frame.area, x + width - 1)))
}

pub spec fn shows_in_row(sheet: Picture, area: Rect, y: Int) -> Bool {
  any x in area.x..area.x + area.width { pixel(sheet, x, y) > 0 }
}

pub spec fn shows_in_column(sheet: Picture, area: Rect, x: Int) -> Bool {
  any y in area.y..area.y + area.height { pixel(sheet, x, y) > 0 }
}

// The size of the stored picture, once it's turned back.
pub spec fn upright_width(frame: Frame) -> Int {
  if frame.is_turned { frame.area.height } else { frame.area.width }
}

pub spec fn upright_height(frame: Frame) -> Int {
  if frame.is_turned { frame.area.width } else { frame.area.height }
}

// The area and its padding are on the sheet, and nothing is drawn in the padding.
pub spec fn has_clear_border(area: Rect, sheet: Picture, padding: Int) -> Bool {
  every y in area.y - padding..area.y + area.height + padding {
    every x in area.x - padding..area.x + area.width + padding {
      pixel(sheet, x, y) == 0 or (covers(area, x, y) and pixel(sheet, x, y) > 0)
    }
  }
}

// Two icons either share one stored picture, or have their padding between them.
pub spec fn keeps_away(a: Frame, b: Frame, padding: Int) -> Bool {
  across = max(a.area.x - b.area.x - b.area.width, b.area.x - a.area.x - a.area.width)
  down = max(a.area.y - b.area.y - b.area.height, b.area.y - a.area.y - a.area.height)
  a.sheet != b.sheet or a.area == b.area or max(across, down) >= padding
}

pub spec fn covers(area: Rect, x: Int, y: Int) -> Bool {
  area.x <= x < area.x + area.width and area.y <= y < area.y + area.height
}

// This is -1 outside the picture.
pub spec fn pixel(image: Picture, x: Int, y: Int) -> Int {
  if 0 <= x < image.width and 0 <= y < image.height {
    image.pixels[y * image.width + x]
  } else {
    -1
  }
}
