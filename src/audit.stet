// Cuts every icon back out of a finished atlas, and checks it against the job. Nothing about the
// packers or the drawing is taken on trust.
import ./atlas { Atlas, Frame }
import ./geometry { Offset, Rect, Side }
import ./job { Icon, Job }
import ./picture { Picture, Pixel, clear }
import ./promises

pub type Fault =
  | wrong_icon_count
  | sheet_too_large
  | unused_room(sheet: Size)
  | stray_pixel(sheet: Size)
  | wrong_pixels(icon: Text)
  | not_trimmed(icon: Text)
  | lost_padding(icon: Text)
  | turned(icon: Text)
  | split_group(group: Text)
  | stored_again(icon: Text)

// Returns the first thing that's wrong with the atlas, apart from its groups and copies.
pub fn find_fault(job: Job, atlas: Atlas) -> Fault? {
  claim (result is none) == promises.is_sound(job, atlas)

  if atlas.frames.size != job.icons.size { return :wrong_icon_count }
  if atlas.sheets.any(sheet => sheet.width > job.spec.width or sheet.height > job.spec.height) {
    return :sheet_too_large
  }

  for i, icon in job.icons {
    if find_icon_fault(job, icon, atlas.frames[i], atlas) is some(fault) { return fault }
  }

  for number, sheet in atlas.sheets {
    if not is_cut_down(sheet, number, atlas.frames, job.spec.padding) {
      return :unused_room(number)
    }

    if not has_only_icons(sheet, number, atlas.frames) { return :stray_pixel(number) }
  }

  none
}

// Returns a group whose icons aren't all on one sheet.
pub fn find_split_group(job: Job, atlas: Atlas) -> Text? {
  require atlas.frames.size == job.icons.size
  claim (result is none) == promises.keeps_groups(job, atlas)

  for i, icon in job.icons {
    for group in icon.groups {
      if has_stray(job, atlas, group, atlas.frames[i].sheet) { return group }
    }
  }

  none
}

fn has_stray(job: Job, atlas: Atlas, group: Text, sheet: Size) -> Bool {
  require atlas.frames.size == job.icons.size
  claim result == not promises.is_all_on(sheet, group, job, atlas)

  for i, icon in job.icons {
    if atlas.frames[i].sheet != sheet and icon.groups.has(group) { return true }
  }

  false
}

fn find_icon_fault(job: Job, icon: Icon, frame: Frame, atlas: Atlas) -> Fault? {
  claim (result is none) == promises.is_kept(job, icon, frame, atlas)

  padding = job.spec.padding
  sheet = atlas.sheets.get(frame.sheet) else return :wrong_pixels(icon.name)
  if not is_padded(frame.area, sheet, padding) { return :lost_padding(icon.name) }
  if atlas.frames.any(other => crowds(frame, other, padding)) { return :lost_padding(icon.name) }
  if not cuts_out_as(icon, frame, sheet) { return :wrong_pixels(icon.name) }
  if not is_tight(frame, sheet) { return :not_trimmed(icon.name) }
  if frame.is_turned and (icon.is_upright or not job.may_turn) { return :turned(icon.name) }
  none
}

fn crowds(frame: Frame, other: Frame, padding: Offset) -> Bool {
  claim result == not promises.keeps_away(frame, other, padding)

  frame.sheet == other.sheet
    and frame.area != other.area
    and not frame.area.is_apart(other.area, padding)
}

fn is_padded(area: Rect, sheet: Picture, padding: Offset) -> Bool {
  claim result == promises.has_clear_border(area, sheet, padding)
  claim if result {
    area.right() <= sheet.width and area.bottom() <= sheet.height
  }

  for y in area.y - padding..area.bottom() + padding {
    for x in area.x - padding..area.right() + padding {
      if not (0 <= x < sheet.width and 0 <= y < sheet.height) { return false }
      is_inside = area.x <= x < area.right() and area.y <= y < area.bottom()
      if not is_inside and sheet.at(x, y) != clear { return false }
    }
  }

  true
}

fn cuts_out_as(icon: Icon, frame: Frame, sheet: Picture) -> Bool {
  require frame.area.right() <= sheet.width, frame.area.bottom() <= sheet.height
  claim result == promises.is_rebuilt(icon, frame, sheet)

  if frame.name != icon.name { return false }
  if frame.width != icon.picture.width or frame.height != icon.picture.height { return false }
  for y in 0..frame.height {
    for x in 0..frame.width {
      if icon.picture.at(x, y) != cut_pixel(frame, sheet, x, y) { return false }
    }
  }

  true
}

// Returns the pixel that belongs at x and y in the whole icon.
fn cut_pixel(frame: Frame, sheet: Picture, x: Offset, y: Offset) -> Pixel {
  require frame.area.right() <= sheet.width, frame.area.bottom() <= sheet.height
  claim result == promises.rebuilt_pixel(frame, sheet, x, y)

  area = frame.area
  column = x - frame.left
  row = y - frame.top
  (across, down) = if frame.is_turned { (area.width - 1 - row, column) } else { (column, row) }
  if not (0 <= across < area.width and 0 <= down < area.height) { return clear }
  sheet.at(area.x + across, area.y + down)
}

fn is_tight(frame: Frame, sheet: Picture) -> Bool {
  require frame.area.right() <= sheet.width, frame.area.bottom() <= sheet.height
  claim result == promises.is_trimmed(frame, sheet)

  kept = frame.kept_part()
  if kept.right() > frame.width or kept.bottom() > frame.height { return false }

  area = frame.area
  if area.width == 1 and area.height == 1 { return true }
  shows_in_row(sheet, area, area.y)
    and shows_in_row(sheet, area, area.bottom() - 1)
    and shows_in_column(sheet, area, area.x)
    and shows_in_column(sheet, area, area.right() - 1)
}

fn shows_in_row(sheet: Picture, area: Rect, y: Int) -> Bool {
  require area.right() <= sheet.width, 0 <= y < sheet.height
  claim result == promises.shows_in_row(sheet, area, y)

  for x in area.x..area.right() {
    if sheet.at(x, y) != clear { return true }
  }

  false
}

fn shows_in_column(sheet: Picture, area: Rect, x: Int) -> Bool {
  require area.bottom() <= sheet.height, 0 <= x < sheet.width
  claim result == promises.shows_in_column(sheet, area, x)

  for y in area.y..area.bottom() {
    if sheet.at(x, y) != clear { return true }
  }

  false
}

fn is_cut_down(sheet: Picture, number: Size, frames: [Frame], padding: Offset) -> Bool {
  claim result == promises.is_cut_down(sheet, number, frames, padding)

  frames.any(frame => frame.sheet == number and frame.area.right() + padding == sheet.width)
    and frames.any(frame => frame.sheet == number and frame.area.bottom() + padding == sheet.height)
}

fn has_only_icons(sheet: Picture, number: Size, frames: [Frame]) -> Bool {
  claim result == promises.has_only_icons(sheet, number, frames)

  areas = frames.filter(frame => frame.sheet == number).map(frame => frame.area)
  for y in 0..sheet.height {
    is_covered = covered_columns(areas, y, sheet.width)
    for x in 0..sheet.width {
      if sheet.at(x, y) != clear and not is_covered[x] { return false }
    }
  }

  true
}

// Says which pixels of one row are in an area. Asking for each pixel would take far too long.
fn covered_columns(areas: [Rect], y: Offset, width: Side) -> List<Bool> {
  claim result.size == width
  claim every x in 0..width {
    result[x] == any area in areas { promises.covers(area, x, y) }
  }

  var is_covered = List.filled(width, false)
  for area in areas {
    if not (area.y <= y < area.bottom()) { continue }
    for x in area.x..min(area.right(), width) { is_covered[x] = true }
  }

  is_covered
}
