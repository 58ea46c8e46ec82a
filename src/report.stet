// What the command says about a run.
import ./batches { NoRoom }
import ./versions { FailedAudit, Outcome }

pub fn summary(outcome: Outcome) -> Text {
  frames = outcome.atlas.frames
  stored = Set.of(frames.map(frame => (frame.sheet, frame.area))).size
  icons = frames.size.with_noun("icon", "icons")
  pictures = stored.with_noun("picture", "pictures")
  "Packed {icons} as {pictures} on {sheets(outcome.atlas.sheets.size)}.\n{choice(outcome)}"
}

fn choice(outcome: Outcome) -> Text {
  split: Text = if outcome.split_group is some(group) {
    ", and splits the group {group}"
  } else {
    ""
  }

  match outcome.version {
    :free_rectangles => "Used the new packing. The old one {needs(outcome.old_count)}{split}."
    :shelves => "Used the old packing. The new one {needs(outcome.new_count)}."
  }
}

fn needs(count: Size?) -> Text {
  if count is some(n) { "needs {sheets(n)}" } else { "can't place every icon" }
}

fn sheets(count: Int) -> Text { count.with_noun("sheet", "sheets") }

pub fn no_room(problem: NoRoom) -> Text {
  match problem {
    :for_icon(name, trimmed) => "{name} is {trimmed.width} by {trimmed.height} when trimmed, and doesn't fit on a sheet with its padding"
    :for_groups(names) => if names is [name] {
      "can't fit the group {name} on one sheet"
    } else {
      "can't fit the groups {names.join(", ")} on one sheet, and they have icons in common"
    }
  }
}

pub fn failed_audit(failure: FailedAudit) -> Text {
  version = match failure.version {
    :shelves => "old"
    :free_rectangles => "new"
  }

  fault: Text = match failure.fault {
    :wrong_icon_count => "has the wrong number of icons"
    :sheet_too_large => "has a sheet that's too large"
    :unused_room(sheet) => "doesn't cut sheet {sheet} down to what's in use"
    :stray_pixel(sheet) => "has a pixel on sheet {sheet} that's in no icon"
    :wrong_pixels(icon) => "doesn't give back the pixels of {icon}"
    :not_trimmed(icon) => "doesn't trim {icon}"
    :lost_padding(icon) => "doesn't keep the padding of {icon}"
    :turned(icon) => "turns {icon}"
    :split_group(group) => "splits the group {group}"
    :stored_again(icon) => "stores the picture of {icon} more than once"
  }

  "nothing was saved, because the {version} packing {fault}. This is a bug"
}
