// Packs a job the old way and the new way, audits both, and chooses one.
import ./atlas { Atlas }
import ./audit
import ./batches { NoRoom }
import ./copies
import ./geometry { Extent }
import ./job { Job, Trimmed }
import ./old_module { OldModule }
import ./packer
import ./picture { Picture }
import ./promises {
  follows, is_sound, keeps_groups, places_groups_together, stores_once, uses_at_least,
}

pub type Version = shelves | free_rectangles

// Only a bug can cause this.
pub data FailedAudit { version: Version, fault: audit.Fault }

pub data Outcome {
  atlas: Atlas,
  version: Version,
  old_count: Size?,  // A count of sheets is none if that version couldn't place every icon.
  new_count: Size?,
  split_group: Text? = none,  // A group that the old packing splits, which rules it out.
}

pub fn pack_both_ways(job: Job) -> Outcome {
  claim if succeeds {
    is_sound(job, result.atlas) and keeps_groups(job, result.atlas)
  }

  claim if succeeds and result.version == :free_rectangles { stores_once(job, result.atlas) }

  // The old module packs this very job, once: every icon, as it trims it, on the same sheets.
  claim OldModule.shelve.calls.size == 1
  claim before OldModule.shelve(extents, spec) {
    spec == job.spec
      and extents.size == job.icons.size
      and every i in 0..extents.size { was_trimmed_to(job.icons[i].picture, extents[i]) }
  }

  // If its placements keep the groups, the job isn't refused for lack of room, and never gets more
  // sheets than they use.
  claim every OldModule.shelve(_, _) returned shelved {
    if shelved is some(placements) and places_groups_together(job, placements) {
      fails FailedAudit or (succeeds and uses_at_least(placements, result.atlas.sheets.size))
    }
  }

  // The old packing is used as the old module placed it, and only if the new one finds no room or
  // needs more sheets.
  claim if succeeds and result.version == :shelves {
    any OldModule.shelve(_, _) returned some(placements) { follows(result.atlas, placements) }
  }

  claim if succeeds and result.version == :shelves {
    packer.pack failed _ or any packer.pack(_, _) returned placements {
      uses_at_least(placements, result.atlas.sheets.size + 1)
    }
  }

  claim before packer.pack(given, _) { given == job }

  trimmed = job.icons.map(icon => icon.trimmed())
  shelved = on_shelves(job, trimmed)
  old_count: Size? = shelved?.sheets.size
  split_group = if shelved is some(drawn) { audit.find_split_group(job, drawn) } else { none }
  fallback = if split_group is none { shelved } else { none }

  new_atlas = in_free_rectangles(job, trimmed) catch NoRoom(problem) {
    old_atlas = fallback else fail problem
    return Outcome { atlas: old_atlas, version: :shelves, old_count, new_count: none }
  }

  new_count: Size = new_atlas.sheets.size
  if fallback is some(old_atlas) and old_atlas.sheets.size < new_count {
    return Outcome { atlas: old_atlas, version: :shelves, old_count, new_count }
  }

  Outcome { atlas: new_atlas, version: :free_rectangles, old_count, new_count, split_group }
}

spec fn was_trimmed_to(image: Picture, extent: Extent) -> Bool {
  any OldModule.trim(pixels, width, height) returned kept {
    pixels == image.pixels
      and width == image.width
      and height == image.height
      and kept.width == extent.width
      and kept.height == extent.height
  }
}

// The old module gets every icon, as it always did. It returns none if one only fits when turned.
fn on_shelves(job: Job, trimmed: [Trimmed]) -> Atlas? {
  claim if succeeds and result is some(drawn) { is_sound(job, drawn) }
  claim if succeeds {
    every OldModule.shelve(_, _) returned shelved {
      if shelved is some(placements) {
        result is some(drawn)
          and follows(drawn, placements)
          and uses_at_least(placements, drawn.sheets.size)
          and (if places_groups_together(job, placements) { keeps_groups(job, drawn) })
      }
    }
  }

  placements = try OldModule.shelve(trimmed.map(part => part.picture.extent()), job.spec)
  drawn = Atlas.draw(job, trimmed, placements)
  if audit.find_fault(job, drawn) is some(fault) { fail FailedAudit { version: :shelves, fault } }
  drawn
}

fn in_free_rectangles(job: Job, take trimmed: List<Trimmed>) -> Atlas {
  claim if succeeds {
    is_sound(job, result) and keeps_groups(job, result) and stores_once(job, result)
  }

  claim if succeeds {
    any packer.pack(_, _) returned placements { uses_at_least(placements, result.sheets.size) }
  }

  drawn = Atlas.draw(job, trimmed, packer.pack(job, trimmed))
  _ = take trimmed  // The search for copies needs as much memory again.
  if audit.find_fault(job, drawn) is some(fault) {
    fail FailedAudit { version: :free_rectangles, fault }
  }

  if audit.find_split_group(job, drawn) is some(group) {
    fail FailedAudit { version: :free_rectangles, fault: :split_group(group) }
  }

  if copies.find_spare(job, drawn) is some(icon) {
    fail FailedAudit { version: :free_rectangles, fault: :stored_again(icon) }
  }

  drawn
}
