// Packs a job the old way and the new way, audits both, and chooses one.
import ./atlas { Atlas }
import ./audit
import ./job { Job, Trimmed }
import ./old_module { OldModule }
import ./packer
import ./promises { is_sound }

pub type Version = shelves | free_rectangles

// Only a bug can cause this.
pub data FailedAudit { version: Version, fault: audit.Fault }

// A count is none if that version couldn't place every icon.
pub data Outcome { atlas: Atlas, version: Version, old_count: Size?, new_count: Size? }

pub fn pack_both_ways(job: Job) -> Outcome {
  claim if succeeds { is_sound(job, result.atlas) }
  claim if succeeds {
    any on_shelves(_, _) returned shelved {
      if shelved is some(old_atlas) { result.atlas.sheets.size <= old_atlas.sheets.size }
    }
  }

  trimmed = job.icons.map(icon => icon.trimmed())
  shelved = on_shelves(job, trimmed)
  new_atlas = in_free_rectangles(job, trimmed)
  old_count: Size? = shelved?.sheets.size
  new_count: Size = new_atlas.sheets.size
  if shelved is some(old_atlas) and old_atlas.sheets.size < new_count {
    return Outcome { atlas: old_atlas, version: :shelves, old_count, new_count }
  }

  Outcome { atlas: new_atlas, version: :free_rectangles, old_count, new_count }
}

// The old module gets every icon, as it always did. It returns none if one only fits when turned.
fn on_shelves(job: Job, trimmed: [Trimmed]) -> Atlas? {
  claim if succeeds and result is some(drawn) { is_sound(job, drawn) }

  placements = try OldModule.shelve(trimmed.map(part => part.picture.extent()), job.spec)
  drawn = Atlas.draw(job, trimmed, placements)
  if audit.find_fault(job, drawn) is some(fault) { fail FailedAudit { version: :shelves, fault } }
  drawn
}

fn in_free_rectangles(job: Job, trimmed: [Trimmed]) -> Atlas {
  claim if succeeds { is_sound(job, result) }

  drawn = Atlas.draw(job, trimmed, packer.pack(job, trimmed))
  if audit.find_fault(job, drawn) is some(fault) {
    fail FailedAudit { version: :free_rectangles, fault }
  }

  drawn
}
