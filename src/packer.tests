import random
import ./atlas { Atlas }
import ./audit
import ./copies
import ./geometry { Extent }
import ./job { Icon }
import ./sample_jobs { JobRecipe, job_of, with_groups }
import ./sketches { sketch }

fn packed(job: Job) -> Atlas {
  trimmed = job.icons.map(icon => icon.trimmed())
  atlas = Atlas.draw(job, trimmed, pack(job, trimmed))
  expect audit.find_fault(job, atlas) is none and audit.find_split_group(job, atlas) is none
  expect copies.find_spare(job, atlas) is none
  atlas
}

test "a packing is sound, and stores each picture once" (recipe: JobRecipe) {
  job = recipe.job()
  atlas = packed(job)
  stored = Set.of(atlas.frames.map(frame => (frame.sheet, frame.area)))
  expect stored.size == Set.of(job.icons.map(icon => icon.trimmed().picture)).size
  for sheet in 0..atlas.sheets.size { expect atlas.frames.any(frame => frame.sheet == sheet) }
}

test "small pictures fill the room beside a tall one" {
  expect packed(job_of(8, 8, [(4, 4), (4, 8), (4, 4)])).sheets.size == 1
}

test "pictures that differ only in their borders are stored once" {
  var job = job_of(9, 9, [])
  for text in ["ab", "..../.ab.", "a/b", "ac"] {
    job.icons.push(Icon { name: text, picture: sketch(text) })
  }

  areas = packed(job).frames.map(frame => frame.area)
  expect areas[0] == areas[1] and Set.of(areas).size == 3
}

test "turning saves a sheet, unless it's off or the icons are upright" {
  var job = job_of(8, 8, [(8, 5), (3, 8)])
  expect packed(job).sheets.size == 2
  job.may_turn = true
  expect packed(job).sheets.size == 1
  job.icons[0].is_upright = true
  expect packed(job).frames.map(frame => frame.is_turned) == [false, true]
  job.icons[1].is_upright = true
  expect packed(job).sheets.size == 2
}

test "an upright icon keeps its twin from being turned" {
  var job = job_of(8, 8, [(8, 5), (3, 8)])
  job.may_turn = true
  job.icons.push(Icon { ..job.icons[1], name: "twin", is_upright: true })
  expect packed(job).frames.map(frame => frame.is_turned) == [true, false, false]
}

test "nothing is turned for no gain" {
  job = Job { ..job_of(8, 8, [(2, 5)]), may_turn: true }
  expect not packed(job).frames[0].is_turned
}

test "an icon that only fits sideways has to be free to turn" {
  var job = job_of(8, 4, [(2, 6)])
  expect packed(job) fails :for_icon("0", Extent { width: 2, height: 6 })
  job.may_turn = true
  expect packed(job).frames[0].is_turned
  job.icons[0].is_upright = true
  expect packed(job) fails :for_icon("0", Extent { width: 2, height: 6 })
}

fn sheet_numbers(job: Job) -> List<Size> { packed(job).frames.map(frame => frame.sheet) }

test "a group stays together, even if that takes another sheet" {
  job = job_of(4, 4, [(4, 3), (4, 3), (4, 1), (4, 1)])
  expect sheet_numbers(job) == [0, 1, 0, 1]
  expect sheet_numbers(with_groups(job, ["", "", "a", "a"])) == [0, 1, 2, 2]
}

test "an icon in two groups keeps both on one sheet" {
  job = job_of(4, 4, [(4, 2), (4, 1), (4, 1), (4, 2)])
  expect sheet_numbers(with_groups(job, ["a", "ab", "b", ""])) == [0, 0, 0, 1]
  expect packed(with_groups(job, ["a", "ab", "b", "b"])) fails :for_groups(["a", "b"])
  expect packed(with_groups(job, ["a", "a", "b", "a"])) fails :for_groups(["a"])
}

test "groups that have a picture in common share a sheet if they fit, and otherwise copy it" {
  var job = job_of(4, 6, [(4, 1), (4, 2), (4, 3), (4, 1)])
  job.icons.push(Icon { ..job.icons[0], name: "twin" })
  job.icons.push(Icon { ..job.icons[0], name: "loose twin" })
  job = with_groups(job, ["a", "a", "b", "", "b", ""])
  together = packed(job).frames
  expect together.map(frame => frame.sheet) == [0, 0, 0, 1, 0, 0]
  expect together[4].area == together[0].area and together[5].area == together[0].area

  job.spec.height = 5
  apart = packed(job).frames
  expect apart[0].sheet != apart[4].sheet
  expect Set.of(apart.map(frame => (frame.sheet, frame.area))).size == 5
}

test "a picture that has to be copied doesn't get others copied too" {
  var job = job_of(1, 8, [(1, 1), (1, 4), (1, 2), (1, 2), (1, 1)])
  job.icons.push(Icon { ..job.icons[0], name: "a and b don't fit together" })
  job.icons.push(Icon { ..job.icons[2], name: "b and c do" })
  expect sheet_numbers(with_groups(job, ["a", "a", "b", "b", "c", "b", "c"]))
    == [1, 1, 0, 0, 0, 0, 0]
}

test "a group is turned if that's the only way to fit it" {
  job = with_groups(job_of(8, 8, [(8, 5), (3, 8)]), ["a", "a"])
  expect packed(job) fails :for_groups(["a"])
  expect sheet_numbers(Job { ..job, may_turn: true }) == [0, 0]
}

type Choice = Int where 0 <= it <= 7

test "with groups, a picture is only stored again for a group on another sheet" (
  recipe: JobRecipe,
  choices: [Choice; 12],
) {
  letters = ["", "", "a", "b", "c", "d", "e", "ab"]
  job = with_groups(recipe.job(), choices.first_items(recipe.icons.size).map(i => letters[i]))
  atlas = packed(job) catch :for_groups(names) {
    // The groups have to be too large even when there's nothing else to pack.
    var alone = Job { ..job, icons: job.icons.filter(icon => icon.groups.any(g => names.has(g))) }
    for edit icon in alone.icons {
      part = icon.trimmed().picture
      icon.is_upright = job.icons.any(twin => twin.is_upright and twin.trimmed().picture == part)
      icon.groups = []
    }

    expect packed(alone).sheets.size > 1
    return
  }

  parts = job.icons.map(icon => icon.trimmed().picture)
  for i, frame in atlas.frames {
    var is_copied = false, is_needed_here = false
    for j, other in atlas.frames {
      if parts[i] != parts[j] { continue }
      if other.sheet != frame.sheet {
        is_copied = true
        continue
      }

      expect other.area == frame.area
      if not job.icons[j].groups.is_empty() { is_needed_here = true }
    }

    expect is_needed_here or not is_copied
  }
}

// Returns the icons that are tied to these by a group, or by a picture that's stored only once.
fn tied_to(start: [Int], job: Job, is_copied: [Bool]) -> Set<Int> {
  var tied = Set.of(start)
  for _ in job.icons {
    for i in tied.keys() {
      icon = job.icons[i]
      for j, other in job.icons {
        is_twin = other.picture == icon.picture
        if other.groups == icon.groups or (is_twin and not is_copied[i]) { tied.add(j) }
      }
    }
  }

  tied
}

// Each picture is as wide as a sheet, so they fit on one exactly if their heights add up to fit.
test "a picture is only copied if the icons that are tied to it overfill a sheet" (seed: u32) {
  var rng = random.new(u64(seed))
  strips = job_of(1, 9, List.filled_by(12, _ => (1, 1 + rng.below(3))))
  var job = Job { ..strips, icons: [] }
  for group in 0..6 {
    for _ in 0..=rng.below(3) {
      job.icons.push(Icon { ..strips.icons[rng.below(12)], groups: ["{group}"] })
    }
  }

  sheets = sheet_numbers(job)
  everyone = List.filled_by(job.icons.size, i => Int(i))
  twins = job.icons.map(icon => { everyone.filter(i => job.icons[i].picture == icon.picture) })

  is_copied = twins.map(positions => Set.of(positions.map(i => sheets[i])).size > 1)
  for i, positions in twins {
    if not is_copied[i] { continue }
    pictures = Set.of(tied_to(positions, job, is_copied).map(j => copy job.icons[j].picture))
    expect pictures.keys().sum(image => image.height) > job.spec.height
  }
}
