import ./atlas { Atlas }
import ./audit
import ./job { Icon }
import ./sample_jobs { JobRecipe, job_of }
import ./sketches { sketch }

fn packed(job: Job) -> Atlas {
  trimmed = job.icons.map(icon => icon.trimmed())
  atlas = Atlas.draw(job, trimmed, pack(job, trimmed))
  expect audit.find_fault(job, atlas) is none
  atlas
}

test "a packing is sound, and stores each picture once" (recipe: JobRecipe) {
  job = recipe.job()
  atlas = packed(job)
  stored = Set.of(atlas.frames.map(frame => (frame.sheet, frame.area)))
  expect stored.size == Set.of(job.icons.map(icon => icon.trimmed().picture)).size
  for sheet in 0..atlas.sheets.size { expect atlas.frames.any(frame => frame.sheet == sheet) }
}

test "small pictures fill the room beside a tall one" {
  expect packed(job_of(8, 8, [(4, 4), (4, 8), (4, 4)])).sheets.size == 1
}

test "pictures that differ only in their borders are stored once" {
  var job = job_of(9, 9, [])
  for text in ["ab", "..../.ab.", "a/b", "ac"] {
    job.icons.push(Icon { name: text, picture: sketch(text) })
  }

  areas = packed(job).frames.map(frame => frame.area)
  expect areas[0] == areas[1] and Set.of(areas).size == 3
}

test "turning saves a sheet, unless it's off or the icons are upright" {
  var job = job_of(8, 8, [(8, 5), (3, 8)])
  expect packed(job).sheets.size == 2
  job.may_turn = true
  expect packed(job).sheets.size == 1
  job.icons[0].is_upright = true
  expect packed(job).frames.map(frame => frame.is_turned) == [false, true]
  job.icons[1].is_upright = true
  expect packed(job).sheets.size == 2
}

test "an upright icon keeps its twin from being turned" {
  var job = job_of(8, 8, [(8, 5), (3, 8)])
  job.may_turn = true
  job.icons.push(Icon { ..job.icons[1], name: "twin", is_upright: true })
  expect packed(job).frames.map(frame => frame.is_turned) == [true, false, false]
}

test "nothing is turned for no gain" {
  job = Job { ..job_of(8, 8, [(2, 5)]), may_turn: true }
  expect not packed(job).frames[0].is_turned
}

test "an icon that only fits sideways has to be free to turn" {
  var job = job_of(8, 4, [(2, 6)])
  expect packed(job) fails :for_icon("0", Extent { width: 2, height: 6 })
  job.may_turn = true
  expect packed(job).frames[0].is_turned
  job.icons[0].is_upright = true
  expect packed(job) fails :for_icon("0", Extent { width: 2, height: 6 })
}
