// The check is proved to match its promise, so these tests try both on packings made by hand.
import ./audit
import ./geometry { Placement }
import ./job { Icon }
import ./sample_jobs { job_of, with_groups }
import ./sketches { sketch }

// Each icon has a sketch, a letter for each of its groups, and a placement. They're named 0, 1, 2.
fn spare_among(icons: [(Str, Str, Placement)]) -> Text? {
  var job = Job { ..job_of(9, 9, []), may_turn: true }
  for i, (text, _, _) in icons { job.icons.push(Icon { name: "{i}", picture: sketch(text) }) }
  job = with_groups(job, icons.map(icon => icon.1))
  atlas = Atlas.draw(job, job.icons.map(icon => icon.trimmed()), icons.map(icon => icon.2))
  expect audit.find_fault(job, atlas) is none
  find_spare(job, atlas)
}

const here = Placement { sheet: 0, x: 0, y: 0 }
const beside = Placement { sheet: 0, x: 4, y: 0 }
const elsewhere = Placement { sheet: 1, x: 0, y: 0 }

test "a second copy on one sheet is found, whatever its border, its turn or its group" {
  expect spare_among([("ab", "", here), ("..../.ab.", "", here)]) is none
  expect spare_among([("ab", "", here), ("..../.ab.", "", beside)]) == "0"
  expect spare_among([("ab", "", here), ("ab", "", Placement { ..beside, is_turned: true })]) == "0"
  expect spare_among([("ab", "g", here), ("ab", "h", beside)]) == "0"
  expect spare_among([(".", "", here), ("../..", "", beside)]) == "0"
}

test "pictures that differ in a pixel or in shape aren't copies" {
  for other in ["ac", "a/b", "a.b"] {
    expect spare_among([("ab", "", here), (other, "", beside)]) is none
  }
}

test "a copy on another sheet is only allowed if a group needs each one" {
  expect spare_among([("ab", "g", here), ("ab", "h", elsewhere), ("ab", "", elsewhere)]) is none
  expect spare_among([("ab", "", here), ("ab", "", elsewhere)]) == "0"
  expect spare_among([("ab", "g", here), ("ab", "", elsewhere)]) == "1"
  expect spare_among([
    ("ab", "g", here),
    ("ab", "", elsewhere),
    ("c", "h", Placement { ..beside, sheet: 1 }),
  ]) == "1"
}
