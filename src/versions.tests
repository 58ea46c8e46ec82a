import ./geometry { Placement, Rect }
import ./sample_jobs { JobRecipe, job_of, with_groups }
import ./sketches { sketch }

fn counts(job: Job) -> (Version, Size?, Size?, Size) {
  outcome = pack_both_ways(job)
  (outcome.version, outcome.old_count, outcome.new_count, outcome.atlas.sheets.size)
}

// A search of random jobs found this one, which shelves happen to suit.
fn shelf_friendly_job() -> Job { job_of(10, 10, [(4, 4), (7, 3), (3, 4), (2, 6), (4, 5)]) }

test "the new packing is used if it needs fewer sheets, or as many" {
  expect counts(job_of(8, 8, [(4, 4), (4, 8), (4, 4)])) == (:free_rectangles, 2, 1, 1)
  expect counts(job_of(8, 8, [(4, 4)])) == (:free_rectangles, 1, 1, 1)
  expect counts(job_of(8, 8, [])) == (:free_rectangles, 0, 0, 0)
}

test "the old packing is used if the new one needs more sheets" {
  expect counts(shelf_friendly_job()) == (:shelves, 1, 2, 1)
}

test "the old packing is used if only it can fit a group" {
  job = with_groups(shelf_friendly_job(), ["a", "a", "a", "a", "a"])
  expect counts(job) == (:shelves, 1, none, 1)
}

test "the old packing isn't used if it splits a group" {
  job = job_of(4, 4, [(2, 4), (2, 4), (2, 4), (3, 4)])
  expect pack_both_ways(with_groups(job, ["a", "", "", "a"])) fails :for_groups(["a"])

  strips = job_of(6, 4, [(4, 4), (2, 4), (4, 4), (2, 4)])
  grouped = with_groups(strips, ["", "a", "", "a"])
  expect counts(grouped) == (:free_rectangles, 2, 3, 3)
  expect pack_both_ways(grouped).split_group == "a"
}

test "there's no old packing if an icon only fits when turned" {
  expect counts(Job { ..job_of(8, 4, [(2, 6)]), may_turn: true }) == (:free_rectangles, none, 1, 1)
}

test "the old packing is audited, even if it wouldn't be used" {
  OldModule.shelve.answer_next([
    Placement { sheet: 0, x: 0, y: 0 },
    Placement { sheet: 0, x: 1, y: 0 },
  ])

  expect pack_both_ways(job_of(8, 8, [(2, 2), (2, 2)])) fails FailedAudit {
    version: :shelves,
    fault: :lost_padding("0"),
  }
}

test "trimming that loses a pixel is caught" {
  OldModule.trim.answer_next(Rect { x: 0, y: 0, width: 1, height: 2 })
  expect pack_both_ways(job_of(8, 8, [(2, 2)])) fails FailedAudit { fault: :wrong_pixels("0"), .. }
}

test "trimming that leaves a border is caught" {
  var job = job_of(8, 8, [(2, 1)])
  job.icons[0].picture = sketch("a.")
  OldModule.trim.answer_next(Rect { x: 0, y: 0, width: 2, height: 1 })
  expect pack_both_ways(job) fails FailedAudit { fault: :not_trimmed("0"), .. }
}

test "a job whose icons fit is never refused" (recipe: JobRecipe) {
  outcome = pack_both_ways(recipe.job())
  expect outcome.atlas.sheets.size == min(outcome.old_count else -1, outcome.new_count else -1)
}
