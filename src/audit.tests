// The audit is proved to match the promises, so these tests try both on atlases made by hand.
import ./geometry { Extent, SheetSpec }
import ./sketches { sketch }

fn example_job() -> Job {
  Job {
    icons: [
      Icon { name: "bar", picture: sketch(".../.ab") },
      Icon { name: "dot", picture: sketch("c") },
      Icon { name: "blank", picture: sketch(".") },
    ],
    spec: SheetSpec { width: 7, height: 4, padding: 1 },
    may_turn: true,
  }
}

fn dot_frame(name: Str, x: Offset) -> Frame {
  area = Rect { x, y: 1, width: 1, height: 1 }
  Frame { name, width: 1, height: 1, left: 0, top: 0, sheet: 0, area, is_turned: false }
}

fn example_atlas() -> Atlas {
  area = Rect { x: 1, y: 1, width: 1, height: 2 }
  bar = Frame { name: "bar", width: 3, height: 2, left: 1, top: 1, sheet: 0, area, is_turned: true }
  Atlas {
    sheets: [sketch("......./.a.c.../.b...../.......")],
    frames: [bar, dot_frame("dot", 3), dot_frame("blank", 5)],
  }
}

fn fault_after(change: fn(edit Job, edit Atlas)) -> Fault? {
  var job = example_job(), atlas = example_atlas()
  change(edit job, edit atlas)
  find_fault(job, atlas)
}

test "a sound atlas passes" { expect find_fault(example_job(), example_atlas()) is none }

test "wrong pixels and wrong coordinates are found" {
  turned_the_wrong_way = sketch("......./.b.c.../.a...../.......")
  expect fault_after((_, atlas) => atlas.sheets[0] = turned_the_wrong_way) == :wrong_pixels("bar")
  expect fault_after((_, atlas) => atlas.frames[0].left = 0) == :wrong_pixels("bar")
  expect fault_after((_, atlas) => atlas.frames[0].width = 4) == :wrong_pixels("bar")
  expect fault_after((_, atlas) => atlas.frames[0].is_turned = false) == :wrong_pixels("bar")
  expect fault_after((_, atlas) => atlas.frames[1].sheet = 1) == :wrong_pixels("dot")
  expect fault_after((_, atlas) => atlas.frames[1].name = "other") == :wrong_pixels("dot")
  expect fault_after((_, atlas) => atlas.frames.truncate(2)) == :wrong_icon_count
}

test "a visible pixel that was trimmed away is found" {
  expect fault_after((job, _) => job.icons[0].picture = sketch("z../.ab")) == :wrong_pixels("bar")
}

// The whole icon is stored, as the only thing on its sheet.
fn fault_if_untrimmed(text: Str) -> Fault? {
  image = sketch(text)
  Extent { width, height } = image.extent()
  job = Job {
    icons: [Icon { name: "icon", picture: image }],
    spec: SheetSpec { width, height, padding: 0 },
  }

  area = Rect { x: 0, y: 0, width, height }
  frame = Frame { ..dot_frame("icon", 0), width, height, area }
  find_fault(job, Atlas { sheets: [image], frames: [frame] })
}

test "a transparent border that was left on any side is found" {
  for text in ["../ab", "ab/..", ".a/.b", "a./b.", ".."] {
    expect fault_if_untrimmed(text) == :not_trimmed("icon")
  }

  for text in [".a./b.c/.d.", "a./.b", "."] { expect fault_if_untrimmed(text) is none }
}

test "a stored picture that sticks out of its icon is found" {
  expect fault_after((_, atlas) => atlas.frames[2].left = 1) == :not_trimmed("blank")
  expect fault_after((_, atlas) => atlas.frames[2].top = 1) == :not_trimmed("blank")
  expect fault_after((job, atlas) => {
    job.icons[0].picture = sketch("../.a")
    atlas.frames[0].width = 2
  }) == :not_trimmed("bar")
}

test "lost padding is found, at an edge, under a stray pixel and beside a transparent picture" {
  stray = sketch("......./.a.c.../.b..z../.......")
  expect fault_after((_, atlas) => atlas.frames[2].area.x = 6) == :lost_padding("blank")
  expect fault_after((_, atlas) => atlas.sheets[0] = stray) == :lost_padding("dot")
  expect fault_after((_, atlas) => atlas.frames[2].area.x = 4) == :lost_padding("dot")
  expect fault_after((job, _) => job.spec.height = 3) == :sheet_too_large
}

test "a sheet that no icon uses is found, and so is a spare row or column" {
  expect fault_after((_, atlas) => atlas.sheets.push(sketch("."))) == :unused_room(1)
  for text in ["......../.a.c..../.b....../........", "......./.a.c.../.b...../......./......."] {
    expect fault_after((job, atlas) => {
      job.spec = SheetSpec { width: 9, height: 9, padding: 1 }
      atlas.sheets[0] = sketch(text)
    }) == :unused_room(0)
  }
}

test "a stray pixel is found wherever it is" {
  (x, y) = (each(0..7), each(0..4))
  fault = fault_after((_, atlas) => atlas.sheets[0].paste(sketch("z"), x, y))
  if x >= 3 and y == 3 { expect fault == :stray_pixel(0) } else { expect fault is not none }
}

test "an icon on another sheet doesn't excuse a stray pixel" {
  expect fault_after((job, atlas) => {
    job.spec.padding = 0
    atlas.sheets = [sketch("..../.a.c/.b.."), sketch("....../.z....")]
    atlas.frames[2].sheet = 1
  }) == :stray_pixel(1)
}

test "a turn that isn't allowed is found" {
  expect fault_after((job, _) => job.icons[0].is_upright = true) == :turned("bar")
  expect fault_after((job, _) => job.may_turn = false) == :turned("bar")
}

test "a split group is found" {
  var job = example_job(), atlas = example_atlas()
  job.icons[0].groups = ["whole", "split"]
  job.icons[1].groups = ["whole"]
  job.icons[2].groups = ["split"]
  expect find_split_group(job, atlas) is none
  atlas.frames[2].sheet = 1
  expect find_split_group(job, atlas) == "split"
}
