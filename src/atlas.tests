import ./geometry { SheetSpec }
import ./job { Icon }
import ./sketches { sketch }

test "icons are trimmed, turned and drawn on sheets that are just large enough" {
  job = Job {
    icons: [
      Icon { name: "bar", picture: sketch("..../..../.abc") },
      Icon { name: "dots", picture: sketch("d.e") },
      Icon { name: "blank", picture: sketch("../..") },
    ],
    spec: SheetSpec { width: 99, height: 99, padding: 1 },
  }

  atlas = Atlas.draw(job, job.icons.map(icon => icon.trimmed()), [
    Placement { sheet: 0, x: 1, y: 1, is_turned: true },
    Placement { sheet: 0, x: 3, y: 1 },
    Placement { sheet: 1, x: 1, y: 1 },
  ])

  expect atlas.sheets == [sketch("......./.a.d.e./.b...../.c...../......."), sketch(".../.../...")]
  expect atlas.frames[0] == Frame {
    name: "bar",
    width: 4,
    height: 3,
    left: 1,
    top: 2,
    sheet: 0,
    area: Rect { x: 1, y: 1, width: 1, height: 3 },
    is_turned: true,
  }
}
