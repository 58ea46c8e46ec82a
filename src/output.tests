import system { FakeDisk }
import ./geometry { Rect }
import ./libpng { Libpng }
import ./sketches { sketch }

with Fs, Disk, FileInfo, FileControl = FakeDisk.new()

fn atlas_of(sheets: [Str]) -> Atlas {
  area = Rect { x: 0, y: 0, width: 1, height: 2 }
  frame = Frame {
    name: "a.png",
    width: 5,
    height: 6,
    left: 3,
    top: 4,
    sheet: 0,
    area,
    is_turned: true,
  }

  Atlas { sheets: sheets.map(text => sketch(text)), frames: [frame] }
}

fn load(folder: Path) -> Atlas {
  coordinates = json.decode<Coordinates>(io.read("{folder}/coordinates.json"))
  sheets = coordinates.sheets.map(sheet => png.decode(io.read("{folder}/{sheet.file}")))
  Atlas { sheets, frames: coordinates.icons }
}

test "the coordinates have the documented fields" {
  save("out", atlas_of(["a/b"]))
  [_, file] = io.list_names("out") else panic("there are two files")
  expect io.read_text("out/coordinates.json").words().list().join("")
    == `{"sheets":[{"file":"`
      + file
      + `","width":1,"height":2}],"icons":[{"name":"a.png",`
      + `"width":5,"height":6,"left":3,"top":4,"sheet":0,`
      + `"area":{"x":0,"y":0,"width":1,"height":2},"turned":true}]}`
}

test "a second save removes the first one's sheets, and nothing else" {
  others = ["logo.png", "sheet-1.png", "sheet-1-draft.png", "sheet-x-0123456789abcdef.png"]
  for name in others { Fs.files["out/{name}"] = [] }
  save("out", atlas_of(["a/b", "c", "d"]))
  save("out", atlas_of(["a/b", "e"]))
  expect load("out") == atlas_of(["a/b", "e"])
  expect io.list_names("out").size == others.size + 3
  for name in others { expect Fs.files.has("out/{name}") }
}

test "a power cut leaves the old atlas or the new one" {
  before = atlas_of(["a/b", "c", "d"])
  after = Atlas { ..atlas_of(["e/f", "g"]), frames: [] }
  save("out", before)

  changes = each(0..=30)
  Disk.power_loss_after = changes
  is_saved = {
    save("out", after)
    true
  } catch _ {
    false
  }

  expect is_saved or changes < 30  // So every change has had its turn.
  Disk.restart(each(0..5))
  expect load("out") == after or (not is_saved and load("out") == before)
}

test "a disk that fails once leaves the old atlas or the new one, and the next save tidies up" {
  before = atlas_of(["a/b", "c", "d"])
  after = Atlas { ..atlas_of(["e/f", "c"]), frames: [] }
  save("out", before)

  changes = each(0..=30)
  Fs.failing_changes = [changes]
  is_saved = {
    save("out", after)
    true
  } catch _ {
    false
  }

  expect is_saved or changes < 30  // So every change has had its turn.
  expect changes > 0 or not is_saved
  expect load("out") == after or (not is_saved and load("out") == before)

  Fs.failing_changes = []
  save("out", before)
  expect load("out") == before and io.list_names("out").count(name => is_sheet_name(name)) == 3
}

test "nothing is touched if a sheet can't be encoded" {
  save("out", atlas_of(["a/b"]))
  files = copy Fs.files
  wrong_file = png.encode(sketch("z"))
  Libpng.encode.answer_next(png.encode(sketch("c/d")))
  Libpng.encode.answer_next(wrong_file)
  expect save("out", atlas_of(["c/d", "e"])) fails png.Error { .. }
  expect Fs.files == files
}

test "every name that a sheet gets is one that a later save removes" (number: Size, file: [u8]) {
  expect is_sheet_name(sheet_name(number, file))
}

test is_sheet_name {
  "sheet-12-0123456789abcdef.png"    => true
  "sheet--0123456789abcdef.png"      => false
  "sheet-1-0123456789abcde.png"      => false
  "sheet-1-0123456789abcdef0.png"    => false
  "sheet-1-0123456789abcdeg.png"     => false
  "sheet-1-0123456789abcdef.png.bak" => false
  "sheet-1-0123456789abcdef-old.png" => false
  "other-1-0123456789abcdef.png"     => false
}
