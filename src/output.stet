// Saves an atlas in a folder, as PNG sheets and a file of coordinates.
//
// A sheet's name has a hash of its contents, so new sheets don't replace the ones that the old
// coordinates name. Saving the coordinates then switches to all of them at once.
import io
import json { Json }
import xxh
import ./atlas { Atlas, Frame }
import ./png

pub const coordinates_name = "coordinates.json"

pub data SheetFile { file: Text, width: Int, height: Int }
pub data Coordinates { sheets: List<SheetFile>, icons: List<Frame> }

Coordinates is Json

pub fn save(folder: Path, atlas: Atlas) {
  // Nothing is removed until the new coordinates are safe.
  claim before io.remove(_, _) { save_coordinates returned _ }

  files = atlas.sheets.map(sheet => png.encode(sheet))
  io.make_folders(folder)

  // Without the lock, another run could remove these sheets before the coordinates name them.
  _lock = io.lock("{folder}/")

  var sheets = List<SheetFile>()
  for i, sheet in atlas.sheets {
    name = sheet_name(i, files[i])
    io.save("{folder}/{name}", files[i])
    sheets.push(SheetFile { file: name, width: sheet.width, height: sheet.height })
  }

  save_coordinates(folder, Coordinates { sheets, icons: atlas.frames })
  for name in io.list_names(folder) {
    is_current = sheets.any(sheet => sheet.file == name)
    if is_sheet_name(name) and not is_current { io.remove("{folder}/{name}") }
  }
}

fn save_coordinates(folder: Path, coordinates: Coordinates) {
  io.save("{folder}/{coordinates_name}", json.pretty(json.encode(coordinates)) + "\n")
}

fn sheet_name(number: Size, file: [u8]) -> Text {
  "sheet-{number}-{xxh.xxh64(file, 0).hex(16)}.png"
}

// Only files with names like these are ever removed.
fn is_sheet_name(name: Str) -> Bool {
  stem = name.strip_suffix(".png") else return false
  parts = stem.split('-').list()
  ["sheet", number, hash] = parts else return false
  not number.is_empty()
    and number.bytes.all(c => c.is_digit())
    and hash.size == 16
    and hash.bytes.all(c => c is '0'..='9' | 'a'..='f')
}
