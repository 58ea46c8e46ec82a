// Saves an atlas in a folder, as PNG sheets and a file of coordinates.
//
// A sheet's name has a hash of its contents, so new sheets don't replace the ones that the old
// coordinates name. Saving the coordinates then switches to all of them at once.
import file_details
import io
import json { Json }
import xxh
import ./atlas { Atlas, Frame }
import ./picture { Picture }
import ./png

pub const coordinates_name = "coordinates.json"

pub data SheetFile { file: Text, width: Int, height: Int }
pub data Coordinates { sheets: List<SheetFile>, icons: List<Frame> }

Coordinates is Json

// The atlas was saved, but sheets of earlier runs may be left beside it.
pub data NotTidied { cause: io.Error }

pub fn save(folder: Path, atlas: Atlas) {
  claim never uses files except [files.read, io.make_folders, io.lock, save_file, remove_file]
  claim if succeeds { save_coordinates returned _ }

  // The coordinates are the atlas's, and each sheet is safe under its name before they're saved.
  claim before save_coordinates(into, coordinates) {
    into == folder
      and coordinates.icons == atlas.frames
      and coordinates.sheets.size == atlas.sheets.size
      and every i, listed in coordinates.sheets { was_saved(folder, listed, atlas.sheets[i]) }
  }

  // No name is saved twice, and the coordinates come last.
  claim before save_file(into, name, _) { into == folder and not save_file(name: name) called }
  claim before save_file(_, _, _) { not save_coordinates returned _ }

  // Nothing is removed until the new coordinates are safe, and then only sheets that they don't
  // name.
  claim before remove_file(from, name) {
    from == folder and is_sheet_name(name) and any save_coordinates(_, coordinates) returned _ {
      name != coordinates_name and every listed in coordinates.sheets { listed.file != name }
    }
  }

  // What's removed was seen to be a plain file, and not a folder or a link.
  claim before remove_file(_, name) {
    any file_details.metadata(path, follow) returned some(found) {
      path == path_of(folder, name) and not follow and found.kind == :file
    }
  }

  // Once the new coordinates are safe, no failure passes for a failure to save them.
  claim if save_coordinates returned _ { never (fails io.Error) }

  files = encode_all(atlas.sheets)
  io.make_folders(folder)

  // Without the lock, another run could remove these sheets before the coordinates name them.
  _lock = io.lock("{folder}/")

  var sheets = List<SheetFile>()
  for i, sheet in atlas.sheets {
    // Each sheet so far is safe, under a name that no later one can have.
    invariant every j, listed in sheets { j < i and was_saved(folder, listed, atlas.sheets[j]) }
    invariant save_file never failed
    invariant every save_file(_, saved, _) returned _ {
      any j in 0..i { saved == sheet_name(j, files[j]) }
    }

    prove every j in 0..i { sheet_name(j, files[j]) != sheet_name(i, files[i]) } by {
      names_differ(j, files[j], i, files[i])
    }

    name = sheet_name(i, files[i])
    save_file(folder, name, files[i])
    sheets.push(SheetFile { file: name, width: sheet.width, height: sheet.height })
  }

  save_coordinates(folder, Coordinates { sheets, icons: atlas.frames })
  remove_old_sheets(folder, sheets) catch io.Error(cause) { fail NotTidied { cause } }
}

fn remove_old_sheets(folder: Path, current: [SheetFile]) {
  for name in io.list_names(folder) {
    if not is_sheet_name(name) or current.any(sheet => sheet.file == name) { continue }
    found = file_details.metadata(path_of(folder, name), follow: false) else continue
    if found.kind == :file { remove_file(folder, name) }
  }
}

fn encode_all(sheets: [Picture]) -> List<List<u8>> {
  claim if succeeds {
    result.size == sheets.size and every i, file in result { png.reads_as(file, sheets[i]) }
  }

  var files = List<List<u8>>()
  for sheet in sheets { files.push(png.encode(sheet)) }

  files
}

// The file that's listed was saved, with bytes that libpng reads as this sheet.
spec fn was_saved(folder: Path, listed: SheetFile, sheet: Picture) -> Bool {
  listed.width == sheet.width
    and listed.height == sheet.height
    and any save_file(into, name, contents) returned _ {
      into == folder and name == listed.file and png.reads_as(contents, sheet)
    }
}

fn save_coordinates(folder: Path, coordinates: Coordinates) {
  claim if succeeds { save_file returned _ }
  claim before save_file(_, _, _) { not save_file called }
  claim before save_file(into, name, contents) {
    into == folder
      and name == coordinates_name
      and contents.size > 0
      and json.means(contents[..contents.size - 1], coordinates)
      and contents.last() == '\n'
  }

  save_file(folder, coordinates_name, json.pretty(json.encode(coordinates)) + "\n")
}

// Claims can compare names more easily than paths, so every change goes through these two.
fn save_file(folder: Path, name: Str, contents: [u8]) {
  claim never uses files except [io.save]
  claim if succeeds { io.save returned _ }
  claim before io.save(path, saved, durable) {
    path == path_of(folder, name) and saved == contents and durable
  }

  io.save(path_of(folder, name), contents)
}

fn remove_file(folder: Path, name: Str) {
  claim never uses files except [io.remove]
  claim before io.remove(path, _) { path == path_of(folder, name) }

  io.remove(path_of(folder, name))
}

fn path_of(folder: Path, name: Str) -> Path { "{folder}/{name}" }

fn sheet_name(number: Size, file: [u8]) -> Text {
  claim result != coordinates_name

  "sheet-{number}-{xxh.xxh64(file, 0).hex(16)}.png"
}

proof fn names_differ(a: Size, a_file: [u8], b: Size, b_file: [u8]) {
  require a != b
  claim sheet_name(a, a_file) != sheet_name(b, b_file)
}

// Only files with names like these are ever removed.
fn is_sheet_name(name: Str) -> Bool {
  stem = name.strip_suffix(".png") else return false
  parts = stem.split('-').list()
  ["sheet", number, hash] = parts else return false
  not number.is_empty()
    and number.bytes.all(c => c.is_digit())
    and hash.size == 16
    and hash.bytes.all(c => c is '0'..='9' | 'a'..='f')
}
