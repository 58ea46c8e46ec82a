// Reads the icons in a folder.
import io
import ./job { Icon }
import ./png

pub type Error = no_icons | bad_picture(name: Text, reason: Text)

// Returns the PNG files in and below the folder, sorted by name. An icon's name is its path there.
pub fn read_icons(folder: Path) -> List<Icon> {
  var icons = List<Icon>()
  for entry in io.walk(folder, enter: below => not is_hidden(below)) {
    is_png = entry.name.lower_ascii().ends_with(".png")
    if not is_png or is_hidden(entry.name) { continue }

    // Unlike the entry's own stat, this one follows a link.
    if io.stat(entry.path) is some(target) and target.kind == :folder { continue }
    image = png.decode(io.read(entry.path)) catch png.Error(e) {
      fail Error.bad_picture(entry.name, e.reason)
    }

    icons.push(Icon { name: entry.name, picture: image })
  }

  // This is probably the wrong folder, and going on would remove the sheets of the last run.
  if icons.is_empty() { fail Error.no_icons }
  icons
}

fn is_hidden(path: Str) -> Bool { path.starts_with(".") or path.contains("/.") }
