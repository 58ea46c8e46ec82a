// Reads the icons in a folder.
import io
import system
import ./job { Icon }
import ./picture { Picture }
import ./png

pub type Error = no_icons | bad_picture(name: Text, reason: Text)

// Returns the PNG files in and below the folder, sorted by name. An icon's name is its path there.
pub fn read_icons(folder: Path) -> List<Icon> {
  // No icon is left out, and each has the picture that's in its own file.
  claim if succeeds {
    any io.walk(walked, _, _) returned entries {
      walked == folder and every entry in entries { is_accounted_for(entry, result) }
    }
  }

  // Nothing else is taken for an icon, and none has a mark yet.
  claim if succeeds {
    any io.walk(walked, _, _) returned entries {
      walked == folder and every icon in result { is_from(entries, icon) and icon.is_unmarked() }
    }
  }

  // A name is spelled byte for byte as it is on the disk.
  claim if succeeds {
    every icon in result { system.raw_name_bytes(icon.name) == icon.name.bytes }
  }

  var icons = List<Icon>()
  entries = io.walk(folder, enter: below => not is_hidden(below))
  for i, entry in entries {
    invariant every j in 0..i { is_accounted_for(entries[j], icons) }

    if not is_icon_name(entry.name) { continue }

    // Unlike the entry's own stat, this one follows a link.
    if io.stat(entry.path) is some(target) and target.kind == :folder { continue }

    // A listing has stand-ins for bytes that aren't UTF-8, and nobody would look an icon up by
    // those.
    if system.raw_name_bytes(entry.name) != entry.name.bytes {
      fail Error.bad_picture(entry.name, "its name isn't UTF-8")
    }

    image = png.decode(io.read(entry.path)) catch png.Error(e) {
      fail Error.bad_picture(entry.name, e.reason)
    }

    icons.push(Icon { name: entry.name, picture: image })
  }

  // This is probably the wrong folder, and going on would remove the sheets of the last run.
  if icons.is_empty() { fail Error.no_icons }
  icons
}

spec fn is_accounted_for(entry: io.WalkEntry, icons: [Icon]) -> Bool {
  not is_icon_name(entry.name)
    or (any io.stat(path) returned some(target) { path == entry.path and target.kind == :folder })
    or any icon in icons {
      icon.name == entry.name and was_read(entry.path, icon.picture)
    }
}

spec fn is_from(entries: [io.WalkEntry], icon: Icon) -> Bool {
  is_icon_name(icon.name) and any entry in entries {
    entry.name == icon.name and was_read(entry.path, icon.picture)
  }
}

spec fn was_read(file: Path, image: Picture) -> Bool {
  any io.read(path, _) returned contents { path == file and png.reads_as(contents, image) }
}

fn is_icon_name(path: Str) -> Bool { path.lower_ascii().ends_with(".png") and not is_hidden(path) }

fn is_hidden(path: Str) -> Bool { path.starts_with(".") or path.contains("/.") }
