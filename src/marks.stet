// The file that says which icons are upright, and which have to share a sheet.
import json { Json }
import ./job { Icon }

// Both hold the names of icons. `groups` is keyed by a group's name.
pub data Marks { upright: List<Text> = [], groups: Map<Text, List<Text>> = Map() }

Marks is Json

pub data UnknownIcon { name: Text }

// A misspelled field is refused, since skipping it would quietly turn an icon or split a group.
pub fn Marks.parse(file: [u8]) -> Marks { json.decode_strict<Marks>(file) }

// A name that no icon has is refused for the same reason.
pub fn Marks.apply(self, edit icons: [Icon]) {
  claim if succeeds {
    every icon in icons { icon.is_upright == @upright.has(icon.name) }
  }

  names = Set.of(icons.map(icon => copy icon.name))
  for name in @upright + @groups.values().flat_map(members => copy members) {
    if not names.has(name) { fail UnknownIcon { name } }
  }

  for edit icon in icons {
    icon.is_upright = @upright.has(icon.name)
    icon.groups = []
    for group, members in @groups {
      if members.has(icon.name) { icon.groups.push(group) }
    }
  }
}
