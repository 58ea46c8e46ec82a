// The file that says which icons are upright, and which have to share a sheet.
import json { Json }
import ./atlas { Frame }
import ./job { Icon }

// Both hold the names of icons. `groups` is keyed by a group's name.
pub data Marks { upright: List<Text> = [], groups: Map<Text, List<Text>> = Map() }

Marks is Json

pub data UnknownIcon { name: Text }

// A misspelled field is refused, since skipping it would quietly turn an icon or split a group.
pub fn Marks.parse(file: [u8]) -> Marks { json.decode_strict<Marks>(file) }

// A name that no icon has is refused for the same reason.
pub fn Marks.apply(self, edit icons: [Icon]) {
  claim succeeds == @name_only(old icons)
  claim if succeeds {
    every icon in icons { @are_on(icon) }
  }

  claim have_same_pictures(icons, old icons)

  names = Set.of(icons.map(icon => copy icon.name))
  refuse_unknown(@upright, names)
  for _, members in @groups { refuse_unknown(members, names) }

  for edit icon in icons {
    icon.is_upright = @upright.has(icon.name)
    icon.groups = @groups_of(icon.name)
  }
}

fn refuse_unknown(marked: [Text], names: Set<Text>) {
  claim succeeds == every name in marked { names.has(name) }

  for name in marked {
    if not names.has(name) { fail UnknownIcon { name } }
  }
}

fn Marks.groups_of(self, name: Text) -> List<Text> {
  claim every group: Text { result.has(group) == @puts_in(group, name) }

  var groups = List<Text>()
  for group, members in @groups {
    if members.has(name) { groups.push(group) }
  }

  groups
}

// The icon has all the marks that name it, and no others.
pub spec fn Marks.are_on(self, icon: Icon) -> Bool {
  icon.is_upright == @upright.has(icon.name)
    and every group: Text { icon.groups.has(group) == @puts_in(group, icon.name) }
}

// No icon that's named as upright is turned, and no two that a group names are on different sheets.
pub spec fn Marks.are_kept_by(self, frames: [Frame]) -> Bool {
  (every frame in frames { not (frame.is_turned and @upright.has(frame.name)) })
    and every _, members in @groups {
      every a in frames {
        every b in frames {
          if members.has(a.name) and members.has(b.name) { a.sheet == b.sheet }
        }
      }
    }
}

pub spec fn Marks.puts_in(self, group: Text, name: Text) -> Bool {
  @groups.get(group) is some(members) and members.has(name)
}

pub spec fn Marks.name_only(self, icons: [Icon]) -> Bool {
  (every name in @upright {
    any icon in icons { icon.name == name }
  })
    and every _, members in @groups {
      every name in members {
        any icon in icons { icon.name == name }
      }
    }
}

pub spec fn have_same_pictures(a: [Icon], b: [Icon]) -> Bool {
  a.size == b.size
    and every i in 0..a.size { a[i].name == b[i].name and a[i].picture == b[i].picture }
}
