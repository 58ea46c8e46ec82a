// What's to be packed.
import ./geometry { Offset, SheetSpec }
import ./old_module { OldModule }
import ./picture { Picture }

// The icons that name a group have to share a sheet.
pub data Icon { name: Text, picture: Picture, is_upright: Bool = false, groups: List<Text> = [] }

pub spec fn Icon.is_unmarked(self) -> Bool { not @is_upright and @groups.size == 0 }

pub data Job { icons: List<Icon>, spec: SheetSpec, may_turn: Bool = false }

// An icon without its transparent border, and where that part was in the whole.
pub data Trimmed { picture: Picture, left: Offset, top: Offset }

pub fn Icon.trimmed(self) -> Trimmed {
  kept = OldModule.trim(@picture.pixels, @picture.width, @picture.height)
  Trimmed { picture: @picture.cropped(kept), left: kept.x, top: kept.y }
}
