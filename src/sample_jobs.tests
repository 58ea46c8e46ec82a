// Helpers for tests, which make jobs.
import ./geometry { Side, SheetSpec }
import ./job { Icon, Job }
import ./picture { Picture, clear, pixel_of }

// Every pixel is different, so a wrong turn or shift shows. Blocks of one size and tint match.
pub fn block(width: Side, height: Side, tint: u8 = 0) -> Picture {
  Picture.drawn_by(width, height, (x, y) => {
    pixel_of((u32(tint) << 24) | (u32(x) << 16) | (u32(y) << 8) | 0xff)
  })
}

// The icons are all different, and are named 0, 1, 2 and so on. There's no padding.
pub fn job_of(sheet_width: Side, sheet_height: Side, sizes: [(Int, Int)]) -> Job {
  icons = List.filled_by(sizes.size, i => {
    Icon { name: "{i}", picture: block(sizes[i].0, sizes[i].1, u8(i)) }
  })

  Job { icons, spec: SheetSpec { width: sheet_width, height: sheet_height, padding: 0 } }
}

pub type Few = Int where 0 <= it <= 2
pub type Short = Int where 1 <= it <= 6

// There are few enough choices that pictures often repeat, under different borders.
pub data IconRecipe {
  width: Short,
  height: Short,
  is_tinted: Bool,
  is_blank: Bool,
  border: (Few, Few, Few),
  is_upright: Bool,
}

// Every icon fits on the sheet.
pub data JobRecipe { icons: List<IconRecipe>, spare: (Short, Short), padding: Few, may_turn: Bool }

pub fn JobRecipe.job(self) -> Job {
  icons = List.filled_by(@icons.size, i => {
    recipe = @icons[i]
    (left, top, rest) = recipe.border
    var image = Picture.blank(left + recipe.width + rest, top + recipe.height + rest)
    if not (recipe.is_blank and recipe.is_tinted) {
      image.paste(
        block(recipe.width, recipe.height, if recipe.is_tinted { 1 } else { 0 }),
        left,
        top,
      )
    }

    Icon { name: "{i}", picture: image, is_upright: recipe.is_upright }
  })

  least = 5 + 2 * @padding
  spec = SheetSpec { width: least + @spare.0, height: least + @spare.1, padding: @padding }
  Job { icons, spec, may_turn: @may_turn }
}

// There's a text for each icon, with a letter for each of its groups.
pub fn with_groups(take job: Job, letters: [Str]) -> Job {
  for i, text in letters {
    job.icons[i].groups = text.char_list().map(letter => "{letter}")
  }

  job
}
