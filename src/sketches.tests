// Helpers for tests, which write small pictures as text.
import ./picture { Picture, clear, pixel_of }

// Rows are separated by slashes. A dot is transparent, and each letter is a color of its own.
pub fn sketch(text: Str) -> Picture {
  rows = text.split('/').list()
  Picture.drawn_by(rows[0].size, rows.size, (x, y) => {
    if rows[y][x] == '.' { clear } else { pixel_of((u32(rows[y][x]) << 24) | 0xff) }
  })
}
