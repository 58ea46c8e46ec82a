// A grid of pixels.
import ./geometry { Extent, Offset, Rect, Side }
import ./promises { pixel }

// 0xRRGGBBAA. There's only one fully transparent pixel, so trimming one away loses nothing.
pub type Pixel = u32 where it == 0 or it % 256 != 0

pub const clear: Pixel = 0

// Drops the hidden color of a fully transparent pixel.
pub fn pixel_of(rgba: u32) -> Pixel {
  claim result == if (rgba & 0xff) == 0 { 0 } else { rgba }

  if rgba % 256 == 0 { clear } else { rgba }
}

// The pixels go row by row, from the top.
pub data Picture { width: Side, height: Side, pixels: List<Pixel> }
  where pixels.size == width * height

pub fn Picture.blank(width: Side, height: Side) -> Picture {
  Picture { width, height, pixels: List.filled(width * height, clear) }
}

pub fn Picture.drawn_by(width: Side, height: Side, pixel_at: fn(Int, Int) -> Pixel) -> Picture {
  pixels = List.filled_by(width * height, i => pixel_at(i % width, i / width))
  Picture { width, height, pixels }
}

pub fn Picture.extent(self) -> Extent { Extent { width: @width, height: @height } }

pub fn Picture.at(self, x: Int, y: Int) -> Pixel {
  require 0 <= x < @width, 0 <= y < @height

  @pixels[y * @width + x]
}

pub fn Picture.cropped(self, area: Rect) -> Picture {
  require area.x + area.width <= @width, area.y + area.height <= @height
  claim result.width == area.width and result.height == area.height
  claim every y in 0..area.height {
    every x in 0..area.width { pixel(result, x, y) == pixel(self, area.x + x, area.y + y) }
  }

  Picture.drawn_by(area.width, area.height, (x, y) => @at(area.x + x, area.y + y))
}

// Returns the picture after a quarter turn clockwise.
pub fn Picture.turned(self) -> Picture {
  Picture.drawn_by(@height, @width, (x, y) => @at(y, @height - 1 - x))
}

pub fn Picture.paste(edit self, other: Picture, left: Offset, top: Offset) {
  require left + other.width <= @width, top + other.height <= @height

  for y in 0..other.height {
    for x in 0..other.width { @pixels[(top + y) * @width + left + x] = other.at(x, y) }
  }
}
