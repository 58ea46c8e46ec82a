// The system's libpng, which libpng.c calls. Use png.stet in place of this module.
import glue
import ./geometry { Side }

// The pixels are 0xRRGGBBAA, row by row from the top.
pub data Raster { width: Side, height: Side, pixels: List<u32> } where pixels.size == width * height

pub port Libpng {
  decode(file: [u8]) readonly -> Raster fails glue.LibraryError

  encode(pixels: [u32], width: Side, height: Side) readonly -> List<u8> fails glue.LibraryError
    require pixels.size == width * height
}
