// Reads and writes pictures as PNG files.
import ./libpng { Libpng }
import ./picture { Picture, pixel_of }

pub data Error { reason: Text }

// Colors are taken as they're stored, without applying gamma or a color profile.
pub fn decode(file: [u8]) -> Picture {
  // Only the hidden color of a fully transparent pixel differs from what libpng read.
  claim if succeeds {
    any Libpng.decode(given) returned raster {
      given == file
        and result.width == raster.width
        and result.height == raster.height
        and every i, rgba in raster.pixels {
          result.pixels[i] == if (rgba & 0xff) == 0 { 0 } else { rgba }
        }
    }
  }

  raster = Libpng.decode(file) catch e { fail Error { reason: e.message } }
  Picture { width: raster.width, height: raster.height, pixels: raster.pixels.map(pixel_of) }
}

// The file is read back before it's returned, since nothing is proved about libpng.
pub fn encode(image: Picture) -> List<u8> {
  claim if succeeds { decode(file: result) returned image }

  file = Libpng.encode(image.pixels, image.width, image.height) catch e {
    fail Error { reason: e.message }
  }

  if decode(file) != image {
    fail Error { reason: "it reads back as a different picture" }
  }

  file
}

// These bytes have been decoded, and gave this picture.
pub spec fn reads_as(contents: [u8], image: Picture) -> Bool {
  any decode(file) returned decoded { file == contents and decoded == image }
}
