// Helpers for tests, which write PNG files as the standard describes them, without libpng.
import crc
import random
import ./picture { Picture, pixel_of }

// Every kind of PNG that has up to 8 bits a channel.
pub table Kind | color_type: u8 | depth: u8 | channels: Int {
  gray_1       | 0              | 1         | 1
  gray_2       | 0              | 2         | 1
  gray_4       | 0              | 4         | 1
  gray_8       | 0              | 8         | 1
  rgb          | 2              | 8         | 3
  palette_1    | 3              | 1         | 1
  palette_2    | 3              | 2         | 1
  palette_4    | 3              | 4         | 1
  palette_8    | 3              | 8         | 1
  gray_alpha   | 4              | 8         | 2
  rgba         | 6              | 8         | 4
}

pub type Length = Int where 1 <= it <= 9

pub data PngRecipe {
  width: Length,
  height: Length,
  is_interlaced: Bool,
  has_alphas: Bool,
  seed: u32,
}

pub data Chunk { name: Text, contents: List<u8> }

// The chunks are those between IHDR and IEND, and the picture is what they stand for.
pub data Sample { header: Chunk, chunks: List<Chunk>, picture: Picture }

pub fn PngRecipe.sample(self, kind: Kind) -> Sample {
  var rng = random.new(u64(@seed))
  has_palette = kind.color_type == 3
  levels = if has_palette { 1 + rng.below(1 << kind.depth) } else { 1 << kind.depth }
  values = List.filled_by(@width * @height, _ => {
    List.filled_by(kind.channels, _ => u8(rng.below(levels)))
  })

  var chunks = List<Chunk>(), palette = List<u8>(), alphas = List<u8>()
  if has_palette {
    palette = List.filled_by(3 * levels, _ => u8(rng.below(256)))
    chunks.push(Chunk { name: "PLTE", contents: palette })
  }

  // Without a palette, tRNS names the one color that's transparent.
  has_key = @has_alphas and kind.color_type is 0 | 2
  if has_key {
    alphas = values[0].flat_map(value => concat([u16(value).be_bytes()]))
  }

  if @has_alphas and has_palette {
    alphas = List.filled_by(1 + rng.below(levels), _ => u8(rng.below(4) * 85))
  }

  if not alphas.is_empty() { chunks.push(Chunk { name: "tRNS", contents: alphas }) }

  stream = stored(@scanlines(values, kind.depth))
  cut = stream.size - rng.below(8)
  chunks.push(Chunk { name: "IDAT", contents: stream[..cut] })
  chunks.push(Chunk { name: "IDAT", contents: stream[cut..] })

  picture = Picture.drawn_by(@width, @height, (x, y) => {
    value = values[y * @width + x]
    first = Int(value[0])
    gray = u8(first * 255 / ((1 << kind.depth) - 1))
    alpha = if has_key and value == values[0] { u8(0) } else { 255 }
    rgba = match kind.color_type {
      0 => concat([[gray, gray, gray, alpha]])
      2 => concat([value, [alpha]])
      3 => concat([palette[3 * first..3 * first + 3], [alphas.get(first) else 255]])
      4 => concat([[gray, gray, gray, value[1]]])
      else => value
    }

    pixel_of(rgba.be32(0) else panic("there are four channels"))
  })

  layout = [kind.depth, kind.color_type, 0, 0, if @is_interlaced { 1 } else { 0 }]
  header = concat([u32(@width).be_bytes(), u32(@height).be_bytes(), layout])
  Sample { header: Chunk { name: "IHDR", contents: header }, chunks, picture }
}

fn PngRecipe.scanlines(self, values: [List<u8>], depth: u8) -> List<u8> {
  // A pass has a first column and row, and a step across and down.
  passes: List<(Int, Int, Int, Int)> = if @is_interlaced {
    [
      (0, 0, 8, 8),
      (4, 0, 8, 8),
      (0, 4, 4, 8),
      (2, 0, 4, 4),
      (0, 2, 2, 4),
      (1, 0, 2, 2),
      (0, 1, 1, 2),
    ]
  } else {
    [(0, 0, 1, 1)]
  }

  var lines = List<u8>()
  for (left, top, across, down) in passes {
    if left >= @width { continue }
    for y in top..@height by down {
      lines.push(0)  // No filter is used.
      var spare_bits: u8 = 0
      for x in left..@width by across {
        for value in values[y * @width + x] {
          if spare_bits == 0 {
            lines.push(0)
            spare_bits = 8
          }

          spare_bits -= depth
          lines[lines.size - 1] |= value << spare_bits
        }
      }
    }
  }

  lines
}

// Returns a zlib stream that holds the bytes without compressing them.
fn stored(bytes: [u8]) -> List<u8> {
  var low = 1, high = 0
  for byte in bytes {
    low = (low + Int(byte)) % 65521
    high = (high + low) % 65521
  }

  size = u16(bytes.size)
  checksum = u32(high * 65536 + low)
  concat([[0x78, 1, 1], size.le_bytes(), (~size).le_bytes(), bytes, checksum.be_bytes()])
}

// Every chunk gets the right CRC, whatever has been done to it.
pub fn Sample.file(self) -> List<u8> {
  var file = concat([[0x89], "PNG\r\n", [0x1a], "\n"])
  for chunk in [@header] + @chunks + [Chunk { name: "IEND", contents: [] }] {
    body = concat([chunk.name, chunk.contents])
    file.put_be32(u32(chunk.contents.size))
    file.extend(body)
    file.put_be32(crc.crc32(0, body))
  }

  file
}
