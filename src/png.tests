// These tests call the real libpng. The samples were made without it.
import codec
import ./sample_pngs { Chunk, Kind, PngRecipe, Sample }
import ./sketches { sketch }

// 3 by 1, with 2 bits a pixel: hidden white, half transparent red, and blue.
const with_palette = "iVBORw0KGgoAAAANSUhEUgAAAAMAAAABAgMAAABmjvwnAAAACVBMVEX/////AAAAAP+3l+0c"
  + "AAAAAnRSTlMAgJsrThgAAAAKSURBVHjaY5AAAAAaABmAAI67AAAAAElFTkSuQmCC"

// 2 by 2, with the grays 0x10, 0x20, 0x30 and 0x40.
const interlaced_gray = "iVBORw0KGgoAAAANSUhEUgAAAAIAAAACCAAAAAEg2mJuAAAAD0lEQVR42mMQYFBgMHAAAAGH"
  + "AKEfRG2XAAAAAElFTkSuQmCC"

// 2 by 1, with a gamma of 1: 0x102030, and then 0xff00ff, which is named as transparent.
const linear_with_key = "iVBORw0KGgoAAAANSUhEUgAAAAIAAAABCAIAAAB7QOjdAAAABGdBTUEAAYagMeiWXwAAAAZ0"
  + "Uk5TAP8AAAD/icAvkAAAAA9JREFUeNpjEFAw+M/wHwAFwwJfW5uRVQAAAABJRU5ErkJggg=="

// 1 by 1, with the gray 0x1234.
const sixteen_bits = "iVBORw0KGgoAAAANSUhEUgAAAAEAAAABEAAAAABq7kcWAAAAC0lEQVR42mMQMgEAAFsARwVf"
  + "bIIAAAAASUVORK5CYII="

// It says that it is 900,000 by 900,000.
const boastful = "iVBORw0KGgoAAAANSUhEUgANu6AADbugCAYAAADQvZGPAAAAC0lEQVR42mNgAAIAAAUAAen6"
  + "3NgAAAAASUVORK5CYII="

// Each is 2 by 1, with a palette of magenta and green, and has the right CRC in every chunk. In the
// first two, magenta is meant to be transparent.
const too_many_alphas = "iVBORw0KGgoAAAANSUhEUgAAAAIAAAABCAMAAADD/I+4AAAABlBMVEX/AP8A/wAMgumA"
  + "AAAAA3RSTlMA//9EUNYhAAAAC0lEQVR4nGNgYAQAAAQAAr96P0oAAAAASUVORK5CYII="

const late_alphas = "iVBORw0KGgoAAAANSUhEUgAAAAIAAAABCAMAAADD/I+4AAAABlBMVEX/AP8A/wAMgumA"
  + "AAAAC0lEQVR4nGNgYAQAAAQAAr96P0oAAAABdFJOUwBA5thmAAAAAElFTkSuQmCC"

const third_color = "iVBORw0KGgoAAAANSUhEUgAAAAIAAAABCAMAAADD/I+4AAAABlBMVEX/AP8A/wAMgumA"
  + "AAAAC0lEQVR4nGNgZAIAAAcABHZJ4ygAAAAASUVORK5CYII="

const changed_pixel = "iVBORw0KGgoAAAANSUhEUgAAAAIAAAABCAMAAADD/I+4AAAABlBMVEX/AP8A/wAMgumA"
  + "AAAACklEQVR4AQEDAPz/AAAAfKev8wAAAARJREFUAAQAAgMkLvcAAAAASUVORK5CYII="

fn sample(text: Str) -> List<u8> { codec.from_base64(text) else panic("a sample is base64") }

test "each kind of PNG is read with its exact colors" {
  expect decode(sample(with_palette)).pixels == [0, 0xff00_0080, 0x0000_ffff]
  expect decode(sample(linear_with_key)).pixels == [0x1020_30ff, 0]
  expect decode(sample(interlaced_gray))
    == Picture { width: 2, height: 2, pixels: [0x1010_10ff, 0x2020_20ff, 0x3030_30ff, 0x4040_40ff] }
}

test "a picture whose colors wouldn't survive is refused" {
  expect decode(sample(sixteen_bits)) fails Error {
    reason: "it has 16 bits a channel, and sheets have 8",
  }
}

test "a size that the file can't hold is refused before memory is taken for it" {
  expect decode(sample(boastful)) fails Error {
    reason: "the file is too short for its width and height",
  }
}

test "a file that's cut short or has a changed byte is refused" {
  file = sample(with_palette)
  for at in 0..file.size {
    expect decode(file[..at]) fails Error { .. }

    var changed = copy file
    changed[at] ^= 1
    expect decode(changed) fails Error { .. }
  }
}

test "a file whose pixels would have to be guessed is refused" {
  (file, reason) = each(
    (too_many_alphas, "tRNS: invalid"),
    (late_alphas, "tRNS: out of place"),
    (third_color, "a pixel's color isn't in the palette"),
    (changed_pixel, "IDAT: incorrect data check"),
  )

  expect decode(sample(file)) fails Error { reason }
}

test "every sound PNG is read as the picture that it stands for" (recipe: PngRecipe) {
  for kind in Kind.all {
    sound = recipe.sample(kind)
    expect decode(sound.file()) == sound.picture
  }
}

// Returns the files that a faulty writer might make of a sample. None stands for another picture.
fn botched(sound: Sample, noise: u16) -> List<Sample> {
  var files = List<Sample>()
  for i, chunk in sound.chunks {
    for place in 0..sound.chunks.size {
      var moved = copy sound, repeated = copy sound
      moved.chunks.insert(place, moved.chunks.remove(i))
      repeated.chunks.insert(place, chunk)
      files.extend([moved, repeated])
    }

    var changed = copy sound
    edit contents = changed.chunks[i].contents
    match chunk.name {
      "PLTE" => contents.truncate(contents.size - 3)
      "tRNS" => contents.grow_by(1 + Int(noise) % 256, 0xff)
      else => if not contents.is_empty() { contents[Int(noise) % contents.size] ^= 1 }
    }

    files.push(changed)
  }

  files
}

test "a faulty PNG is never read as a different picture" (recipe: PngRecipe, noise: u16) {
  for kind in Kind.all {
    for faulty in botched(recipe.sample(kind), noise) {
      image = decode(faulty.file()) catch Error(_) { continue }
      expect image == faulty.picture
    }
  }
}

test "no chunk that leaves the pixels alone gets an icon refused" (recipe: PngRecipe, junk: [u8]) {
  name = each("iCCP", "gAMA", "sRGB", "bKGD", "zTXt", "eXIf", "acTL", "fdAT", "mkBF")
  var file = recipe.sample(:palette_4)
  file.chunks.insert(each(0, file.chunks.size), Chunk { name, contents: junk })
  expect decode(file.file()) == file.picture
}

test "an editor's own data may be larger than libpng's usual limit" {
  recipe = PngRecipe { width: 2, height: 2, is_interlaced: false, has_alphas: false, seed: 0 }
  var file = recipe.sample(:rgba)
  file.chunks.insert(0, Chunk { name: "mkBF", contents: List.filled(9_000_000, u8(0)) })
  expect decode(file.file()) == file.picture
}

type Small = Int where 1 <= it <= 9

test "what's written reads back the same" (width: Small, height: Small, seed: u32) {
  image = Picture.drawn_by(width, height, (x, y) => pixel_of(seed *% u32(1 + x + 9 * y)))
  expect decode(encode(image)) == image
}

test "a file that libpng got wrong isn't returned" {
  Libpng.encode.answer_next(sample(with_palette))
  expect encode(sketch("abc")) fails Error { reason: "it reads back as a different picture" }
}
