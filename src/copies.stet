// The part of the audit that looks for a picture that's stored more often than it has to be. It
// compares the icons afresh, and doesn't ask the packer which ones are the same.
import ./atlas { Atlas, Frame }
import ./job { Job }
import ./picture { Picture }
import ./promises { are_twins, is_sound, pixel }

// Returns an icon whose picture is also stored elsewhere, though no group needs this copy.
pub fn find_spare(job: Job, atlas: Atlas) -> Text? {
  proved require is_sound(job, atlas)
  claim (result is none) == promises.stores_once(job, atlas)

  numbers = number_pictures(job, atlas)
  for i, icon in job.icons {
    if is_spare(i, numbers, job, atlas) { return icon.name }
  }

  none
}

// Two icons have the same number exactly if they have the same picture.
spec fn tells_twins(numbers: [Size], job: Job, atlas: Atlas) -> Bool {
  numbers.size == job.icons.size
    and atlas.frames.size == job.icons.size
    and every i in 0..numbers.size {
      every j in 0..numbers.size { (numbers[i] == numbers[j]) == are_twins(i, j, job, atlas) }
    }
}

fn is_spare(i: Size, numbers: [Size], job: Job, atlas: Atlas) -> Bool {
  proved require i < numbers.size and tells_twins(numbers, job, atlas)
  claim result == not promises.is_no_spare_copy(i, job, atlas)

  frame = atlas.frames[i]
  var is_elsewhere = false, is_needed_here = false
  for j, number in numbers {
    invariant is_elsewhere == any k in 0..j {
      numbers[k] == numbers[i] and atlas.frames[k].sheet != frame.sheet
    }

    invariant is_needed_here == any k in 0..j {
      numbers[k] == numbers[i]
        and atlas.frames[k].sheet == frame.sheet
        and job.icons[k].groups.size > 0
    }

    if number != numbers[i] { continue }
    twin = atlas.frames[j]
    if twin.sheet != frame.sheet {
      is_elsewhere = true
    } else if twin.area != frame.area {
      return true
    } else if not job.icons[j].groups.is_empty() {
      is_needed_here = true
    }
  }

  is_elsewhere and not is_needed_here
}

// Numbers each icon by the position of the first one that has its picture.
fn number_pictures(job: Job, atlas: Atlas) -> List<Size> {
  proved require is_sound(job, atlas)
  claim tells_twins(result, job, atlas)

  var first_with = Map<Picture, Size>(), numbers = List<Size>()
  for i in 0..job.icons.size {
    invariant numbers.size == i
    invariant every part, first in first_with {
      first < i and part == stored_part(first, job, atlas)
    }

    invariant every j in 0..i { first_with.get(stored_part(j, job, atlas)) == numbers[j] }

    numbers.push(first_with.get_or_insert(stored_part(i, job, atlas), i))
  }

  prove every i in 0..numbers.size {
    every j in 0..numbers.size {
      (stored_part(i, job, atlas) == stored_part(j, job, atlas)) == are_twins(i, j, job, atlas)
    }
  } by {
    equal_parts_match(job.icons[i].picture, atlas.frames[i], job.icons[j].picture, atlas.frames[j])
  }

  numbers
}

fn stored_part(i: Size, job: Job, atlas: Atlas) -> Picture {
  job.icons[i].picture.cropped(atlas.frames[i].kept_part())
}

proof fn equal_parts_match(one: Picture, a: Frame, other: Picture, b: Frame) {
  require a.kept_part().right() <= one.width, a.kept_part().bottom() <= one.height
  require b.kept_part().right() <= other.width, b.kept_part().bottom() <= other.height
  claim (one.cropped(a.kept_part()) == other.cropped(b.kept_part()))
    == promises.match_when_trimmed(one, a, other, b)

  equal_if_pixels_match(one.cropped(a.kept_part()), other.cropped(b.kept_part()))
}

proof fn equal_if_pixels_match(a: Picture, b: Picture) {
  claim if a.width == b.width and a.height == b.height and every y in 0..a.height {
    every x in 0..a.width { pixel(a, x, y) == pixel(b, x, y) }
  } {
    a == b
  }

  prove every i in 0..a.pixels.size { a.pixels[i] == pixel(a, i % a.width, i / a.width) }
}
