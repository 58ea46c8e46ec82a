import ./sketches { sketch }

test "a turn is clockwise" { expect sketch("abc/def").turned() == sketch("da/eb/fc") }

test "cropping keeps the pixels in a rectangle" {
  area = Rect { x: 1, y: 1, width: 2, height: 1 }
  expect sketch("abcd/efgh/ijkl").cropped(area) == sketch("fg")
}

test "pasting changes nothing around it" {
  var sheet = Picture.blank(4, 3)
  sheet.paste(sketch("ab/cd"), 2, 1)
  expect sheet == sketch("..../..ab/..cd")
}

test "only a fully transparent pixel loses its color" {
  expect pixel_of(0xffff_ff00) == clear and pixel_of(0xffff_ff01) == 0xffff_ff01
}
