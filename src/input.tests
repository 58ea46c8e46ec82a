test is_icon_name {
  "a.png"             => true
  "menu/A.PnG"        => true
  "a.b/c.png"         => true
  "apng"              => false
  "a.png.bak"         => false
  "a.png/notes.txt"   => false
  ".png"              => false
  "menu/.a.png"       => false
  "menu/.cache/a.png" => false
}
