{
  "characters": ["20-7E", "2014-2026", "3000-30FF", "4E00-9FFF", "FF01-FF60"],
  "features": ["ruby", "vertical_forms", "tate_chu_yoko", "sideways"]
}
