// Helpers' coverage, for the tests of several modules.
import ./coverage { Announcement, Coverage }
import ./pieces { Offer }

// body has everyday Japanese, names has a few rare characters and hiragana, and latin has no ruby.
// all has every character, but no features.
pub fn announcement(name: Str) -> Announcement {
  match name {
    "body" => Announcement {
      characters: ["20-7E", "3000-30FF", "4E00-9FFF"],
      features: ["ruby", "vertical_forms", "tate_chu_yoko"],
    }
    "names" => Announcement {
      characters: ["3041-3096", "20BB7", "7530", "57CE", "FA19"],  // 𠮷, 田, 城 and an old 神
      variants: ["845B E0100"],
      features: ["ruby"],
    }
    "latin" => Announcement { characters: ["20-17F"], features: ["sideways"] }
    "all" => Announcement { characters: ["0-10FFFF"] }
    else => panic("there's no such sample")
  }
}

pub fn coverage_of(name: Str) -> Frozen<Coverage> {
  Frozen.of(Coverage.of(announcement(name)) catch _ { panic("the samples are valid") })
}

pub fn offers(names: Str) -> List<Offer> {
  names.words().map(name => Offer { number: 0, name, coverage: coverage_of(name) })
}
