// What a helper has announced that it can set.
import bitset { BitSet }
import json { Json }
import ./characters
import ./needs { Feature, Need }

// The first line that a helper writes. Code points are in hex, so that nothing on the way can
// normalize them.
pub data Announcement is Json {
  characters: List<Text>,     // such as "3041-3096" or "20BB7"
  variants: List<Text> = [],  // such as "845B E0100"
  features: List<Text> = [],
}

pub data BadEntry { entry: Text }

pub type Coverage { characters: BitSet, variants: Set<(Char, Char)>, features: List<Feature> }

pub fn Coverage.of(announcement: Announcement) -> Coverage {
  // A coverage meets all that was announced, and nothing else.
  claim if succeeds {
    every need: Need { result.meets(need) == announcement.includes(need) }
  }

  // Only an entry that can't be read spoils an announcement.
  claim succeeds
    == (every entry in announcement.characters { range_in(entry) is not none }
      and every entry in announcement.variants { variant_in(entry) is not none })

  Coverage {
    characters: parse_ranges(announcement.characters),
    variants: parse_variants(announcement.variants),
    // A helper may have features that no passage asks for, so unknown names are let by.
    features: Feature.all.filter(feature => announcement.features.has(feature.name)),
  }
}

fn parse_ranges(entries: [Text]) -> BitSet {
  claim succeeds == every entry in entries { range_in(entry) is not none }
  claim if succeeds {
    every code: Int { result.has(code) == has_character(entries, code) }
  }

  var codes = BitSet.new()
  for done, entry in entries {
    invariant every code: Int { codes.has(code) == has_character(entries[..done], code) }

    (first, last) = parse_range(entry) else fail BadEntry { entry }
    spec before = codes
    _ = codes.add_range(Int(first), Int(last) + 1)
    prove every code: Int {
      codes.has(code) == (before.has(code) or Int(first) <= code <= Int(last))
    }
  }

  codes
}

fn parse_variants(entries: [Text]) -> Set<(Char, Char)> {
  claim succeeds == every entry in entries { variant_in(entry) is not none }
  claim if succeeds {
    every pair: (Char, Char) { result.has(pair) == has_variant(entries, pair.0, pair.1) }
  }

  var variants = Set<(Char, Char)>()
  for done, entry in entries {
    invariant every pair: (Char, Char) {
      variants.has(pair) == has_variant(entries[..done], pair.0, pair.1)
    }

    variants.add(parse_variant(entry) else fail BadEntry { entry })
  }

  variants
}

fn parse_range(entry: Str) -> (Char, Char)? {
  claim codes_of(result) == range_in(entry)

  (from, to) = entry.cut('-')
  first = try parse_code_point(from)
  last = try parse_code_point(to else from)
  if first <= last { (first, last) } else { none }
}

fn parse_variant(entry: Str) -> (Char, Char)? {
  claim codes_of(result) == variant_in(entry)

  (base, rest) = entry.cut(' ')
  marker = try parse_code_point(try rest)
  if characters.is_variant_marker(marker) { (try parse_code_point(base), marker) } else { none }
}

fn parse_code_point(hex: Str) -> Char? { Char.of(try u32.of(try hex.parse_digits(16))) }

pub fn Coverage.meets(self, need: Need) -> Bool {
  match need {
    :character(c) => @characters.has(Int(c))
    :variant(base, marker) => @variants.has((base, marker))
    :feature(feature) => @features.has(feature)
  }
}

pub data Summary { characters: Int, variants: Int, features: List<Feature> }

pub fn Coverage.summary(self) -> Summary {
  Summary { characters: @characters.count(), variants: @variants.size, features: @features }
}

// What an announcement means, as README.md gives it. These share nothing with the code above.
pub spec fn Announcement.includes(self, need: Need) -> Bool {
  match need {
    :character(c) => has_character(@characters, Int(c))
    :variant(base, marker) => has_variant(@variants, base, marker)
    :feature(feature) => any name in @features { name == feature.name }
  }
}

spec fn has_character(entries: [Text], code: Int) -> Bool {
  any entry in entries {
    range_in(entry) is some((first, last)) and first <= code <= last
  }
}

spec fn has_variant(entries: [Text], base: Char, marker: Char) -> Bool {
  any entry in entries { variant_in(entry) == (Int(base), Int(marker)) }
}

spec fn range_in(entry: [u8]) -> (Int, Int)? {
  (from, to) = entry.cut('-')
  first = try code_point_in(from)
  last = if to is some(hex) { try code_point_in(hex) } else { first }
  if first <= last { (first, last) } else { none }
}

spec fn variant_in(entry: [u8]) -> (Int, Int)? {
  (base, some(marker)) = entry.cut(' ') else return none
  pair = (try code_point_in(base), try code_point_in(marker))
  if characters.is_selector(pair.1) { pair } else { none }
}

spec fn code_point_in(hex: [u8]) -> Int? {
  code = try hex.parse_digits(16)
  if 0 <= code < 0xD800 or 0xDFFF < code <= 0x10FFFF { code } else { none }
}

spec fn codes_of(pair: (Char, Char)?) -> (Int, Int)? {
  (first, second) = try pair
  (Int(first), Int(second))
}
