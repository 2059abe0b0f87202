// What a helper has announced that it can set.
import bitset { BitSet }
import json { Json }
import ./characters
import ./needs { Feature, Need }

// The first line that a helper writes. Code points are in hex, so that nothing on the way can
// normalize them.
pub data Announcement is Json {
  characters: List<Text>,     // such as "3041-3096" or "20BB7"
  variants: List<Text> = [],  // such as "845B E0100"
  features: List<Text> = [],
}

pub data BadEntry { entry: Text }

pub type Coverage { characters: BitSet, variants: Set<(Char, Char)>, features: List<Feature> }

pub fn Coverage.of(announcement: Announcement) -> Coverage {
  var coverage = Coverage {
    characters: BitSet.new(),
    variants: Set(),
    // A helper may have features that no passage asks for, so unknown names are let by.
    features: Feature.all.filter(feature => announcement.features.has(feature.name)),
  }

  for entry in announcement.characters {
    (first, last) = parse_range(entry) else fail BadEntry { entry }
    _ = coverage.characters.add_range(Int(first), Int(last) + 1)
  }

  for entry in announcement.variants {
    coverage.variants.add(parse_variant(entry) else fail BadEntry { entry })
  }

  coverage
}

fn parse_range(entry: Str) -> (Char, Char)? {
  (from, to) = entry.cut('-')
  first = try parse_code_point(from)
  last = try parse_code_point(to else from)
  if first <= last { (first, last) } else { none }
}

fn parse_variant(entry: Str) -> (Char, Char)? {
  (base, rest) = entry.cut(' ')
  marker = try parse_code_point(try rest)
  if characters.is_variant_marker(marker) { (try parse_code_point(base), marker) } else { none }
}

fn parse_code_point(hex: Str) -> Char? { Char.of(try u32.of(try hex.parse_digits(16))) }

pub fn Coverage.meets(self, need: Need) -> Bool {
  match need {
    :character(c) => @characters.has(Int(c))
    :variant(base, marker) => @variants.has((base, marker))
    :feature(feature) => @features.has(feature)
  }
}

pub data Summary { characters: Int, variants: Int, features: List<Feature> }

pub fn Coverage.summary(self) -> Summary {
  Summary { characters: @characters.count(), variants: @variants.size, features: @features }
}
