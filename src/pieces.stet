// Divides a passage among the helpers that are on offer.
import ./characters { is_selector }
import ./coverage { Announcement, Coverage }
import ./needs
import ./passage { Passage, Span }
import ./routing

// A helper that's ready. `number` is different for each announcement, even of the same helper.
pub data Offer { number: Int, name: Text, coverage: Frozen<Coverage> }

// The units `first..end` of a passage, and their text. `offer` is the position of the helper that's
// to set them, or none if nobody can.
pub data Piece { first: Size, end: Size, text: Text, offer: Size? }

pub fn divide(passage: Passage, offers: [Offer]) -> List<Piece> {
  // The pieces rejoin to exactly the original text, and each is a whole number of units.
  claim result.flat_map(piece => piece.text.bytes) == passage.text.bytes
  claim every piece in result { is_whole_units(passage, piece) }

  // A helper is only given what it can set, and only what nobody can set is left out.
  claim every piece in result {
    every i in piece.first..piece.end {
      if piece.offer is some(offer) {
        offer < offers.size and can_set(offers[offer], passage.units[i].span)
      } else {
        every offer in offers { not can_set(offer, passage.units[i].span) }
      }
    }
  }

  // A passage stays whole whenever one helper can handle it.
  claim every offer in offers {
    if every unit in passage.units { can_set(offer, unit.span) } { result.size <= 1 }
  }

  var able = List<List<Size>>()
  for unit in passage.units { able.push(who_can_set(offers, unit.span)) }
  cut(passage, routing.choose(able))
}

fn can_set(offer: Offer, span: Span) -> Bool {
  needs.of_span(span).all(need => offer.coverage.meets(need))
}

fn who_can_set(offers: [Offer], span: Span) -> List<Size> {
  claim every i: Size {
    result.has(i) == (i < offers.size and can_set(offers[i], span))
  }

  wanted = needs.of_span(span)
  var able = List<Size>()
  for at, offer in offers {
    if wanted.all(need => offer.coverage.meets(need)) { able.push(at) }
  }

  able
}

// Cuts the passage wherever its route changes, and nowhere else.
fn cut(passage: Passage, route: [Size?]) -> List<Piece> {
  require route.size == passage.units.size
  claim result.flat_map(piece => piece.text.bytes) == passage.text.bytes
  claim every piece in result { is_whole_units(passage, piece) and follows(route, piece) }
  claim if every offer in route { offer == route[0] } { result.size <= 1 }

  var pieces = List<Piece>(), first: Size = 0
  for at, offer in route {
    invariant first <= at and (first == at or at < route.size)
    invariant every i in first..at { route[i] == route[at] }
    invariant pieces.flat_map(piece => piece.text.bytes)
      == passage.text.bytes[..passage.start_of(first)]
    invariant if every other in route { other == route[0] } {
      pieces.size <= if at < route.size { 0 } else { 1 }
    }

    end = at + 1
    if end < route.size and route[end] == offer { continue }
    text = passage.text[passage.start_of(first)..passage.start_of(end)]
    pieces.push(Piece { first, end, text, offer })
    first = end
  }

  pieces
}

spec fn is_whole_units(passage: Passage, piece: Piece) -> Bool {
  (from, to) = (passage.start_of(piece.first), passage.start_of(piece.end))
  piece.first < piece.end <= passage.units.size
    and from <= to <= passage.text.size
    and piece.text.bytes == passage.text.bytes[from..to]
}

spec fn follows(route: [Size?], piece: Piece) -> Bool {
  piece.end <= route.size and every i in piece.first..piece.end { route[i] == piece.offer }
}

// No look-alikes: a helper can't set a span unless it announced each character of the base and of
// the ruby, and where a variant marker follows one, that very variant.
pub proof fn each_character_was_announced(
  announcement: Announcement,
  offer: Offer,
  span: Span,
  text: Str,
  at: Size,
  c: Char,
  next: Char,
) {
  spec codes = utf8_chars(text)

  require Coverage.of(announcement) returns announced and identical(offer.coverage, announced)
  require span.text == text or span.ruby == text
  require codes.get(at) == Int(c) and needs.is_drawn(Int(c)) and not is_selector(Int(c))
  require (codes.get(at + 1) else 0) == Int(next)

  claim if can_set(offer, span) {
    announcement.includes(if is_selector(Int(next)) { :variant(c, next) } else { :character(c) })
  }

  needs.no_character_is_missed(codes, at)
}
