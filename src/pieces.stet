// Divides a passage among the helpers that are on offer.
part pieces_proof

import ./characters { is_selector }
import ./coverage { Announcement, Coverage }
import ./needs
import ./passage { Passage, Span }
import ./routing { latest, turns }

// A helper that's ready. `number` is different for each announcement, even of the same helper.
pub data Offer { number: Int, name: Text, coverage: Frozen<Coverage> }

// The units `first..end` of a passage, and their text. `offer` is the position of the helper that's
// to set them, or none if nobody can.
pub data Piece { first: Size, end: Size, text: Text, offer: Size? }

pub fn divide(passage: Passage, offers: [Offer]) -> List<Piece> {
  // The pieces rejoin to exactly the original text, and each is a whole number of units.
  claim result.flat_map(piece => piece.text.bytes) == passage.text.bytes
  claim every piece in result { is_whole_units(passage, piece) }
  claim takes_units_in_order(result, passage.units.size)

  // A helper is only given what it can set, and only what nobody can set is left out.
  claim every piece in result { is_well_placed(passage, offers, piece) }

  // A passage stays whole whenever one helper can handle it.
  claim if one_can_set_all(passage, offers) { result.size <= 1 }

  // The pieces change helper as few times as they can, and are only cut where they have to be.
  claim no_route_beats(passage, offers, turns(result.map(piece => piece.offer), result.size))
  claim every i in 1..result.size { result[i - 1].offer != result[i].offer }

  var able = List<List<Size>>()
  for unit in passage.units { able.push(who_can_set(offers, unit.span)) }
  route = routing.choose(able)
  prove every other: List<Size?> {
    if is_possible(passage, offers, other) { routing.is_route(able, other) }
  }

  cut(passage, route)
}

fn can_set(offer: Offer, span: Span) -> Bool {
  needs.of_span(span).all(need => offer.coverage.meets(need))
}

fn who_can_set(offers: [Offer], span: Span) -> List<Size> {
  claim every i: Size {
    result.has(i) == (i < offers.size and can_set(offers[i], span))
  }

  wanted = needs.of_span(span)
  var able = List<Size>()
  for at, offer in offers {
    if wanted.all(need => offer.coverage.meets(need)) { able.push(at) }
  }

  able
}

// Cuts the passage wherever its route changes, and nowhere else.
fn cut(passage: Passage, route: [Size?]) -> List<Piece> {
  require route.size == passage.units.size
  claim result.flat_map(piece => piece.text.bytes) == passage.text.bytes
  claim every piece in result { is_whole_units(passage, piece) and follows(route, piece) }
  claim if every offer in route { offer == route[0] } { result.size <= 1 }
  claim takes_units_in_order(result, route.size)
  claim every i in 1..result.size { result[i - 1].offer != result[i].offer }
  claim turns(result.map(piece => piece.offer), result.size) == turns(route, route.size)

  var pieces = List<Piece>(), first: Size = 0
  for at, offer in route {
    invariant first <= at and (first == at or at < route.size)
    invariant takes_units_in_order(pieces, first)
    invariant if pieces.last() is some(last) and first < route.size { last.offer != route[first] }
    invariant every i in first..at { route[i] == route[at] }
    invariant pieces.flat_map(piece => piece.text.bytes)
      == passage.text.bytes[..passage.start_of(first)]

    end = at + 1
    if end < route.size and route[end] == offer { continue }
    text = passage.text[passage.start_of(first)..passage.start_of(end)]
    pieces.push(Piece { first, end, text, offer })
    first = end
  }

  proof turns_of_pieces(route, pieces, pieces.size)
  pieces
}

// What `divide` claims, in one word for its callers.
pub spec fn is_plan(passage: Passage, offers: [Offer], plan: [Piece]) -> Bool {
  opaque

  plan.flat_map(piece => piece.text.bytes) == passage.text.bytes
    and takes_units_in_order(plan, passage.units.size)
    and is_sound(passage, offers, plan)
    and (plan.size <= 1 or not one_can_set_all(passage, offers))
    and no_route_beats(passage, offers, turns(plan.map(piece => piece.offer), plan.size))
}

pub spec fn is_sound(passage: Passage, offers: [Offer], plan: [Piece]) -> Bool {
  every piece in plan {
    is_whole_units(passage, piece) and is_well_placed(passage, offers, piece)
  }
}

pub spec fn one_can_set_all(passage: Passage, offers: [Offer]) -> Bool {
  any offer in offers {
    every unit in passage.units { can_set(offer, unit.span) }
  }
}

pub spec fn is_well_placed(passage: Passage, offers: [Offer], piece: Piece) -> Bool {
  piece.end <= passage.units.size
    and every i in piece.first..piece.end { may_go_to(offers, piece.offer, passage.units[i].span) }
}

// A span goes to a helper that can set it, or to none if there's no such helper.
spec fn may_go_to(offers: [Offer], chosen: Size?, span: Span) -> Bool {
  if chosen is some(offer) {
    offer < offers.size and can_set(offers[offer], span)
  } else {
    every offer in offers { not can_set(offer, span) }
  }
}

spec fn is_possible(passage: Passage, offers: [Offer], route: [Size?]) -> Bool {
  route.size == passage.units.size
    and every i, unit in passage.units { may_go_to(offers, route[i], unit.span) }
}

// Whether every way to set the passage has a helper take over at least `count` times.
pub spec fn no_route_beats(passage: Passage, offers: [Offer], count: Int) -> Bool {
  every route: List<Size?> {
    if is_possible(passage, offers, route) { count <= turns(route, route.size) }
  }
}

// Whether each of the first `count` units is in one piece.
pub spec fn takes_units_in_order(pieces: [Piece], count: Int) -> Bool {
  (pieces.last()?.end else 0) == count and every i, piece in pieces {
    piece.first == if i == 0 { 0 } else { pieces[i - 1].end }
  }
}

pub spec fn is_whole_units(passage: Passage, piece: Piece) -> Bool {
  (from, to) = (passage.start_of(piece.first), passage.start_of(piece.end))
  piece.first < piece.end <= passage.units.size
    and from <= to <= passage.text.size
    and piece.text.bytes == passage.text.bytes[from..to]
}

spec fn follows(route: [Size?], piece: Piece) -> Bool {
  piece.end <= route.size and every i in piece.first..piece.end { route[i] == piece.offer }
}

// No look-alikes: a helper can't set a span unless it announced each character of the base and of
// the ruby, and where a variant marker follows one, that very variant.
pub proof fn each_character_was_announced(
  announcement: Announcement,
  offer: Offer,
  span: Span,
  text: Str,
  at: Size,
  c: Char,
  next: Char,
) {
  spec codes = utf8_chars(text)

  require Coverage.of(announcement) returns announced and identical(offer.coverage, announced)
  require span.text == text or span.ruby == text
  require codes.get(at) == Int(c) and needs.is_drawn(Int(c)) and not is_selector(Int(c))
  require (codes.get(at + 1) else 0) == Int(next)

  claim if can_set(offer, span) {
    announcement.includes(if is_selector(Int(next)) { :variant(c, next) } else { :character(c) })
  }

  needs.no_character_is_missed(codes, at)
}
