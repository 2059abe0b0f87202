// Why the pieces change helper just as often as the route that they were cut by.
part of pieces

proof fn turns_of_pieces(route: [Size?], pieces: [Piece], count: Int) {
  spec helpers = pieces.map(piece => piece.offer)
  spec end = pieces.get(count - 1)?.end else 0

  require 0 <= count <= pieces.size and takes_units_in_order(pieces, route.size)
  require every piece in pieces { piece.first < piece.end and follows(route, piece) }

  claim turns(helpers, count) == turns(route, end) and latest(helpers, count) == latest(route, end)

  decreases count

  if count > 0 {
    turns_of_pieces(route, pieces, count - 1)
    no_turn_inside(route, pieces[count - 1], end)
  }
}

proof fn no_turn_inside(route: [Size?], piece: Piece, end: Int) {
  require piece.first < end <= piece.end and follows(route, piece)
  claim turns(route, end) == turns(route, piece.first + 1)
  claim latest(route, end) == latest(route, piece.first + 1)
  decreases end

  if end > piece.first + 1 { no_turn_inside(route, piece, end - 1) }
}
