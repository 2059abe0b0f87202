// Why what `pieces.divide` claims of a plan is also true of the reply that reports it.
part of dispatch

proof fn reply_keeps_the_rules(
  passage: Passage,
  offers: [Offer],
  plan: [Piece],
  parts: [SetPiece],
) {
  require is_plan(passage, offers, plan) and are_pieces_of(offers, plan, parts)
  require fills(plan, parts.map(part => part.output))
  claim every part in parts { stands_alone(part.text) }
  claim is_whole_if_possible(passage, offers, parts)
  claim has_fewest_changes(passage, offers, parts)
  claim without_output(parts) == unsupported.without_helper(passage, plan)

  prove every piece in plan { stands_alone(piece.text) } by {
    cuts_are_safe(passage, piece.first, piece.end)
  }

  names_add_no_turns(
    offers,
    plan.map(piece => piece.offer),
    parts.map(part => part.helper),
    plan.size,
  )
  same_places(passage, offers, plan, parts, plan.size)
}

proof fn names_add_no_turns(offers: [Offer], route: [Size?], names: [Text?], count: Int) {
  require 0 <= count <= route.size and route.size == names.size
  require every at, chosen in route {
    names[at] == assembly.helper_name(offers, chosen) and (names[at] is none) == (chosen is none)
  }

  claim turns(names, count) <= turns(route, count)
  claim latest(names, count) == assembly.helper_name(offers, latest(route, count))
  decreases count

  if count > 0 { names_add_no_turns(offers, route, names, count - 1) }
}

proof fn same_places(
  passage: Passage,
  offers: [Offer],
  plan: [Piece],
  parts: [SetPiece],
  count: Int,
) {
  require 0 <= count <= plan.size and are_pieces_of(offers, plan, parts)
  require fills(plan, parts.map(part => part.output))
  require pieces.takes_units_in_order(plan, passage.units.size)
  require every piece in plan { pieces.is_whole_units(passage, piece) }
  claim without_output(parts[..count]) == unsupported.without_helper(passage, plan[..count])
  claim parts[..count].flat_map(part => part.text.bytes).size
    == passage.start_of(plan.get(count - 1)?.end else 0)
  decreases count

  if count > 0 { same_places(passage, offers, plan, parts, count - 1) }
}

proof fn shares_fill_the_plan(plan: [Piece], shares: [Share], outputs: [Text?]) {
  require every piece in plan { (piece.offer else -1) < shares.size }
  require every offer, share in shares { is_share_of(plan, offer, share) }
  require outputs.size == plan.size and is_merge_of(shares, outputs)
  claim fills(plan, outputs)

  prove every at, piece in plan {
    if piece.offer is some(offer) {
      any entry in shares[offer] { entry.0 == at }
    }
  }
}
