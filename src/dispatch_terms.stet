// The words that dispatch's claims use. `parts` are a reply's pieces, as opposed to a plan's.
part of dispatch

spec fn available(ready: [Offer], reply: Typeset) -> List<Offer> {
  ready.filter(offer => not reply.unavailable.has(offer.name))
}

spec fn had_setback(name: Text) -> Bool {
  any carry_out failed Setback(setback) { setback.helper == name }
}

spec fn is_carried_out(passage: Passage, offers: [Offer], parts: [SetPiece]) -> Bool {
  any plan: List<Piece> {
    is_plan(passage, offers, plan)
      and are_pieces_of(offers, plan, parts)
      and fills(plan, parts.map(part => part.output))
      and are_outputs_of(passage, offers, plan, parts.map(part => part.output))
  }
}

// Whether the parts are just this plan's pieces, with their helpers.
spec fn are_pieces_of(offers: [Offer], plan: [Piece], parts: [SetPiece]) -> Bool {
  parts.size == plan.size and every at, piece in plan {
    parts[at].text == piece.text and parts[at].helper == assembly.helper_name(offers, piece.offer)
  }
}

// Whether a reply has this plan's pieces, and lists those that have no helper.
spec fn shows(passage: Passage, offers: [Offer], plan: [Piece], reply: Typeset) -> Bool {
  are_pieces_of(offers, plan, reply.pieces)
    and unsupported.places(reply.unsupported) == unsupported.without_helper(passage, plan)
}

spec fn is_whole_if_possible(passage: Passage, offers: [Offer], parts: [SetPiece]) -> Bool {
  not pieces.one_can_set_all(passage, offers)
    or (parts.size <= 1 and every part in parts { part.output is not none })
}

spec fn has_fewest_changes(passage: Passage, offers: [Offer], parts: [SetPiece]) -> Bool {
  pieces.no_route_beats(passage, offers, turns(parts.map(part => part.helper), parts.size))
}

spec fn sums_up_its_pieces(reply: Typeset) -> Bool {
  unsupported.places(reply.unsupported) == without_output(reply.pieces)
    and (reply.output is not none) == reply.unsupported.is_empty()
    and if reply.output is some(output) { output.bytes == assembly.outputs_in_order(reply.pieces) }
}

// The text of each piece that has no output, and how many bytes come before it.
spec fn without_output(parts: [SetPiece]) -> List<(Int, Text)> {
  claim (result.size == 0) == every part in parts { part.output is not none }

  last = parts.last() else return []
  earlier = parts[..parts.size - 1]
  at = earlier.flat_map(part => part.text.bytes).size
  without_output(earlier) + if last.output is none { [(at, last.text)] } else { [] }
}

// Whether each output that there is came from its own piece's job.
spec fn are_outputs_of(passage: Passage, offers: [Offer], plan: [Piece], outputs: [Text?]) -> Bool {
  outputs.size == plan.size and every at, piece in plan {
    if outputs[at] is some(output) { was_set(passage, offers, piece, output) }
  }
}

spec fn was_set(passage: Passage, offers: [Offer], piece: Piece, output: Text) -> Bool {
  piece.first <= piece.end <= passage.units.size
    and piece.offer is some(offer)
    and offer < offers.size
    and was_answered(offers[offer].number, passage.spans(piece.first, piece.end), output)
}

// Whether a job was submitted with this announcement and these spans, and ended with this output.
spec fn was_answered(announcement: Int, spans: [Span], output: Text) -> Bool {
  any Helpers.submit(number, sent) returned id {
    number == announcement
      and sent == spans
      and any Helpers.outcome(asked) returned outcome { asked == id and outcome == :set(output) }
  }
}

// Whether just the pieces that have a helper have output.
spec fn fills(plan: [Piece], outputs: [Text?]) -> Bool {
  opaque

  outputs.size == plan.size
    and every at, piece in plan { (outputs[at] is none) == (piece.offer is none) }
}

// Whether a share has just this helper's pieces.
spec fn is_share_of(plan: [Piece], offer: Int, share: Share) -> Bool {
  opaque

  (every entry in share { entry.0 < plan.size and plan[entry.0].offer == offer })
    and every at, piece in plan {
      piece.offer != offer or any entry in share { entry.0 == at }
    }
}

spec fn is_merge_of(shares: [Share], outputs: [Text?]) -> Bool {
  every at, output in outputs {
    if output is some(text) {
      any share in shares {
        any entry in share { entry.0 == at and entry.1 == text }
      }
    } else {
      every share in shares {
        every entry in share { entry.0 != at }
      }
    }
  }
}
