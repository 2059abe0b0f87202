// Sees one passage through: plans it, and has the helpers set its pieces.
import tasks
import ./assembly
import ./client_protocol { Typeset }
import ./passage { Passage, Span }
import ./pieces { Offer, Piece }
import ./roster { Helpers }

pub fn set(passage: Passage) -> Typeset {
  // The pieces that the client gets rejoin to exactly the original text.
  claim if succeeds {
    result.pieces.flat_map(piece => piece.text.bytes) == passage.text.bytes
  }

  offers = Helpers.offers()
  plan = pieces.divide(passage, offers)
  assembly.assemble(passage, offers, plan, set_pieces(passage, offers, plan))
}

// The helpers work side by side. Each is given one piece at a time, so that other passages' pieces
// get their turns in between.
fn set_pieces(passage: Passage, offers: [Offer], plan: [Piece]) -> List<Text?> {
  shares = tasks.map_index(offers.size, offer => {
    var share = List<(Size, Text)>()
    for at, piece in plan {
      if piece.offer != offer { continue }
      share.push((at, set_piece(offers[offer], passage.spans(piece.first, piece.end))))
    }

    share
  })

  var outputs: List<Text?> = List.filled(plan.size, none)
  for share in take shares {
    for (at, output) in take share { outputs[at] = output }
  }

  outputs
}

// However its task ends, the job leaves the roster.
unique type OpenJob { id: Int } cleanup Helpers.forget(id)

fn set_piece(offer: Offer, take spans: List<Span>) -> Text {
  job = OpenJob { id: Helpers.submit(offer.number, spans) }
  ended = roster.job_ended.derive(job.id).wait_for_item(() => Helpers.outcome(job.id))
  :ok(:set(output)) = ended else fail NoAnswer {}
  output
}
