// Puts the helpers' results back together, as the reply to a client.
import ./client_protocol { SetPiece, Typeset }
import ./pieces { Offer, Piece }
import ./unsupported { Unsupported }

// `outputs` has each piece's output, or none for one that wasn't set.
pub fn assemble(
  offers: [Offer],
  plan: [Piece],
  outputs: [Text?],
  take left_out: List<Unsupported>,
  take unavailable: Map<Text, Text>,
) -> Typeset {
  require outputs.size == plan.size
  claim result.pieces.flat_map(piece => piece.text.bytes)
    == plan.flat_map(piece => piece.text.bytes)

  // Each piece has its own text, helper and output.
  claim result.pieces.size == plan.size and every at, piece in result.pieces {
    piece.text == plan[at].text
      and piece.helper == helper_name(offers, plan[at].offer)
      and piece.output == outputs[at]
  }

  // There's output for the passage just when there is for every piece, and it's theirs in order.
  claim (result.output is not none) == every piece in result.pieces { piece.output is not none }
  claim if result.output is some(output) { output.bytes == outputs_in_order(result.pieces) }
  claim identical(result.unsupported, left_out) and identical(result.unavailable, unavailable)

  var set = List<SetPiece>()
  for at, piece in plan {
    helper: Text? = if piece.offer is some(offer) { offers[offer].name } else { none }
    set.push(SetPiece { text: piece.text, helper, output: outputs[at] })
  }

  Typeset { output: joined_output(set), pieces: set, unsupported: left_out, unavailable }
}

fn joined_output(set: [SetPiece]) -> Text? {
  claim (result is not none) == every piece in set { piece.output is not none }
  claim if result is some(output) { output.bytes == outputs_in_order(set) }

  var joined = ""
  for piece in set { joined.add(try piece.output) }
  joined
}

pub spec fn helper_name(offers: [Offer], chosen: Size?) -> Text? { offers.get(try chosen)?.name }

pub spec fn outputs_in_order(set: [SetPiece]) -> [u8] {
  set.flat_map(piece => (piece.output else "").bytes)
}
