// Puts the helpers' results back together, as the reply to a client.
import ./client_protocol { SetPiece, Typeset }
import ./pieces { Offer, Piece }
import ./unsupported { Unsupported }

// `outputs` has each piece's output, or none for one that wasn't set.
pub fn assemble(
  offers: [Offer],
  plan: [Piece],
  outputs: [Text?],
  take left_out: List<Unsupported>,
  take unavailable: Map<Text, Text>,
) -> Typeset {
  require outputs.size == plan.size
  claim result.pieces.flat_map(piece => piece.text.bytes)
    == plan.flat_map(piece => piece.text.bytes)

  // There's output for the passage just when there is for every piece.
  claim (result.output is not none) == every piece in result.pieces { piece.output is not none }

  var set = List<SetPiece>()
  for at, piece in plan {
    helper: Text? = if piece.offer is some(offer) { offers[offer].name } else { none }
    set.push(SetPiece { text: piece.text, helper, output: outputs[at] })
  }

  Typeset { output: joined_output(set), pieces: set, unsupported: left_out, unavailable }
}

fn joined_output(set: [SetPiece]) -> Text? {
  var joined = ""
  for piece in set { joined.add(try piece.output) }
  joined
}
