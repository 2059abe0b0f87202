// Explains why a piece was left out, so that someone can tell which font to add.
import ./needs { Need }
import ./passage { Passage }
import ./pieces { Offer, Piece }

pub data Unsupported {
  at: Size,  // the byte of the passage where it begins
  text: Text,
  // What no helper has. It's empty if the helpers only have everything between them.
  missing: List<Text>,
  lacks: Map<Text, List<Text>>,  // what each helper would need
}

pub fn list(passage: Passage, plan: [Piece], offers: [Offer]) -> List<Unsupported> {
  plan.filter(piece => piece.offer is none).map(piece => explain(passage, piece, offers))
}

fn explain(passage: Passage, piece: Piece, offers: [Offer]) -> Unsupported {
  var wanted = Set<Need>()
  for unit in passage.units[piece.first..piece.end] { wanted.extend(needs.of_span(unit.span)) }

  Unsupported {
    at: passage.start_of(piece.first),
    text: piece.text,
    missing: unmet(wanted, offers),
    lacks: Map.of(offers, offer => (offer.name, unmet(wanted, [offer]))),
  }
}

fn unmet(wanted: Set<Need>, offers: [Offer]) -> List<Text> {
  wanted
    .filter(need => not offers.any(offer => offer.coverage.meets(need)))
    .map(need => need.label())
}
