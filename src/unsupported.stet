// Explains why a piece was left out, so that someone can tell which font to add.
import json
import ./needs { Need }
import ./passage { Passage, Unit }
import ./pieces { Offer, Piece }

pub data Unsupported {
  at: Size,  // the byte of the passage where it begins
  text: Text,
  // What no available helper has. It's empty if they only have everything between them.
  missing: List<Text>,
  lacks: Map<Text, List<Text>>,  // what each helper would need
}

pub fn cant_set(text: Str) -> Text { "can't set {json.quote(text)}" }

// `unavailable` has the helpers that weren't considered for this place's passage.
pub fn Unsupported.reason(self, unavailable: Map<Text, Text>) -> Text {
  if @lacks.is_empty() {
    "no helper is available"
  } else if @missing.is_empty() {
    @lacks.map((name, lacking) => "{name} lacks {lacking.join(", ")}").join("; ")
  } else if unavailable.is_empty() {
    "no helper has {@missing.join(", ")}"
  } else {
    "no available helper has {@missing.join(", ")}"
  }
}

pub fn list(passage: Passage, plan: [Piece], offers: [Offer]) -> List<Unsupported> {
  // Each piece that has no helper is listed, in order, and no other is.
  claim places(result) == without_helper(passage, plan)

  plan.filter(piece => piece.offer is none).map(piece => explain(passage, piece, offers))
}

fn explain(passage: Passage, piece: Piece, offers: [Offer]) -> Unsupported {
  claim result.at == passage.start_of(piece.first) and result.text == piece.text

  // What's called missing is just what the piece needs and no helper has.
  claim every label: Text {
    result.missing.has(label) == any need in needs_of(passage.units[piece.first..piece.end]) {
      need.label() == label and nobody_meets(offers, need)
    }
  }

  wanted = needs_of(passage.units[piece.first..piece.end])
  Unsupported {
    at: passage.start_of(piece.first),
    text: piece.text,
    missing: unmet(wanted, offers),
    lacks: Map.of(offers, offer => (offer.name, unmet(wanted, [offer]))),
  }
}

fn needs_of(units: [Unit]) -> Set<Need> {
  claim every need: Need {
    result.has(need) == any unit in units { needs.of_span(unit.span).has(need) }
  }

  var wanted = Set<Need>()
  for unit in units { wanted.extend(needs.of_span(unit.span)) }
  wanted
}

fn unmet(wanted: Set<Need>, offers: [Offer]) -> List<Text> {
  claim every label: Text {
    result.has(label) == any need in wanted { need.label() == label and nobody_meets(offers, need) }
  }

  wanted
    .filter(need => not offers.any(offer => offer.coverage.meets(need)))
    .map(need => need.label())
}

pub spec fn places(listed: [Unsupported]) -> List<(Int, Text)> {
  listed.map(place => (Int(place.at), place.text))
}

// Where each piece that has no helper begins, and its text.
pub spec fn without_helper(passage: Passage, plan: [Piece]) -> List<(Int, Text)> {
  plan
    .filter(piece => piece.offer is none)
    .map(piece => (Int(passage.start_of(piece.first)), piece.text))
}

spec fn nobody_meets(offers: [Offer], need: Need) -> Bool {
  every offer in offers { not offer.coverage.meets(need) }
}
