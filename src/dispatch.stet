// Sees one passage through: plans it, has the helpers set its pieces, and plans again if one fails.
import cores
import tasks
import ./assembly
import ./client_protocol { Typeset }
import ./passage { Passage, Span }
import ./pieces { Offer, Piece }
import ./roster { Helpers }
import ./unsupported

// A piece wasn't set, so the plan that it belonged to is void.
data Setback { helper: Text, failure: roster.Failure }

// Fails only if the task is canceled or runs out of time.
pub fn set(passage: Passage) -> Typeset {
  // The pieces that the client gets rejoin to exactly the original text.
  claim if succeeds {
    result.pieces.flat_map(piece => piece.text.bytes) == passage.text.bytes
  }

  var history = History {}
  loop {
    offers = Helpers.offers().filter(offer => not history.passed_over.has(offer.name))
    states = Helpers.states()
    plan = cores.compute(() => pieces.divide(passage, offers)) else fail NoAnswer {}
    prove identical(plan, pieces.divide(passage, offers))
    prove plan.flat_map(piece => piece.text.bytes) == passage.text.bytes

    // A helper that's still loading its fonts may be the one that can take the passage whole.
    if not is_whole(plan) and history.first_starting(states) is some(name) {
      if not roster.state_changed.wait_until(() => not Helpers.is_starting(name)) {
        fail NoAnswer {}
      }

      continue
    }

    outputs = set_pieces(passage, offers, plan) catch Setback(setback) {
      history.record(setback)
      continue
    }

    left_out = cores.compute(() => unsupported.list(passage, plan, offers)) else fail NoAnswer {}
    return assembly.assemble(offers, plan, outputs, left_out, history.unavailable(states))
  }
}

fn is_whole(plan: [Piece]) -> Bool {
  plan.size <= 1 and plan.all(piece => piece.offer is not none)
}

// What has gone wrong with this passage so far. `passed_over` has the reason for each helper that
// won't be asked again.
type History { broke_once: Set<Text> = Set(), passed_over: Map<Text, Text> = Map() }

fn History.record(edit self, setback: Setback) {
  match setback.failure {
    :stale => {}
    :declined(reason) => @passed_over[setback.helper] = reason
    // One crash may be chance. After a second, the passage is the likely cause.
    :broke(reason) => if not @broke_once.add(setback.helper) {
      @passed_over[setback.helper] = reason
    }
  }
}

fn History.first_starting(self, states: Map<Text, roster.State>) -> Text? {
  for name, state in states {
    if state is :absent(:starting) and not @passed_over.has(name) { return name }
  }

  none
}

fn History.unavailable(self, states: Map<Text, roster.State>) -> Map<Text, Text> {
  var reasons = Map<Text, Text>()
  for name, state in states {
    match state {
      :ready(_) => {}
      :absent(:starting) => reasons[name] = "starting"
      :absent(:down(reason)) => reasons[name] = reason
    }
  }

  for name, reason in @passed_over { reasons[name] = reason }
  reasons
}

// The helpers work side by side. Each is given one piece at a time, so that other passages' pieces
// get their turns in between.
fn set_pieces(passage: Passage, offers: [Offer], plan: [Piece]) -> List<Text?> {
  proved require is_sound(passage, offers, plan)

  // A helper is only sent the spans of its own pieces, under the announcement that they're for.
  claim before Helpers.submit(number, spans) {
    any piece in plan {
      piece.offer is some(offer)
        and number == offers[offer].number
        and spans == passage.spans(piece.first, piece.end)
    }
  }

  claim if succeeds { are_outputs_of(passage, offers, plan, result) }

  shares = tasks.map_index(offers.size, offer => set_share(passage, offers, plan, offer))
  prove every share in shares {
    every entry in share {
      entry.0 < plan.size and was_set(passage, offers, plan[entry.0], entry.1)
    }
  }

  prove every at, piece in plan {
    if piece.offer is some(offer) {
      offer < shares.size and any entry in shares[offer] { entry.0 == at }
    }
  }

  in_order(plan.size, shares)
}

// The outputs of one helper's pieces, each with its position in the plan.
type Share = List<(Size, Text)>

fn set_share(passage: Passage, offers: [Offer], plan: [Piece], offer: Int) -> Share {
  proved require is_sound(passage, offers, plan)
  claim if succeeds {
    every entry in result {
      entry.0 < plan.size and was_set(passage, offers, plan[entry.0], entry.1)
    }
  }

  claim if succeeds {
    every at, piece in plan {
      piece.offer != offer or any entry in result { entry.0 == at }
    }
  }

  var share: Share = []
  for at, piece in plan {
    if piece.offer != offer { continue }
    share.push((at, set_piece(offers[offer], passage.spans(piece.first, piece.end))))
  }

  share
}

fn in_order(count: Size, take shares: List<Share>) -> List<Text?> {
  claim result.size == count and every at, output in result {
    if output is some(text) {
      any share in shares {
        any entry in share { entry.0 == at and entry.1 == text }
      }
    } else {
      every share in shares {
        every entry in share { entry.0 != at }
      }
    }
  }

  var outputs: List<Text?> = List.filled(count, none)
  for share in take shares {
    for (at, output) in take share { outputs[at] = output }
  }

  outputs
}

// However its task ends, the job leaves the roster.
unique type OpenJob { id: Int } cleanup Helpers.forget(id)

fn set_piece(offer: Offer, take spans: List<Span>) -> Text {
  claim if succeeds { was_answered(offer.number, spans, result) }

  job = OpenJob { id: Helpers.submit(offer.number, spans) }
  ended = roster.job_ended.derive(job.id).wait_for_item(() => Helpers.outcome(job.id))
  :ok(outcome) = ended else fail NoAnswer {}
  match outcome {
    :set(output) => output
    :failed(failure) => fail Setback { helper: offer.name, failure }
  }
}

spec fn is_sound(passage: Passage, offers: [Offer], plan: [Piece]) -> Bool {
  every piece in plan {
    pieces.is_whole_units(passage, piece) and pieces.is_well_placed(passage, offers, piece)
  }
}

// Whether each piece has the output of its own job, or none if it has no helper.
spec fn are_outputs_of(passage: Passage, offers: [Offer], plan: [Piece], outputs: [Text?]) -> Bool {
  outputs.size == plan.size and every at, piece in plan {
    if outputs[at] is some(output) {
      was_set(passage, offers, piece, output)
    } else {
      piece.offer is none
    }
  }
}

spec fn was_set(passage: Passage, offers: [Offer], piece: Piece, output: Text) -> Bool {
  piece.first <= piece.end <= passage.units.size
    and piece.offer is some(offer)
    and offer < offers.size
    and was_answered(offers[offer].number, passage.spans(piece.first, piece.end), output)
}

// Whether a job was submitted with this announcement and these spans, and ended with this output.
spec fn was_answered(announcement: Int, spans: [Span], output: Text) -> Bool {
  any Helpers.submit(number, sent) returned id {
    number == announcement
      and sent == spans
      and any Helpers.outcome(asked) returned outcome { asked == id and outcome == :set(output) }
  }
}
