// Sees one passage through: plans it, has the helpers set its pieces, and plans again if one fails.
part dispatch_terms, dispatch_proof

import cores
import tasks
import ./assembly
import ./client_protocol { SetPiece, Typeset }
import ./passage { Passage, Span, cuts_are_safe, stands_alone }
import ./pieces { Offer, Piece, is_plan, is_sound }
import ./roster { Helpers }
import ./routing { latest, turns }
import ./unsupported { Unsupported }

// A piece wasn't set, so the plan that it belonged to is void.
data Setback { helper: Text, failure: roster.Failure }

pub data OutOfMemory {}

// Fails only if the task is canceled or runs out of time, or a helper's reply doesn't fit in
// memory.
pub fn set(passage: Passage) -> Typeset {
  // The pieces that the client gets rejoin to exactly the original text.
  claim if succeeds {
    result.pieces.flat_map(piece => piece.text.bytes) == passage.text.bytes
  }

  // No piece begins with a variant marker or ruby that belongs to the one before.
  claim if succeeds {
    every piece in result.pieces { stands_alone(piece.text) }
  }

  // They're the pieces of a plan for the available helpers, each with its own job's output.
  claim if succeeds {
    last Helpers.offers returned ready
      and is_carried_out(passage, available(ready, result), result.pieces)
  }

  // The passage stays whole whenever an available helper can handle it.
  claim if succeeds {
    last Helpers.offers returned ready
      and is_whole_if_possible(passage, available(ready, result), result.pieces)
  }

  // Nothing that the available helpers could do has fewer changes of helper.
  claim if succeeds {
    last Helpers.offers returned ready
      and has_fewest_changes(passage, available(ready, result), result.pieces)
  }

  // `unsupported` has just the pieces that weren't set, and if there are none, `output` has each
  // piece's in order.
  claim if succeeds { sums_up_its_pieces(result) }

  // A helper is only unavailable if it wasn't ready, or didn't set a piece of this passage.
  claim if succeeds {
    last Helpers.states returned states and every name, _ in result.unavailable {
      states.get(name) is some(:absent(_)) or had_setback(name)
    }
  }

  // The pieces and the places are those of the one plan that `check` finds too.
  claim if succeeds {
    last Helpers.offers returned ready
      and shows(
        passage,
        available(ready, result),
        pieces.divide(passage, available(ready, result)),
        result,
      )
  }

  var history = History {}
  loop {
    invariant every name: Text { not history.passed_over.has(name) or had_setback(name) }

    Planned { offers, plan, unavailable } = take wait_for_plan(passage, history)
    return carry_out(passage, offers, plan, unavailable) catch Setback(setback) {
      history.record(setback)
      continue
    }
  }
}

// Returns what `set` would if no helper failed, without any output.
pub fn check(passage: Passage) -> Typeset {
  claim if succeeds {
    result.output is none and every piece in result.pieces { piece.output is none }
  }

  // For the same helpers, it has the pieces and the places that `set` has.
  claim if succeeds {
    last Helpers.offers returned ready
      and shows(
        passage,
        available(ready, result),
        pieces.divide(passage, available(ready, result)),
        result,
      )
  }

  // The pieces rejoin to exactly the original text.
  claim if succeeds {
    result.pieces.flat_map(piece => piece.text.bytes) == passage.text.bytes
  }

  // A helper is unavailable just when it isn't ready.
  claim if succeeds {
    last Helpers.states returned states and every name: Text {
      result.unavailable.has(name) == (states.get(name) is some(:absent(_)))
    }
  }

  Planned { offers, plan, unavailable } = take wait_for_plan(passage, History {})
  outputs: List<Text?> = List.filled(plan.size, none)
  left_out = list_unsupported(passage, plan, offers)
  reply = assembly.assemble(offers, plan, outputs, left_out, unavailable)

  // An empty passage has no piece that lacks output, so it's assembled with the output "".
  Typeset { ..reply, output: none }
}

// A plan, the helpers that it's for, and why the others weren't considered.
data Planned { offers: List<Offer>, plan: List<Piece>, unavailable: Map<Text, Text> }

fn wait_for_plan(passage: Passage, history: History) -> Planned {
  claim if succeeds {
    last Helpers.offers returned ready
      and identical(result.offers, ready.filter(offer => not result.unavailable.has(offer.name)))
  }

  claim if succeeds {
    last Helpers.states returned states and every name: Text {
      result.unavailable.has(name)
        == (states.get(name) is some(:absent(_)) or history.passed_over.has(name))
    }
  }

  claim if succeeds { is_plan(passage, result.offers, result.plan) }
  claim if succeeds { result.plan == pieces.divide(passage, result.offers) }

  loop {
    // There's no wait between these two calls of Helpers, so they see the same roster.
    states = Helpers.states()
    unavailable = history.unavailable(states)
    offers = Helpers.offers().filter(offer => not unavailable.has(offer.name))
    plan = make_plan(passage, offers)

    // A helper that's still loading its fonts may be the one that can take the passage whole.
    if not is_whole(plan) and history.first_starting(states) is some(name) {
      if not roster.state_changed.wait_until(() => not Helpers.is_starting(name)) {
        fail NoAnswer {}
      }

      continue
    }

    return Planned { offers, plan, unavailable }
  }
}

fn make_plan(passage: Passage, offers: [Offer]) -> List<Piece> {
  claim if succeeds { is_plan(passage, offers, result) }
  claim if succeeds { result == pieces.divide(passage, offers) }

  plan = cores.compute(() => pieces.divide(passage, offers)) else fail NoAnswer {}
  prove identical(plan, pieces.divide(passage, offers))
  plan
}

fn list_unsupported(passage: Passage, plan: [Piece], offers: [Offer]) -> List<Unsupported> {
  claim if succeeds {
    unsupported.places(result) == unsupported.without_helper(passage, plan)
  }

  listed = cores.compute(() => unsupported.list(passage, plan, offers)) else fail NoAnswer {}
  spec computed = unsupported.list(passage, plan, offers)
  prove listed.size == computed.size and every i, place in listed {
    place.at == computed[i].at and place.text == computed[i].text
  }

  listed
}

fn carry_out(
  passage: Passage,
  offers: [Offer],
  plan: [Piece],
  take unavailable: Map<Text, Text>,
) -> Typeset {
  proved require is_plan(passage, offers, plan)
  claim if succeeds { identical(result.unavailable, unavailable) }
  claim if succeeds {
    result.pieces.flat_map(piece => piece.text.bytes) == passage.text.bytes
  }

  claim if succeeds {
    every piece in result.pieces { stands_alone(piece.text) }
  }

  claim if succeeds { is_carried_out(passage, offers, result.pieces) }
  claim if succeeds { is_whole_if_possible(passage, offers, result.pieces) }
  claim if succeeds { has_fewest_changes(passage, offers, result.pieces) }
  claim if succeeds { sums_up_its_pieces(result) }
  claim if succeeds { shows(passage, offers, plan, result) }

  outputs = set_pieces(passage, offers, plan)
  left_out = list_unsupported(passage, plan, offers)
  reply = assembly.assemble(offers, plan, outputs, left_out, unavailable)
  prove are_pieces_of(offers, plan, reply.pieces)
  prove reply.pieces.map(part => part.output) == outputs
  proof reply_keeps_the_rules(passage, offers, plan, reply.pieces)
  reply
}

fn is_whole(plan: [Piece]) -> Bool {
  plan.size <= 1 and plan.all(piece => piece.offer is not none)
}

// What has gone wrong with this passage so far. `passed_over` has the reason for each helper that
// won't be asked again.
type History { broke_once: Set<Text> = Set(), passed_over: Map<Text, Text> = Map() }

fn History.record(edit self, setback: Setback) {
  // Only the helper that failed is passed over, and only if it declined, or broke a second time.
  spec gives_up = setback.failure is :declined(_)
    or (setback.failure is :broke(_) and (old @broke_once).has(setback.helper))
  claim every name: Text {
    @passed_over.has(name)
      == ((old @passed_over).has(name) or (name == setback.helper and gives_up))
  }

  match setback.failure {
    :stale => {}
    :declined(reason) => @passed_over[setback.helper] = reason
    // One crash may be chance. After a second, the passage is the likely cause.
    :broke(reason) => if not @broke_once.add(setback.helper) {
      @passed_over[setback.helper] = reason
    }
  }
}

fn History.first_starting(self, states: Map<Text, roster.State>) -> Text? {
  for name, state in states {
    if state is :absent(:starting) and not @passed_over.has(name) { return name }
  }

  none
}

fn History.unavailable(self, states: Map<Text, roster.State>) -> Map<Text, Text> {
  // A helper that's ready is only unavailable if it has been passed over.
  claim every name: Text {
    result.has(name) == (states.get(name) is some(:absent(_)) or @passed_over.has(name))
  }

  var reasons = Map<Text, Text>()
  for name, state in states {
    match state {
      :ready(_) => {}
      :absent(:starting) => reasons[name] = "starting"
      :absent(:down(reason)) => reasons[name] = reason
    }
  }

  for name, reason in @passed_over { reasons[name] = reason }
  reasons
}

// The helpers work side by side. Each is given one piece at a time, so that other passages' pieces
// get their turns in between.
fn set_pieces(passage: Passage, offers: [Offer], plan: [Piece]) -> List<Text?> {
  proved require is_sound(passage, offers, plan)

  // A helper is only sent the spans of its own pieces, under the announcement that they're for.
  claim before Helpers.submit(number, spans) {
    any piece in plan {
      piece.offer is some(offer)
        and number == offers[offer].number
        and spans == passage.spans(piece.first, piece.end)
    }
  }

  claim if succeeds { are_outputs_of(passage, offers, plan, result) }
  claim if succeeds { fills(plan, result) }

  shares = tasks.map_index(offers.size, offer => set_share(passage, offers, plan, offer))
  prove every share in shares {
    every entry in share {
      entry.0 < plan.size and was_set(passage, offers, plan[entry.0], entry.1)
    }
  }

  spec given = shares
  outputs = in_order(plan.size, shares)
  proof shares_fill_the_plan(plan, given, outputs)
  outputs
}

// The outputs of one helper's pieces, each with its position in the plan.
type Share = List<(Size, Text)>

fn set_share(passage: Passage, offers: [Offer], plan: [Piece], offer: Int) -> Share {
  proved require is_sound(passage, offers, plan)
  claim if succeeds {
    every entry in result {
      entry.0 < plan.size and was_set(passage, offers, plan[entry.0], entry.1)
    }
  }

  claim if succeeds { is_share_of(plan, offer, result) }

  var share: Share = []
  for at, piece in plan {
    if piece.offer != offer { continue }
    output = set_piece(
      offers[offer],
      passage.spans(piece.first, piece.end),
    ) catch Setback(setback) {
      fail if share.is_empty() { setback } else { setback.after_a_piece() }
    }

    share.push((at, output))
  }

  share
}

// A helper that fails between a passage's pieces has broken on that passage, unless it was on
// another's job. Otherwise one that ends after every reply would be tried without end.
fn Setback.after_a_piece(self) -> Setback {
  if @failure is :stale and Helpers.idle_fault(@helper) is some(reason) {
    return Setback { helper: @helper, failure: :broke(reason) }
  }

  self
}

fn in_order(count: Size, take shares: List<Share>) -> List<Text?> {
  claim result.size == count and is_merge_of(shares, result)

  var outputs: List<Text?> = List.filled(count, none)
  for share in take shares {
    for (at, output) in take share { outputs[at] = output }
  }

  outputs
}

// However its task ends, the job leaves the roster.
unique type OpenJob { id: Int } cleanup Helpers.forget(id)

fn set_piece(offer: Offer, take spans: List<Span>) -> Text {
  claim if succeeds { was_answered(offer.number, spans, result) }

  job = OpenJob { id: Helpers.submit(offer.number, spans) }
  ended = roster.job_ended.derive(job.id).wait_for_item(() => Helpers.outcome(job.id))
  :ok(outcome) = ended else fail NoAnswer {}
  match outcome {
    :set(output) => output
    :failed(failure) => fail Setback { helper: offer.name, failure }
    :dropped => fail OutOfMemory {}
  }
}
