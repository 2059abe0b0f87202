import ./samples { coverage_of }

fn piece(text: Str) -> List<Span> { [Span { text }] }

test "helpers are offered in the operator's order, once they have announced" {
  var roster = Roster.new(["body", "names"])
  _ = roster.announce("names", coverage_of("names"))
  expect roster.offers().map(offer => offer.name) == ["names"] and roster.is_starting("body")
  _ = roster.announce("body", coverage_of("body"))
  expect roster.offers().map(offer => offer.name) == ["body", "names"]
    and not roster.is_starting("body")
  roster.withdraw("body", "it ended", :down("it ended"))
  expect roster.offers().map(offer => offer.name) == ["names"] and not roster.is_starting("body")
}

test "jobs start in order, and one that's forgotten never starts" {
  var roster = Roster.new(["body"])
  body = roster.announce("body", coverage_of("body"))
  ids = ["一", "二", "三"].map(text => roster.submit(body, piece(text)))
  roster.forget(ids[1])
  expect roster.next_job(body) == Request { id: ids[0], spans: piece("一") }
  expect roster.outcome(ids[0]) is none
  roster.finish(ids[0], :set("1"))
  expect roster.outcome(ids[0]) == :set("1")
  expect roster.next_job(body)?.id == ids[2] and roster.next_job(body) is none
}

test "a restarted helper gets nothing that was planned before its restart" {
  var roster = Roster.new(["body"])
  before = roster.announce("body", coverage_of("body"))
  running = roster.submit(before, piece("一"))
  waiting = roster.submit(before, piece("二"))
  _ = roster.next_job(before)

  roster.withdraw("body", "it ended", :starting)
  after = roster.announce("body", coverage_of("latin"))
  late = roster.submit(before, piece("三"))

  expect roster.next_job(after) is none
  expect roster.outcome(running) == :failed(:broke("it ended"))
  expect roster.outcome(waiting) == :failed(:stale) and roster.outcome(late) == :failed(:stale)
}
