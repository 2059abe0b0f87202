// Which helpers are ready, and the jobs that connections have for them.
//
// A job is addressed to one announcement, and not to a helper's name. So a restarted helper, which
// may have loaded other fonts, never gets work that was planned for its earlier self.
//
// A panic in these methods would end the whole daemon.
must only panic explicitly

import tasks
import ./coverage { Coverage }
import ./helper_protocol { Request }
import ./passage { Span }
import ./pieces { Offer }

pub shared port Helpers = Roster {
  announce,
  withdraw,
  offers,
  states,
  is_starting,
  idle_fault,
  submit,
  has_job,
  next_job,
  is_wanted,
  finish,
  outcome,
  forget,
}

pub const state_changed = tasks.Notify.new()
pub const job_added = tasks.Notify.new()  // derived by the announcement's number
pub const job_ended = tasks.Notify.new()  // derived by the job's id

pub type State = ready(Offer) | absent(Absence)

// A helper that's starting is worth waiting for. One that's down has failed repeatedly.
pub type Absence = starting | down(reason: Text)

// A reply is dropped if the daemon has no memory for it, which is no fault of the helper's.
pub type Outcome = set(output: Text) | failed(Failure) | dropped

pub type Failure =
  | declined(reason: Text)  // The helper is well, but didn't set this faithfully.
  | broke(reason: Text)     // The helper failed while it was working on this.
  | stale                   // The helper went away before it began.

type Stage = waiting(List<Span>) | running | done(Outcome)
data Job { id: Int, announcement: Int, stage: Stage }

// `helpers` is in order of preference, and `jobs` in order of arrival.
pub type Roster {
  helpers: Map<Text, State>,
  jobs: List<Job> = [],
  idle_faults: Map<Text, Text> = Map(),
  last_announcement: Int = 0,
  last_job: Int = 0,
}
  claim every name, state in @helpers {
    if state is :ready(offer) { offer.number <= @last_announcement and offer.name == name }
  }
  claim every job in @jobs {
    if job.stage is :waiting(_) { job.announcement <= @last_announcement }
  }
  // No id is used twice, so one passage can't get another's output.
  claim every i, job in @jobs {
    job.id <= @last_job and every j in 0..i { @jobs[j].id < job.id }
  }
  claim every method {
    @last_announcement >= old @last_announcement and @last_job >= old @last_job
  }
  claim every method except [announce, withdraw] { identical(@helpers, old @helpers) }
  // Only `submit` gives a job its spans, and only `finish` gives it output.
  claim every method except [submit] {
    every job in @jobs { job.stage is not :waiting(_) or (old @jobs).has(job) }
  }
  claim every method except [finish] {
    every job in @jobs { job.stage is not :done(:set(_)) or (old @jobs).has(job) }
  }

pub fn Roster.new(names: [Text]) -> Roster {
  claim every name: Text { result.helpers.has(name) == names.has(name) }
  claim every _, state in result.helpers { state is :absent(:starting) }

  var helpers = Map<Text, State>()
  for name in names { helpers[name] = :absent(:starting) }
  Roster { helpers }
}

// Puts a helper on offer, and returns the number of its announcement.
pub fn Roster.announce(edit self, name: Str, coverage: Frozen<Coverage>) -> Int {
  // The number is new, so no earlier job is waiting for it, and only the new coverage counts.
  claim old @last_announcement < result == @last_announcement and not @has_job(result)
  claim @helpers.get(name) is some(:ready(offer))
    and offer.number == result
    and identical(offer.coverage, coverage)
  claim changes_only(name, old @helpers, @helpers)

  @last_announcement += 1
  @helpers[name] = :ready(Offer { number: @last_announcement, name, coverage })
  state_changed.wake_all()
  @last_announcement
}

// Forgets all that a helper announced, and ends the jobs that it hasn't finished.
pub fn Roster.withdraw(
  edit self,
  name: Str,
  reason: Str,
  absence: Absence,
  was_idle: Bool = false,
) {
  claim @helpers.get(name) is some(:absent(now)) and now == absence
  claim if (old @helpers).get(name) is some(:ready(offer)) {
    every job in @jobs { job.announcement != offer.number or job.stage is :done(_) }
  }

  claim changes_only(name, old @helpers, @helpers)

  if @helpers.get(name) is some(:ready(offer)) {
    for edit job in @jobs {
      if job.announcement != offer.number or job.stage is :done(_) { continue }
      job.stage = :done(:failed(if job.stage is :running { :broke(reason) } else { :stale }))
      job_ended.derive(job.id).wake_all()
    }
  }

  @helpers[name] = :absent(absence)
  if was_idle { @idle_faults[name] = reason } else { _ = @idle_faults.swap_remove(name) }
  state_changed.wake_all()
}

pub fn Roster.offers(self) -> List<Offer> {
  claim every offer in result {
    any _, state in @helpers { state is :ready(current) and identical(current, offer) }
  }

  // Every helper that's ready is offered, in order of preference.
  claim identical(result, ready_in(@helpers))

  var offers = List<Offer>()
  for _, state in @helpers {
    if state is :ready(offer) { offers.push(offer) }
  }

  offers
}

pub fn Roster.states(self) -> Map<Text, State> { @helpers }

pub fn Roster.is_starting(self, name: Str) -> Bool {
  @helpers.get(name) is some(:absent(:starting))
}

// Returns why the helper's last run ended, if that was while it waited for a job.
pub fn Roster.idle_fault(self, name: Str) -> Text? { @idle_faults.get(name) }

// Adds a job, and returns its id. The caller has to `forget` it afterward.
pub fn Roster.submit(edit self, announcement: Int, take spans: List<Span>) -> Int {
  claim old @last_job < result and @jobs.size > 0 and @jobs[..@jobs.size - 1] == old @jobs

  // It waits with these spans, unless the announcement has been withdrawn.
  claim @jobs.last() is some(job)
    and job.id == result
    and job.announcement == announcement
    and if any offer in ready_in(@helpers) { offer.number == announcement } {
      job.stage == :waiting(spans)
    } else {
      job.stage == :done(:failed(:stale))
    }

  is_current = @helpers.any((_, state) => state is :ready(offer) and offer.number == announcement)
  stage: Stage = if is_current { :waiting(spans) } else { :done(:failed(:stale)) }
  @last_job += 1
  @jobs.push(Job { id: @last_job, announcement, stage })
  job_added.derive(announcement).wake_all()
  @last_job
}

fn Job.waits_for(self, announcement: Int) -> Bool {
  @announcement == announcement and @stage is :waiting(_)
}

pub fn Roster.has_job(self, announcement: Int) -> Bool {
  @jobs.any(job => job.waits_for(announcement))
}

// Starts the oldest job that's waiting for this announcement.
pub fn Roster.next_job(edit self, announcement: Int) -> Request? {
  claim (result is not none) == old @has_job(announcement)
  claim if result is some(request) {
    any job in old @jobs {
      job.id == request.id
        and job.announcement == announcement
        and job.stage == :waiting(request.spans)
    }
  }

  edit job = @jobs.first_where(job => job.waits_for(announcement)) else return none
  :waiting(spans) = replace(edit job.stage, :running) else panic("the job was waiting")
  Request { id: job.id, spans }
}

// Whether the job's connection still waits for it.
pub fn Roster.is_wanted(self, id: Int) -> Bool { @jobs.any(job => job.id == id) }

pub fn Roster.finish(edit self, id: Int, take outcome: Outcome) {
  claim @jobs
    == (old @jobs).map(job => if job.id == id { Job { ..job, stage: :done(outcome) } } else { job })

  edit job = @jobs.first_where(job => job.id == id) else return  // Its connection has given up.
  job.stage = :done(outcome)
  job_ended.derive(id).wake_all()
}

pub fn Roster.outcome(self, id: Int) -> Outcome? {
  claim every ended: Outcome { (result == ended) == @has_ended(id, ended) }

  if @jobs.first_where(job => job.id == id)?.stage is some(:done(outcome)) { outcome } else { none }
}

pub fn Roster.forget(edit self, id: Int) {
  claim @jobs == (old @jobs).filter(job => job.id != id)

  @jobs.retain(job => job.id != id)
}

spec fn Roster.has_ended(self, id: Int, outcome: Outcome) -> Bool {
  any job in @jobs { job.id == id and job.stage == :done(outcome) }
}

spec fn ready_in(states: Map<Text, State>) -> List<Offer> {
  states.entry_list()
    .filter_map(entry => if entry.value is :ready(offer) { some(offer) } else { none })
}

spec fn changes_only(name: Str, before: Map<Text, State>, after: Map<Text, State>) -> Bool {
  every other: Text {
    other == name or identical(after.get(other), before.get(other))
  }
}
