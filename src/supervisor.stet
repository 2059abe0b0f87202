// Keeps one helper's process running, and passes it the jobs that the roster has for it.
import backoff
import cli
import exec
import json
import net
import system
import tasks
import ./client_protocol
import ./coverage { Announcement, Coverage }
import ./helper_output { HelperOutput }
import ./helper_protocol { Reply, Request }
import ./needs { Need }
import ./roster { Helpers, Outcome }

const unasked_output = "wrote without being asked"
const grace = 2s  // between SIGTERM and SIGKILL

// A helper that lasts this long, or gets as far as a job, isn't failing for reasons of its own.
const steady_after = 10s

// `timeout` is how long a helper has to announce itself, and then to set each piece.
pub data Options { program: cli.Setting, timeout: Duration }

// Why a helper's process can't be used any more.
data Fault { reason: Text, was_idle: Bool = false }

// Runs the helper, and starts it again whenever it fails, until the task is canceled.
pub fn keep_running(name: Str, options: Options) {
  // Each run's announcement is withdrawn before its process is stopped, and before the next run.
  claim before HelperProcess.stop(_) { is_withdrawn(name) }
  claim before run_once { is_withdrawn(name) }

  var delays = backoff.Backoff.new(max_attempts: Int.max_value(), first_delay: 1s, max_delay: 30s)
  var is_first_run = true
  loop {
    var process: HelperProcess? = none, was_steady = false
    fault = run_once(name, options, edit process, edit was_steady)
    restarts_at_once = was_steady or is_first_run
    is_first_run = false

    // This comes before any wait, so that nothing more is planned for the old process.
    Helpers.withdraw(
      name,
      fault.reason,
      if restarts_at_once { :starting } else { :down(fault.reason) },
      fault.was_idle,
    )
    ending = if process is some(started) { started.stop() } else { "" }
    if tasks.is_canceled() { return }
    log(name, fault.reason + ending)

    if restarts_at_once { delays.reset() } else if not delays.wait() { return }
  }
}

fn log(name: Str, news: Str) { Log.line(system.unquoted_line("helper {name}: {news}")) }

// Leaves the process for the caller to stop.
fn run_once(
  name: Str,
  options: Options,
  edit process: HelperProcess?,
  edit was_steady: Bool,
) -> Fault {
  // It's offered with the coverage that this process announced, and only takes the jobs for that.
  claim HelperProcess.start.calls.size <= 1
  claim before Helpers.announce(who, offered) {
    who == name
      and last HelperProcess.read_announcement returned heard
      and identical(offered, heard)
  }

  claim before Helpers.next_job(announcement) {
    last Helpers.announce returned current and current == announcement
  }

  claim before HelperProcess.set(_, sent) { last Helpers.next_job returned job and job == sent }

  // A job ends with the answer to that very job.
  claim before Helpers.finish(id, outcome) {
    last HelperProcess.set(_, sent) returned answer and sent.id == id and answer == outcome
  }

  process = HelperProcess.start(name, options) catch fault { return fault }
  edit helper = process else panic("it has just started")
  announced = helper.read_announcement() catch fault { return fault }
  number = Helpers.announce(name, Frozen.of(announced))
  log(name, "ready")

  ready_at = Clock.monotonic()
  loop {
    request = helper.wait_for_job(number) catch fault {
      if Clock.monotonic() - ready_at >= steady_after { was_steady = true }
      return Fault { ..fault, was_idle: true }
    }

    was_steady = true
    Helpers.finish(request.id, helper.set(request) catch fault { return fault })
  }
}

type HelperProcess { child: exec.Child, input: net.ConnId, output: HelperOutput, timeout: Duration }

fn HelperProcess.start(name: Str, options: Options) -> HelperProcess {
  setup = exec.Start {
    input: :pipe,
    output: :pipe,
    error: :inherit,
    // Whatever the helper starts ends with it, so nothing is left holding its output open.
    group: :tree(0s),
    input_permit: exec.any_input(),
    // The operator chose the program, and may point it at fonts through any variable.
    overrides: exec.any_environment(),
  }

  child = match exec.start("{options.program.setting()} {exec.any_argument(name)}", setup) {
    :started(started) => started
    :not_runnable => fail Fault { reason: "couldn't start: it isn't a program" }
    :failed(cause) => fail Fault { reason: "couldn't start: {cause}" }
  }

  input = Exec.stream(child, :input) else panic("the input is a pipe")
  output = Exec.stream(child, :output) else panic("the output is a pipe")
  HelperProcess { child, input, output: HelperOutput.new(output), timeout: options.timeout }
}

fn HelperProcess.read_announcement(edit self) -> Coverage {
  claim if succeeds {
    any json.decode<Announcement> returned decoded {
      every need: Need { result.meets(need) == decoded.includes(need) }
    }
  }

  received = in_time(@timeout, () => @output.read_line(is_wanted: () => true))
  line = received else fail Fault { reason: "announced more than there was memory for" }
  announcement = json.decode<Announcement>(line) catch e {
    fail Fault { reason: "made a bad announcement: {e}" }
  }

  Coverage.of(announcement) catch e {
    fail Fault { reason: "announced a bad entry: {json.quote(e.entry)}" }
  }
}

// Watches the output meanwhile, so that a helper that dies while it's idle is noticed at once.
fn HelperProcess.wait_for_job(self, announcement: Int) -> Request {
  if @output.has_read_ahead() { fail Fault { reason: unasked_output } }

  output = @output.stream
  loop {
    var unasked = List<u8>()
    (heard, _) = tasks.race(
      () => Net.read(output, edit unasked, 1),
      () => roster.job_added.derive(announcement).wait_until(() => Helpers.has_job(announcement)),
    )

    match heard {
      :ok(_) => fail Fault { reason: unasked_output }
      :closed | :malformed => fail Fault { reason: "ended" }
      :timed_out | :canceled => {}
    }

    if tasks.is_canceled() { fail Fault { reason: "was shut down" } }
    if Helpers.next_job(announcement) is some(request) { return request }
  }
}

fn HelperProcess.set(edit self, request: Request) -> Outcome {
  // Output only comes from a reply that has this request's id, its very spans and no error.
  claim if succeeds and result is :set(output) {
    any json.decode_strict<Reply> returned decoded {
      decoded.id == request.id
        and decoded.spans == request.spans
        and decoded.error is none
        and decoded.output == output
    }
  }

  // And such a reply is always used.
  claim every json.decode_strict<Reply> returned decoded {
    if decoded.id == request.id
        and decoded.spans == request.spans
        and decoded.error is none
        and decoded.output is some(output) {
      succeeds and result == :set(output)
    }
  }

  line = @exchange(request) else return :dropped

  // Plain `decode` would put U+FFFD in place of half a surrogate pair.
  reply = json.decode_strict<Reply>(line, ignores_unknown_names: true) catch e {
    fail Fault { reason: "sent a bad reply: {e}" }
  }

  match helper_protocol.judge(request, reply) {
    :accepted(output) => :set(output)
    :refused(reason) => :failed(:declined("refused: {reason}"))
    :altered => :failed(:declined("changed the text"))
    :garbled => fail Fault { reason: "sent a reply with the wrong id, or no spans or output" }
  }
}

// Sends the request and reads its reply. Returns none if that was skipped to save memory.
fn HelperProcess.exchange(edit self, request: Request) -> List<u8>? {
  message = "{json.encode(request)}\n"
  in_time(@timeout, () => {
    @input.add(message)

    // A large reply is covered by its passage's turn at memory, but only while the passage waits.
    @output.read_line(is_wanted: () => Helpers.is_wanted(request.id))
  })
}

// Talks to a helper within its time limit, and turns any failure into a Fault.
fn in_time<T, E: Shown>(timeout: Duration, talk: fn() -> T fails E | helper_output.Ended) -> T {
  tasks.limit_waits(timeout, () => talk() catch e {
    if e is helper_output.Ended(_) { fail Fault { reason: "ended" } }
    if tasks.is_canceled() {
      fail Fault { reason: client_protocol.timeout_reason(timeout) }
    }

    fail Fault { reason: "failed: {e}" }
  })
}

// Returns how it ended, for the log.
fn HelperProcess.stop(self) -> Text {
  match exec.stop(@child, :term, grace) {
    :exited(code) => " (exit code {code})"
    :killed(signal) => " (signal {signal})"
    :gone | :timed_out => ""
  }
}

spec fn is_withdrawn(name: Str) -> Bool {
  after run_once returned _ { Helpers.withdraw(name) called }
}
