// Runs the real daemon on a simulated machine, with helpers that misbehave on demand.
import io
import json
import net
import streams
import system
import tasks
import server/scenarios { HostProcess, main_host, start_command, wait }
import ./client_protocol { Reply }
import ./helper_protocol
import ./main
import ./passage { Span }
import ./samples

// As it starts, the helper NAME reads how to behave from NAME.habit, and whose coverage to announce
// from NAME.fonts.
fn fake_helper() -> u8 {
  [name] = Env.args() else panic("a helper is given its name")
  habit = next_habit("{name}.habit")
  fonts = io.read_text("{name}.fonts") catch io.Error { reason: :missing, .. } { "{name}" }
  match habit {
    "exits" => return 3
    "mute" => _ = tasks.sleep(forever)
    "loads slowly" => _ = tasks.sleep(5s)
    "announces backward" => io.write_stdout(`{"characters":["3042","3096-3042"]}` + "\n")
    "announces zz" => io.write_stdout(`{"characters":["zz"]}` + "\n")
    "prints a banner" => io.write_stdout("Typesetter 1.0\n")
    else => {}
  }

  extra = habit.strip_prefix("follows its announcement with ") else ""
  io.write_stdout("{json.encode(samples.announcement(fonts))}\n{extra}")
  if habit == "chatters" {
    _ = tasks.sleep(20s)
    io.write_stdout("still here\n")
  }

  lifetime = if habit == "dies idle" { 20s } else { forever }
  tasks.limit_waits(lifetime, () => answer_requests(name, habit, fonts))
  0
}

// With two habits, as in "hangs, then crashes", the helper changes between them at each start.
fn next_habit(file: Path) -> Text {
  habits = io.read_text(file) catch io.Error { reason: :missing, .. } { "" }
  (first, some(second)) = habits.cut_text(", then ") else return habits
  io.save(file, "{second}, then {first}")
  first
}

// Only a piece that has one of these brings out a habit, unless the habit names its own, as
// "hangs on 城𠮷" does.
const usual_triggers = "毒〓"

fn answer_requests(name: Str, habit: Str, fonts: Str) {
  (reaction, own_triggers) = habit.cut_text(" on ")
  triggers = (own_triggers else usual_triggers).char_list()
  io.each_stdin_line(line => {
    helper_protocol.Request { id, spans } = json.decode<helper_protocol.Request>(line)
    io.print_error("{fonts} fonts were sent {spans.map(drawn).join("")}")
    var reply = helper_protocol.Reply { id, spans, output: "[{name} {spans.map(drawn).join("")}]" }

    if triggers.any(trigger => spans.any(span => span.text.contains("{trigger}"))) {
      match reaction {
        "crashes" => fail NoAnswer {}
        "babbles" => io.write_stdout("Segmentation fault\n")
        "forgets its output" => reply.output = none
        "hangs" => _ = tasks.sleep(forever)
        "overflows" => return io.write_stdout(
          json.encode(helper_protocol.Reply { ..reply, output: "x".repeat(100_000) }) + "\ndone\n"
        )
        "miscounts" => reply.id += 1
        "refuses" => reply.error = "no thanks"
        "substitutes" => reply.spans = [Span { text: "毐" }]
        // As a helper does that puts a tag around each UTF-16 unit.
        "halves 𠮷" => return io.write_stdout(
          json.encode(reply).replace("𠮷]", `<b>\uD842</b><b>\uDFB7</b>]`) + "\n"
        )
        else => {}
      }
    }

    extra = habit.strip_prefix("follows each reply with ") else ""
    io.write_stdout("{json.encode(reply)}\n{extra}")
    if habit == "ends after each reply" { fail NoAnswer {} }
  })
}

fn drawn(span: Span) -> Text {
  if span.ruby is some(ruby) { "({span.text}:{ruby})" } else { span.text }
}

// Starts the daemon with these helpers, and any options before them, and gives them a second before
// the scene begins.
pub fn with_daemon(helpers: Str, files: [(Str, [u8])] = [], scene: fn(HostProcess)) {
  scenarios.run(
    main.main,
    autostart: false,
    files: files,
    other_programs: _ => fake_helper() catch _ { 1 },
    () => {
      daemon = start_command("serve --socket set.sock --run helper {helpers}")
      wait(1s)
      scene(daemon)
    },
  )
}

pub fn without_daemon(scene: fn()) { scenarios.run(main.main, autostart: false, () => scene()) }

// Sends the lines on a new connection, and returns a reply for each.
pub fn talk(lines: [Str]) -> List<Text> {
  main_host().run_function(() => {
    {
      connection = net.connect_at("set.sock")
      connection.add(lines.join("\n") + "\n")
      var reader = streams.LineReader.new(system.no_limit), replies = List<Text>()
      while replies.size < lines.size and connection.next_line(edit reader) {
        replies.push(reader.line().utf8_lossy())
      }

      replies
    } catch e {
      panic("the daemon didn't answer: {e}")
    }
  })
}

pub fn ask(request: client_protocol.Request) -> Reply {
  json.try_decode<Reply>(talk([json.encode(request)])[0]) else panic("the reply is valid")
}

pub fn states() -> Text {
  :status(status) = ask(:status) else panic("the reply is a status")
  status.helpers.map(helper => helper.reason else helper.state.name).join(", ")
}

pub fn typeset(text: Str) -> client_protocol.Typeset {
  :set(reply) = ask(:set(client_protocol.Order { text })) else panic("the passage is accepted")
  expect reply.pieces.map(piece => piece.text).join("") == text
  reply
}
