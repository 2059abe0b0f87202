// How a request gets its turn at the daemon's memory.
//
// Before it's answered, a request waits until there's room for the most that its reply could take.
// The listener keeps that room for it until the reply is sent. One that has waited too long is
// refused as busy.
import runtime
import server/listener
import ./client_protocol { Request }

// These three were measured for the worst passage, in which every other character is unsupported,
// and each of those says what every helper lacks. All are for one character of the request.
const bytes_to_plan = 440
const bytes_per_helper = 170
const copies_of_helper_name = 3

// The most output for a character that README.md promises room for.
const output_per_character = 2048

// A reply has the output in its pieces and again joined, and then both as JSON. One more is for the
// room that those grow into.
const copies_of_output = 5

// The listener gives up after 30 s. This is a little less, so that one full wait is enough.
const full_wait = 29s

// The listener only gives up sooner than this if the client has closed its sending side.
const shortest_real_wait = 500ms

// Waits for room to answer the request on this line. Fails with `:full` if there's none in time.
pub fn wait_for(edit connection: listener.Connection, line: [u8], helper_names: [Text]) {
  bytes = room_to_wait_for(worst_case_bytes(line, helper_names))
  began = Clock.monotonic()
  loop {
    tried_at = Clock.monotonic()
    connection.reserve_memory(bytes) catch :full {
      // On an overloaded machine, the listener may take a pause for a deadlock, and give up after a
      // second or so. The request is then owed the rest of its wait.
      now = Clock.monotonic()
      has_client_stopped = now - tried_at < shortest_real_wait
      if has_client_stopped or now - began >= full_wait { fail listener.EndReason.full }
      continue
    }

    return
  }
}

fn worst_case_bytes(line: [u8], helper_names: [Text]) -> Int {
  per_character =
    bytes_to_plan + helper_names.sum(name => bytes_per_helper + copies_of_helper_name * name.size)
  for_output = characters_to_set(line) * output_per_character * copies_of_output
  line.utf8_lossy().char_count() * per_character + for_output
}

// The request is decoded just to count, and again when its turn comes. That's deliberate: keeping
// it meanwhile would double the memory that each waiting request holds.
fn characters_to_set(line: [u8]) -> Int {
  request = Request.decode(line) catch _ { return 0 }
  if request is :set(order) { order.text.char_count() } else { 0 }
}

// Most passages need far less than the worst case, so none waits for more than half of the limit.
// One that's given that much is set alone, since the listener gives no other request room beside
// it.
fn room_to_wait_for(worst_case: Int) -> Int {
  if runtime.read(:memory_limit) is some(limit) { min(worst_case, limit / 2) } else { worst_case }
}
