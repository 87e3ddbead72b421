// What one connection has yet to be sent. Each connection numbers its own messages from 1, so the
// numbers say nothing about what anyone else was sent.
import shared_state { Queue, Visitor }

const max_unsent_size = 2 << 20  // Room for several of the longest replies.

pub type Outbox {
  unsent: Queue<Text> = Queue(),  // Unlike one long Text, this isn't copied by every change.
  unsent_size: Int = 0,           // In bytes.
  pub readonly count: Int = 0,
  pub readonly is_closed: Bool = false,  // The connection ends once `unsent` has gone out.
}

pub fn Outbox.new() -> Outbox { Outbox {} }

pub fn Outbox.visit_tables(edit self, edit visitor: Visitor) { @unsent.visit(edit visitor) }

pub fn Outbox.has_unsent(self) -> Bool { not @unsent.is_empty() }

// A client that falls too far behind is disconnected, so it never misses a message unknowingly.
pub fn Outbox.add(edit self, message: Str) {
  if @unsent_size + message.size > max_unsent_size { return @close("too_slow") }
  @append(message)
}

pub fn Outbox.close(edit self, reason: Str) {
  @append("bye {reason}")
  @is_closed = true
}

fn Outbox.append(edit self, message: Str) {
  if @is_closed { return }
  @count += 1
  line = "{@count} {message}\n"
  @unsent_size += line.size
  @unsent.push_back(line)
}

pub fn Outbox.take_unsent(edit self) -> Text {
  var text = ""
  while @unsent.pop_front() is some(line) { text.add(line) }
  @unsent_size = 0
  text
}

test "a client that falls behind is told so, and then sent nothing" {
  var outbox = Outbox()
  for _ in 0..4 { outbox.add("x".repeat(max_unsent_size / 2)) }
  expect outbox.is_closed and outbox.count == 2
  expect outbox.take_unsent().ends_with("x\n2 bye too_slow\n")
}

test "a client that keeps up can be sent any amount" {
  var outbox = Outbox()
  for _ in 0..4 {
    outbox.add("x".repeat(max_unsent_size / 2))
    expect outbox.take_unsent().ends_with("x\n") and not outbox.has_unsent()
  }
}
