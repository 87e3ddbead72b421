// What one connection has yet to be sent. Each connection numbers its own messages from 1, so the
// numbers say nothing about what anyone else was sent.

const max_unsent_size = 2 << 20  // Room for several of the longest replies.

pub type Outbox {
  pub readonly unsent: Text = "",
  pub readonly count: Int = 0,
  pub readonly is_closed: Bool = false,  // The connection ends once `unsent` has gone out.
}

pub fn Outbox.new() -> Outbox { Outbox {} }

// A client that falls too far behind is disconnected, so it never misses a message unknowingly.
pub fn Outbox.add(edit self, message: Str) {
  if @unsent.size + message.size > max_unsent_size { return @close("too_slow") }
  @append(message)
}

pub fn Outbox.close(edit self, reason: Str) {
  @append("bye {reason}")
  @is_closed = true
}

fn Outbox.append(edit self, message: Str) {
  if @is_closed { return }
  @count += 1
  @unsent.add("{@count} {message}\n")
}

pub fn Outbox.take_unsent(edit self) -> Text { replace(edit @unsent, "") }

test "a client that falls behind is told so, and then sent nothing" {
  var outbox = Outbox()
  for _ in 0..4 { outbox.add("x".repeat(max_unsent_size / 2)) }
  expect outbox.is_closed and outbox.count == 2
  expect outbox.take_unsent().ends_with("x\n2 bye too_slow\n")
}
