// The state that all connections share. A change runs on a draft, so if it fails or panics, the
// state stays as it was and the other connections carry on.
import shared_state { SharedState, Table, Tx, Visitor }
import tasks
import ./outbox { Outbox }
import ./parse
import ./refusal { Refusal }
import ./words { Seat }

pub shared port Shared = SharedState<Room>

// Stays inside the server, since it would tell a player how many connections there have been.
pub type SessionId = Int

data Session { seat: Seat, outbox: Outbox = Outbox() }

pub type Room { sessions: Table<SessionId, Session> = Table(), last_session: SessionId = 0 }

fn Room.visit_tables(edit self, edit visitor: Visitor) { @sessions.visit(edit visitor) }

pub fn new() -> SharedState<Room> { shared_state.new(Room {}, Room.visit_tables) }

// ## Output

const any_output = tasks.Notify.new()

pub fn output_added(id: SessionId) -> tasks.Notify { any_output.derive(id) }

pub fn Room.has_output(self, id: SessionId) -> Bool { @sessions.at(id).outbox.unsent != "" }

// Also returns whether the connection has to end after that text.
pub fn Room.take_output(edit self, id: SessionId) -> (Text, Bool) {
  edit outbox = @sessions.at_to_edit(id).outbox
  (outbox.take_unsent(), outbox.is_closed)
}

fn Room.tell(edit self, edit tx: Tx, id: SessionId, message: Str) {
  @sessions.at_to_edit(id).outbox.add(message)
  tx.wake_all(output_added(id))
}

fn Room.tell_everyone(edit self, edit tx: Tx, message: Str) {
  for id in @sessions.keys() { @tell(edit tx, id, message) }
}

// ## Coming and going

// A seat has one connection. A new one replaces the old, which may have died without closing.
pub fn Room.enter(edit self, edit tx: Tx, seat: Seat) -> SessionId {
  @disconnect(edit tx, seat, "replaced")
  @last_session += 1
  id = @last_session
  @sessions.put(id, Session { seat })
  @tell(edit tx, id, "welcome {seat.word()}")
  @tell(edit tx, id, "ok")
  id
}

pub fn Room.leave(edit self, id: SessionId) { @sessions.remove(id) }

fn Room.disconnect(edit self, edit tx: Tx, seat: Seat, reason: Str) {
  for id in @sessions.keys_where((_, session) => session.seat == seat) {
    @sessions.at_to_edit(id).outbox.close(reason)
    tx.wake_all(output_added(id))
  }
}

// ## Requests

// If this fails, discard the draft and call `refuse`.
pub fn Room.handle(edit self, edit tx: Tx, id: SessionId, line: [u8]) fails Refusal {
  session = @sessions.at(id)
  if session.outbox.is_closed { return }  // It lost its seat while this line was on its way.

  seat = session.seat
  match parse.request(line) else fail Refusal.bad_command {
    :say(text) => @tell_everyone(edit tx, "said {seat.word()} {text}")
    :quit => return @disconnect(edit tx, seat, "quit")
  }

  @tell(edit tx, id, "ok")
}

pub fn Room.refuse(edit self, edit tx: Tx, id: SessionId, refusal: Refusal) {
  @tell(edit tx, id, "error {refusal.name} {refusal.explanation}")
}
