// Handles one connection: it signs the client in, passes its lines to the room, and sends it what
// the room has for it.
import net
import shared_state
import tasks
import server/auth_throttle { Outcome }
import server/config
import server/listener
import server/rate
import ./parse
import ./room { SessionId, Shared }
import ./words { Name, Seat }

const max_line_size = 1024

// Keeps one player from filling the others' outboxes, which would disconnect them.
const player_pace = rate.Rate { name: "player lines", n: 20, burst: 100 }

const goodbye_time = 2s  // How long a connection that has lost its seat gets to read what's left.

pub const options: listener.Options = listener.Options {
  shutdown_timeout: 4s,
  read_timeout: 10m,  // Someone may be typing a line by hand.
  limits: tasks.Limits { cpu: :per_slice(10s), memory: 256 << 20 },
}

// However the connection ends, even in a panic, this is dropped, and that frees the seat.
unique type Presence { id: SessionId } cleanup leave(id)

fn leave(id: SessionId) {
  shared_state.change(Shared, (state, tx) => state.leave(edit tx, id))
}

pub fn handle_connection(edit connection: listener.Connection, gm_tokens: config.Tokens) {
  connection.mark_idle()
  line = connection.read_line(max_line_size).utf8_lossy()
  (seat, id) = match sign_in(connection.socket, line, gm_tokens) {
    :valid(session) => session
    :invalid => return connection.send("0 bye denied\n")
    :try_later => return connection.send("0 bye try_later\n")
  }

  presence = Presence { id }
  connection.idle_timeout = forever  // A player may only listen. TCP keepalive drops a dead one.
  tasks.cancel_when(() => converse(edit connection, seat, presence.id), () => wait_for_cutoff(id))
}

// A client that doesn't read would never get to its `bye`, so without a cutoff one seat could hold
// any number of connections, each with its backlog.
fn wait_for_cutoff(id: SessionId) {
  _ = room.seat_lost.wait_until(
    forever,
    () => shared_state.read(Shared, state => state.has_lost_seat(id)),
  )
  _ = tasks.sleep(goodbye_time)
}

fn sign_in(socket: net.Conn, line: Str, gm_tokens: config.Tokens) -> Outcome<(Seat, SessionId)> {
  match parse.sign_in(line) else return :invalid {
    :gm(token) => sign_in_gm(socket, token, gm_tokens)
    :join(token) => sign_in_player(token)
  }
}

// The operator may have chosen a short token, so a wrong guess counts against the client's address.
fn sign_in_gm(
  socket: net.Conn,
  token: Str,
  gm_tokens: config.Tokens,
) -> Outcome<(Seat, SessionId)> {
  match auth_throttle.verify_token_text(socket, token, gm_tokens) {
    :valid(_) => :valid(take_seat(:gm))
    :invalid => :invalid
    :try_later => :try_later
  }
}

// A player's token is 16 random bytes, so wrong guesses need no limit. Nothing here waits, so the
// token can't be revoked between the check and the entry.
fn sign_in_player(token: Str) -> Outcome<(Seat, SessionId)> {
  player = shared_state.read(Shared, state => state.owner_of(token)) else return :invalid
  if not rate.spend(player_pace, player, 1) { return :try_later }
  :valid(take_seat(:player(player)))
}

fn take_seat(seat: Seat) -> (Seat, SessionId) {
  (seat, shared_state.change(Shared, (state, tx) => state.enter(edit tx, seat)))
}

fn wait_for_pace(edit connection: listener.Connection, player: Name) {
  while not rate.spend(player_pace, player, 1) {
    connection.flush()
    if tasks.sleep(50ms) is not :woke { fail listener.EndReason.aborted }
  }
}

fn converse(edit connection: listener.Connection, seat: Seat, id: SessionId) {
  // It leaves nothing for the listener to send, since the cutoff wouldn't cover that wait.
  claim after listener.Connection.send(_, _) returned _ {
    fails or listener.Connection.flush called
  }

  loop {
    (output, is_last) = shared_state.change(Shared, (state, _) => state.take_output(id))
    connection.send(output)
    if is_last { return connection.flush() }

    connection.mark_idle()  // A shutdown doesn't wait for a connection that is between requests.
    line = connection.read_line_or(
      max_line_size,
      room.output_added(id),
      () => shared_state.read(Shared, state => state.has_output(id)),
    ) else continue

    if seat is :player(player) { wait_for_pace(edit connection, player) }
    shared_state.change(Shared, (state, tx) => state.handle(edit tx, id, line)) catch refusal {
      shared_state.change(Shared, (state, tx) => state.refuse(edit tx, id, refusal))
    }
  }
}

// The listener calls this whenever a connection ends, unless handle_connection returned normally.
// These messages don't come from a session, so their number is 0.
pub fn send_goodbye(socket: net.Conn, reason: listener.EndReason) {
  match reason {
    :full => _ = Net.write(socket, "0 bye full\n")
    :too_long => _ = Net.write(socket, "0 bye too_long\n")
    :draining => _ = Net.write(socket, "0 bye shutdown\n")
    :idle | :stopped(_) | :closed | :aborted => {}
  }
}
