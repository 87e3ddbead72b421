// The state that all connections share. A change runs on a draft, so if it fails or panics, the
// state stays as it was and the other connections carry on.
import codec
import sha256
import shared_state { SharedState, Table, Tx, Visitor }
import tasks
import ./command { Command }
import ./fight { Fight }
import ./offer { Offer }
import ./outbox { Outbox }
import ./parse
import ./refusal { Refusal }
import ./words { Name, Seat }

const max_players = 32

pub shared port Shared = SharedState<Room>

// Stays inside the server, since it would tell a player how many connections there have been.
pub type SessionId = Int

data Session { seat: Seat, outbox: Outbox = Outbox(), has_lost_seat: Bool = false }

data Countdown { offer: Offer, deadline: MonotonicTime }

pub type Room {
  reaction_time: Duration,
  countdown: Countdown? = none,
  sessions: Table<SessionId, Session> = Table(),
  last_session: SessionId = 0,
  token_digests: Map<Name, [u8; 32]> = Map(),  // One for each player who has been invited.
  fight: Frozen<Fight> = Frozen.of(Fight()),   // Only a change that edits it has to copy it.
}

fn Session.visit_tables(edit self, edit visitor: Visitor) { @outbox.visit_tables(edit visitor) }

fn Room.visit_tables(edit self, edit visitor: Visitor) {
  @sessions.visit_with_rows(edit visitor, Session.visit_tables)
}

pub fn new(reaction_time: Duration) -> SharedState<Room> {
  shared_state.new(Room { reaction_time }, Room.visit_tables)
}

// ## Output

const any_output = tasks.Notify.new()

pub fn output_added(id: SessionId) -> tasks.Notify { any_output.derive(id) }

pub fn Room.has_output(self, id: SessionId) -> Bool { @sessions.at(id).outbox.has_unsent() }

// Also returns whether the connection has to end after that text.
pub fn Room.take_output(edit self, id: SessionId) -> (Text, Bool) {
  edit outbox = @sessions.at_to_edit(id).outbox
  (outbox.take_unsent(), outbox.is_closed)
}

fn Room.tell(edit self, edit tx: Tx, id: SessionId, message: Str) {
  @sessions.at_to_edit(id).outbox.add(message)
  tx.wake_all(output_added(id))
}

fn Room.say_goodbye(edit self, edit tx: Tx, id: SessionId, reason: Str) {
  @sessions.at_to_edit(id).outbox.close(reason)
  tx.wake_all(output_added(id))
}

fn Room.tell_everyone(edit self, edit tx: Tx, message: Str) {
  for id in @sessions.keys() { @tell(edit tx, id, message) }
}

fn Room.tell_seat(edit self, edit tx: Tx, seat: Seat, message: Str) {
  for id in @sessions_of(seat) { @tell(edit tx, id, message) }
}

fn Room.sessions_of(self, seat: Seat) -> List<SessionId> {
  @sessions.keys_where((_, session) => session.seat == seat)
}

// ## Coming and going

// Returns the player's token. Any earlier one stops working.
fn Room.invite(edit self, edit tx: Tx, player: Name) -> Text {
  if @token_digests.size >= max_players and not @token_digests.has(player) {
    fail Refusal.too_many_players
  }

  token = codec.hex(Random.bytes(16))
  @token_digests[player] = sha256.sha256(token)
  @unseat(edit tx, :player(player), "revoked")
  token
}

fn Room.kick(edit self, edit tx: Tx, player: Name) {
  if @token_digests.swap_remove(player) is none { fail Refusal.unknown_player }
  @unseat(edit tx, :player(player), "revoked")
}

// Digests are compared, so the time that this takes says nothing about a token.
pub fn Room.owner_of(self, token: Str) -> Name? {
  given = sha256.sha256(token)
  for player, digest in @token_digests {
    if digest == given { return player }
  }

  none
}

// A seat has one connection. A new one replaces the old, which may have died without closing.
pub fn Room.enter(edit self, edit tx: Tx, seat: Seat) -> SessionId {
  @unseat(edit tx, seat, "replaced")
  @last_session += 1
  id = @last_session
  @sessions.put(id, Session { seat })
  @tell(edit tx, id, "welcome {seat.word()}")
  @describe_fight(edit tx, id, seat)
  @tell(edit tx, id, "ok")
  if seat is :player(player) { @tell_seat(edit tx, :gm, "connected {player}") }
  id
}

// It's safe to call this twice.
pub fn Room.leave(edit self, edit tx: Tx, id: SessionId) {
  seat = @sessions.get(id)?.seat else return
  @sessions.remove(id)
  if seat is :player(player) and @sessions_of(seat).is_empty() {
    @tell_seat(edit tx, :gm, "disconnected {player}")
  }
}

pub const seat_lost = tasks.Notify.new()

pub fn Room.has_lost_seat(self, id: SessionId) -> Bool { @sessions.at(id).has_lost_seat }

fn Room.unseat(edit self, edit tx: Tx, seat: Seat, reason: Str) {
  for id in @sessions_of(seat) {
    @say_goodbye(edit tx, id, reason)
    @sessions.at_to_edit(id).has_lost_seat = true
    tx.wake_all(seat_lost)
  }
}

// ## Requests

// If this fails, discard the draft and call `refuse`.
pub fn Room.handle(edit self, edit tx: Tx, id: SessionId, line: [u8]) fails Refusal {
  session = @sessions.at(id)
  if session.outbox.is_closed { return }  // It lost its seat while this line was on its way.

  seat = session.seat
  match parse.request(line) else fail Refusal.bad_command {
    :fight(command) => @command_fight(edit tx, seat, command)
    :look => @describe_fight(edit tx, id, seat)
    :invite(_) | :kick(_) if seat is not :gm => fail Refusal.gm_only
    :invite(player) => {
      token = @invite(edit tx, player)
      @tell(edit tx, id, "token {player} {token}")
    }
    :kick(player) => @kick(edit tx, player)
    :say(text) => @tell_everyone(edit tx, "said {seat.word()} {text}")
    :quit => return @say_goodbye(edit tx, id, "quit")
  }

  @tell(edit tx, id, "ok")
}

pub fn Room.refuse(edit self, edit tx: Tx, id: SessionId, refusal: Refusal) {
  @tell(edit tx, id, "error {refusal.name} {refusal.explanation}")
}

// ## The fight

fn Room.command_fight(edit self, edit tx: Tx, seat: Seat, command: Command) {
  report = @fight.edit_value(fight => fight.apply(seat, command))

  // The fight's own refusals come first, or a player could use `assign` to learn who is invited.
  // Failing now discards the draft, which undoes the command.
  @check_assignee_is_invited(command)

  @update_countdown(edit tx)
  for id in @sessions.keys() {
    for line in report.lines_for(@sessions.at(id).seat) { @tell(edit tx, id, line) }
  }
}

// The fight takes any name for a player, since only the room knows who is invited.
fn Room.check_assignee_is_invited(self, command: Command) {
  :change(_, :assign(:player(player))) = command else return
  if not @token_digests.has(player) { fail Refusal.unknown_player }
}

fn Room.describe_fight(edit self, edit tx: Tx, id: SessionId, seat: Seat) {
  for line in @fight.describe().lines_for(seat) { @tell(edit tx, id, line) }
}

// ## Silent players

pub const deadline_changed = tasks.Notify.new()

pub fn Room.deadline(self) -> MonotonicTime? { @countdown?.deadline }

// Only a new offer restarts the time, so a player can't stall by talking or by reconnecting.
fn Room.update_countdown(edit self, edit tx: Tx) {
  standing = @fight.offer_to_player()
  if standing == @countdown?.offer { return }
  @countdown =
    standing.map(offer => Countdown { offer, deadline: Clock.monotonic() + @reaction_time })
  tx.wake_all(deadline_changed)
}

pub fn Room.pass_if_overdue(edit self, edit tx: Tx) {
  Countdown { offer, deadline } = @countdown else return
  if Clock.monotonic() < deadline { return }
  @command_fight(edit tx, :gm, :play(offer.creature, :time_out(offer.id))) catch _ {
    panic("the countdown is for the standing offer")
  }
}
