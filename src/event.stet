// What the server tells its clients about the fight, and how each thing is worded.
import ./action { Action, ActionId, Deed }
import ./command { Entrant }
import ./square { Square }
import ./trigger { Reaction, Who }
import ./words { Name, Seat }

pub type Event =
  | entered(Entrant, Seat)
  | left(Name)
  | assigned(Name, Seat)
  | at(Name, Square)
  | trigger(Name, Reaction)
  | untriggered(Name, kind: Name)
  | dropped(Name, Reaction)
  | turn(Name, round: Int)
  | readied(Name, Reaction)
  | lapsed(Name)
  | ended(Name)
  | declared(Action)
  | path(ActionId, List<Square>)
  | reached(ActionId, Square)
  | offer(ActionId, Name, kinds: List<Name>)
  | passed(ActionId, Name)
  | timed_out(ActionId, Name)
  | withdrawn(ActionId, Name)
  | suspended(ActionId)
  | resumed(ActionId)
  | ruling_due(ActionId)
  | resolved(ActionId, outcome: Text)
  | canceled(ActionId, outcome: Text)
  // These describe the fight as it stands, in reply to `look`.
  | round(Int)
  | creature(Entrant, Seat)
  | spent(Name)
  | pending(Action)

pub fn Event.line(self) -> Text {
  match self {
    :entered(entrant, seat) => "entered {describe_creature(entrant, seat)}"
    :left(name) => "left {name}"
    :assigned(name, seat) => "assigned {name} {seat.word()}"
    :at(name, square) => "at {name} {square.words()}"
    :trigger(name, reaction) => "trigger {name} {reaction.words()}"
    :untriggered(name, kind) => "untriggered {name} {kind}"
    :dropped(name, reaction) => "dropped {name} {reaction.words()}"
    :turn(name, round) => "turn {name} round {round}"
    :readied(name, reaction) => "readied {name} {reaction.words()}"
    :lapsed(name) => "lapsed {name}"
    :ended(name) => "ended {name}"
    :declared(action) => "declared {describe_action(action)}"
    :path(id, path) => "path {id.word()} {path.map(square => square.words()).join(" ")}"
    :reached(id, square) => "reached {id.word()} {square.words()}"
    :offer(id, name, kinds) => "offer {id.word()} {name} {kinds.join(" ")}"
    :passed(id, name) => "passed {id.word()} {name}"
    :timed_out(id, name) => "timeout {id.word()} {name}"
    :withdrawn(id, name) => "withdrawn {id.word()} {name}"
    :suspended(id) => "suspended {id.word()}"
    :resumed(id) => "resumed {id.word()}"
    :ruling_due(id) => "ruling {id.word()}"
    :resolved(id, outcome) => "resolved {id.word()} {outcome}".trim_end()
    :canceled(id, outcome) => "canceled {id.word()} {outcome}".trim_end()
    :round(round) => "round {round}"
    :creature(entrant, seat) => "creature {describe_creature(entrant, seat)}"
    :spent(name) => "spent {name}"
    :pending(action) => "pending {describe_action(action)}"
  }
}

fn describe_creature(entrant: Entrant, seat: Seat) -> Text {
  "{entrant.name} {entrant.score} {entrant.side} {seat.word()}"
}

fn describe_action(action: Action) -> Text {
  var text = "{action.id.word()} {action.deed.actor.name} {action.deed.kind}"
  if action.deed.target is some(target) { text.add(" {target.name}") }
  if action.interrupts is some(id) { text.add(" interrupting {id.word()}") }
  text
}

// The game master is sent every notice, and a player only those that are meant for them.
pub type Audience = everyone | only(Seat)
pub data Notice { event: Event, audience: Audience = :everyone }

pub fn Notice.is_for(self, player: Name) -> Bool {
  match @audience {
    :everyone => true
    :only(seat) => seat == :player(player)
  }
}

// A trigger or a target is kept when the creature that it names is hidden or removed. This leaves
// out such a trigger's notice, or just the target.
pub fn Notice.redacted(self, visible: Set<Name>) -> Notice? {
  match @event {
    :trigger(_, reaction) | :readied(_, reaction)
      if not reaction.trigger.names().all(name => visible.has(name)) => none
    :pending(action) if action.deed.target is some(target) and not visible.has(target.name) => {
      deed = Deed { ..action.deed, target: none }
      Notice { ..self, event: :pending(Action { ..action, deed }) }
    }
    else => self
  }
}

// Who an event is the business of, whatever audience its notice was given.
pub spec type Concern = table_wide | gm_only | player_of(Name) | player_asked

pub spec fn Event.concern(self) -> Concern {
  match self {
    :trigger(name, _) | :untriggered(name, _) | :readied(name, _) | :lapsed(name) | :spent(name) =>
      :player_of(name)
    :offer(_, name, _) | :passed(_, name) | :timed_out(_, name) | :withdrawn(_, name) =>
      :player_of(name)
    :reached(_, _) => :player_asked
    :dropped(_, _) | :ruling_due(_) => :gm_only
    :entered(_, _) | :left(_) | :assigned(_, _) | :creature(_, _) | :at(_, _) => :table_wide
    :round(_) | :turn(_, _) | :ended(_) | :pending(_) | :path(_, _) => :table_wide
    :declared(_) | :suspended(_) | :resumed(_) | :resolved(_, _) | :canceled(_, _) => :table_wide
  }
}

// Whether the event names this creature, in any role.
pub spec fn Event.mentions(self, creature: Name) -> Bool {
  match self {
    :entered(entrant, _) | :creature(entrant, _) => entrant.name == creature
    :left(name) | :assigned(name, _) | :at(name, _) | :untriggered(name, _) => name == creature
    :turn(name, _) | :lapsed(name) | :ended(name) | :spent(name) => name == creature
    :offer(_, name, _) | :passed(_, name) | :timed_out(_, name) | :withdrawn(_, name) =>
      name == creature
    :trigger(name, reaction) | :readied(name, reaction) | :dropped(name, reaction) => {
      watched = Who.named(creature)
      name == creature or reaction.trigger.actor == watched or reaction.trigger.target == watched
    }
    :declared(action) | :pending(action) =>
      action.deed.actor.name == creature or action.deed.target?.name == creature
    :round(_) | :path(_, _) | :reached(_, _) | :ruling_due(_) => false
    :suspended(_) | :resumed(_) | :resolved(_, _) | :canceled(_, _) => false
  }
}

pub fn for_everyone(events: [Event]) -> List<Notice> { events.map(event => Notice { event }) }

// The events that start, suspend, resume or end an action.
pub spec fn flow_of(notices: [Notice]) -> [Event] {
  notices.map(notice => notice.event).filter(event => event.is_flow())
}

pub spec fn Event.is_flow(self) -> Bool {
  self is :declared(_) | :suspended(_) | :resumed(_) | :resolved(_, _) | :canceled(_, _)
}
