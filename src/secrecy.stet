// Proofs that players can't detect a hidden creature. They compare one command on two fights that
// have the same open scene. As the open scenes stay the same, they carry over to any run of
// commands.
part of fight

// All that the players get from a command, and all that their later messages are made from.
type Seen = refused(Refusal) | accepted(shown: List<Notice>, open: Scene)

fn seen(take fight: Fight, seat: Seat, command: Command) -> Seen {
  report = fight.apply(seat, command) catch refusal { return :refused(refusal) }
  :accepted(report.shown, fight.open)
}

fn with_nothing_hidden(fight: Fight) -> Fight { Fight { open: fight.open } }

pub proof fn players_cannot_probe(fight: Fight, player: Name, command: Command) {
  claim seen(fight, :player(player), command)
    == seen(with_nothing_hidden(fight), :player(player), command)
}

pub proof fn looking_shows_nothing_hidden(fight: Fight) {
  claim fight.describe().shown == with_nothing_hidden(fight).describe().shown
}

pub proof fn timeouts_ignore_what_is_hidden(fight: Fight) {
  claim fight.offer_to_player() == with_nothing_hidden(fight).offer_to_player()
}

// The command that has the same effect on the players when nothing is hidden.
fn cover_story(fight: Fight, command: Command) -> Command {
  match command {
    :hide(name) => :remove(name)
    :rule(ruling)
      if ruling.id.is_hidden
        and fight.hidden.stack.innermost()?.interrupts is some(id)
        and not id.is_hidden => :rule(Ruling { id, verdict: :cancel })
    :advance(id, limit) if fight.ruling_due() is some(cue) and not cue.steps_left.is_empty() =>
      :advance(id, fight.hidden.steps_to_offer(cue, min(limit, cue.steps_left.size)))
    else => command
  }
}

// Players aren't told of a command that's refused. One that's accepted either shows them nothing,
// or shows them what the game master could have done with nothing hidden.
pub proof fn gm_commands_have_a_cover_story(fight: Fight, command: Command) {
  require command is not :reveal(_, _)

  claim if seen(fight, :gm, command) is :accepted(shown, open) {
    (shown.is_empty() and open == fight.open)
      or seen(fight, :gm, command)
        == seen(with_nothing_hidden(fight), :gm, cover_story(fight, command))
  } by {
    if command is :play(name, move) { moves_have_a_cover_story(fight, name, move) }
    if command is :rule(ruling) {
      if not ruling.id.is_hidden {
        open_rulings_have_a_cover_story(fight, ruling)
      } else if ruling.verdict is :counter
          and fight.hidden.stack.innermost()?.interrupts is some(id)
          and not id.is_hidden {
        hidden_counters_have_a_cover_story(fight, ruling, id)
      }
    }

    cases command
  }
}

// These cases are proved apart, since the search is too long with all of them together.
proof fn moves_have_a_cover_story(fight: Fight, name: Name, move: Move) {
  spec command = Command.play(name, move)

  claim if seen(fight, :gm, command) is :accepted(shown, open) {
    if fight.hidden.has(name) {
      shown.is_empty() and open == fight.open
    } else {
      seen(fight, :gm, command) == seen(with_nothing_hidden(fight), :gm, command)
    }
  }
}

proof fn open_rulings_have_a_cover_story(fight: Fight, ruling: Ruling) {
  require not ruling.id.is_hidden

  spec actual = seen(fight, :gm, :rule(ruling))

  claim actual is :refused(_) or actual == seen(with_nothing_hidden(fight), :gm, :rule(ruling))
}

proof fn hidden_counters_have_a_cover_story(fight: Fight, ruling: Ruling, id: ActionId) {
  require ruling.id.is_hidden and ruling.verdict is :counter
  require fight.hidden.stack.innermost()?.interrupts == id and not id.is_hidden

  spec actual = seen(fight, :gm, :rule(ruling))
  spec cover = seen(with_nothing_hidden(fight), :gm, :rule(Ruling { id, verdict: :cancel }))

  claim if actual is :accepted(_, _) { cover is :accepted(_, _) }
  claim if actual is :accepted(_, open) and cover is :accepted(_, other) { open == other }
  claim if actual is :accepted(shown, _) and cover is :accepted(other, _) { shown == other }
}

// This command is its own cover story, so the claim above would let it announce the creature.
pub proof fn adding_a_hidden_creature_shows_nothing(fight: Fight, entrant: Entrant) {
  claim if seen(fight, :gm, :add_hidden(entrant)) is :accepted(shown, open) {
    shown.is_empty() and open == fight.open
  }
}

// ## Walks

// Steps show the players nothing, except the offer that they lead to, which is for one seat.
pub proof fn advancing_shows_only_an_offer(fight: Fight, id: ActionId, limit: StepCount) {
  claim if seen(fight, :gm, :advance(id, limit)) is :accepted(shown, open) {
    every notice in shown {
      open.offer() is some(offer) and notice.audience == :only(offer.controller)
    }
  }
}

// ## Reveals
// A reveal shows one creature's state. `Fight.apply` claims these rules of every command, to say
// that no other hidden creature has had a hand in that state.

// Only its own turn, its steps and the commands that name it change a creature, including its
// controller and its triggers. What a hidden action costs it is kept as a trace, and the trace of a
// lost readied action stays until that would have lapsed.
spec fn changes_only_as_commanded(
  was: Creature,
  now: Creature,
  after: Fight,
  command: Command,
) -> Bool {
  match command {
    :next_turn if after.turn() == was.name => now.controller == was.controller
      and now.reactions == was.reactions
      and now.readied is none
      and now.reacted_to_hidden_in == was.reacted_to_hidden_in
    :play(name, move) if name == was.name => now.shows_move(was, move)
    :change(name, change) if name == was.name => now.shows_change(was, change)
    :reveal(name, _) if name == was.name =>
      now.has_same_traces(was) and now.controller == was.controller
    :advance(_, _) if after.turn() == was.name => now.has_only_moved(was)
    else => now == was
  }
}

// A revealed creature watches for no hidden one. Unless the game master forced it, it misses
// nothing because of a hidden action: any reaction to one was in a round that's over.
spec fn reveals_no_trace(before: Fight, after: Fight, command: Command) -> Bool {
  :reveal(name, is_forced) = command else return true
  any creature in after.open.creatures {
    creature.name == name
      and watches_only_visible(creature, before.open)
      and (is_forced or misses_nothing(creature, after.open.round))
  }
}

spec fn misses_nothing(creature: Creature, round: Int) -> Bool {
  not creature.lost_readied_to_hidden
    and not (creature.reacted_to_hidden_in is some(spent_in) and spent_in >= round)
}

spec fn watches_only_visible(creature: Creature, open: Scene) -> Bool {
  (every reaction in creature.reactions { names_only_visible(reaction, creature.name, open) })
    and not (creature.readied is some(reaction)
      and not names_only_visible(reaction, creature.name, open))
}

spec fn names_only_visible(reaction: Reaction, watcher: Name, open: Scene) -> Bool {
  is_in_view(reaction.trigger.actor, watcher, open)
    and is_in_view(reaction.trigger.target, watcher, open)
}

spec fn is_in_view(who: Who, watcher: Name, open: Scene) -> Bool {
  :named(name) = who else return true
  name == watcher or open.has(name)
}

// What a reveal shows depends on the revealed creature, and on no other hidden one.
pub proof fn revealing_shows_one_creature(a: Fight, b: Fight, name: Name, is_forced: Bool) {
  require a.open == b.open and (a.hidden.turn == name) == (b.hidden.turn == name)
  require a.hidden.creatures.first_where(creature => creature.name == name)
    == b.hidden.creatures.first_where(creature => creature.name == name)

  spec in_a = seen(a, :gm, :reveal(name, is_forced))
  spec in_b = seen(b, :gm, :reveal(name, is_forced))

  claim in_a is :refused(_) or in_b is :refused(_) or in_a == in_b
}
