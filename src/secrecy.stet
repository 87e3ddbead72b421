// Proofs that players can't detect a hidden creature. They compare one command on two fights that
// have the same open scene. As the open scenes stay the same, they carry over to any run of
// commands.
part of fight

// All that the players get from a command, and all that their later messages are made from.
type Seen = refused(Refusal) | accepted(shown: List<Notice>, open: Scene)

fn seen(take fight: Fight, seat: Seat, command: Command) -> Seen {
  report = fight.apply(seat, command) catch refusal { return :refused(refusal) }
  :accepted(report.shown, fight.open)
}

fn with_nothing_hidden(fight: Fight) -> Fight { Fight { open: fight.open } }

pub proof fn players_cannot_probe(fight: Fight, player: Name, command: Command) {
  claim seen(fight, :player(player), command)
    == seen(with_nothing_hidden(fight), :player(player), command)
}

pub proof fn looking_shows_nothing_hidden(fight: Fight) {
  claim fight.describe().shown == with_nothing_hidden(fight).describe().shown
}

pub proof fn timeouts_ignore_what_is_hidden(fight: Fight) {
  claim fight.offer_to_player() == with_nothing_hidden(fight).offer_to_player()
}

// The command that has the same effect on the players when nothing is hidden.
fn cover_story(fight: Fight, command: Command) -> Command {
  match command {
    :hide(name) => :remove(name)
    :rule(ruling)
      if ruling.id.is_hidden
        and fight.hidden.stack.innermost()?.interrupts is some(id)
        and not id.is_hidden => :rule(Ruling { id, verdict: :cancel })
    else => command
  }
}

// Players aren't told of a command that's refused. One that's accepted either shows them nothing,
// or shows them what the game master could have done with nothing hidden.
pub proof fn gm_commands_have_a_cover_story(fight: Fight, command: Command) {
  require command is not :unhide(_, _)

  claim if seen(fight, :gm, command) is :accepted(shown, open) {
    (shown.is_empty() and open == fight.open)
      or seen(fight, :gm, command)
        == seen(with_nothing_hidden(fight), :gm, cover_story(fight, command))
  } by {
    cases command
  }
}

// What a reveal shows depends on the revealed creature, and on no other hidden one.
pub proof fn revealing_shows_one_creature(a: Fight, b: Fight, name: Name, is_forced: Bool) {
  require a.open == b.open and (a.hidden.turn == name) == (b.hidden.turn == name)
  require a.hidden.creatures.first_where(creature => creature.name == name)
    == b.hidden.creatures.first_where(creature => creature.name == name)

  spec in_a = seen(a, :gm, :unhide(name, is_forced))
  spec in_b = seen(b, :gm, :unhide(name, is_forced))

  claim in_a is :refused(_) or in_b is :refused(_) or in_a == in_b
}
