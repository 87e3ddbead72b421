// The whole fight, as two scenes. The open one has the visible creatures, and is all that players
// are told about. It keeps its own rounds and action numbers, and never reads the hidden one. So
// nothing in it, or missing from it, can give a hidden creature away.
//
// That leaves time. Hidden creatures only act where the players would be waiting for the game
// master anyway, which is between turns and before a ruling.
part rules, secrecy

import ./action { Action, ActionId }
import ./command { Change, Command, Entrant, Move, Ruling }
import ./creature { Creature }
import ./cue { Cue }
import ./event { Event, Notice }
import ./offer { Offer }
import ./refusal { Refusal }
import ./report { Report }
import ./scene { Scene, may_go_before }
import ./trigger { Reaction, Who }
import ./walk { StepCount, Walk, route }
import ./words { Name, Seat }

const max_creatures = 200

pub type Fight { open: Scene = Scene(is_hidden: false), hidden: Scene = Scene(is_hidden: true) }
  claim not @open.stack.is_hidden and @hidden.stack.is_hidden
  claim share_no_name(@open, @hidden)
  claim share_rounds(@open, @hidden)
  claim share_one_turn(@open, @hidden)
  claim share_one_stack(@open, @hidden)

pub fn Fight.new() -> Fight { Fight {} }

// If this fails, discard the fight, since it may be half changed.
pub fn Fight.apply(edit self, seat: Seat, command: Command) -> Report fails Refusal {
  // All that a player can do is move a visible creature of their own.
  claim if succeeds and seat is :player(_) {
    command is :play(name, _) and any creature in old @open.creatures {
      creature.name == name and creature.controller == seat
    }
  }

  claim if succeeds { follows_rules(old self, self, command) }
  claim if seat is :gm and moves_fight_on(old self, command) { succeeds }
  claim if succeeds { result.flow() == expected_flow(old self, self, command) }

  // For a newcomer, a round begins just when the players are sent a turn of it.
  claim if succeeds { @open.tracks_turns(old @open, result.shown) }

  // Nobody can send a creature to a square that they know is taken, or is told that a free one is.
  claim if succeeds { not collides(command, (old self).known_to(seat)) }
  claim if fails Refusal.occupied { collides(command, (old self).known_to(seat)) }

  // A player is only told of their own creatures' triggers, readied actions and offers. An offer is
  // withdrawn from the player who had the creature until now.
  claim if succeeds {
    every notice in result.shown {
      if notice.event is :withdrawn(_, _) {
        (old @open).is_rightly_addressed(notice)
      } else {
        @open.is_rightly_addressed(notice)
      }
    }
  }

  open_offer = @open.offer()
  hidden_offer = @hidden_offer()
  already_due = @ruling_due()?.action.id

  var report = Report()
  if seat is :gm {
    @obey_gm(command, edit report)
  } else {
    :play(name, move) = command else fail Refusal.gm_only
    @play_in_open(seat, name, move, edit report)
  }

  @check_destination_is_free(seat, command)  // Every other refusal comes first.

  report.show(offer.announce(open_offer, @open.offer(), command.answers_offer()))
  report.whisper(offer.announce(hidden_offer, @hidden_offer(), command.answers_offer()))
  if @ruling_due() is some(cue) and is_ruling_new(cue.action.id, already_due, command) {
    report.ask_for_ruling(cue.action.id, cue.reached())
  }

  report
}

// The game master is asked once each time that a window closes. An `advance` may find no window to
// open, but has reached a new square, and asking again is what tells the game master which.
fn is_ruling_new(due: ActionId, already_due: ActionId?, command: Command) -> Bool {
  due != already_due or command is :advance(_, _)
}

fn Fight.obey_gm(edit self, command: Command, edit report: Report) {
  claim if moves_fight_on(old self, command) { succeeds }
  claim if succeeds { follows_rules(old self, self, command) }
  claim if succeeds { reports(old self, self, command, old report, report) }
  claim never fails Refusal.occupied

  match command {
    :play(name, move) => @play(name, move, edit report)
    :add(entrant) => {
      @check_nothing_hidden_is_pending()
      report.show(@open.admit(@newcomer(entrant)))
    }
    :add_hidden(entrant) => report.whisper(@hidden.admit(@newcomer(entrant)))
    :remove(name) => @remove(name, edit report)
    :change(name, change) => @change(name, change, edit report)
    :hide(name) => @hide(name, edit report)
    :reveal(name, is_forced) => @reveal(name, is_forced, edit report)
    :next_turn => @begin_turn(edit report)
    :advance(id, limit) => @advance(id, limit)
    :rule(ruling) => @rule(ruling, edit report)
  }
}

// The open scene stands still while a hidden action is pending. A change to it could reopen the
// window of an action that's suspended.
fn Fight.check_nothing_hidden_is_pending(self) {
  if not @hidden.stack.is_empty() { fail Refusal.action_pending }
}

// A hidden creature blocks nothing for a player, since the refusal would say where it stands.
fn Fight.check_destination_is_free(self, seat: Seat, command: Command) {
  (mover, square) = command.destination() else return
  if @open.blocks(mover, square) or (seat is :gm and @hidden.blocks(mover, square)) {
    fail Refusal.occupied
  }
}

// ## Creatures

// Even a hidden creature's first round goes by what the players have seen.
fn Fight.newcomer(self, entrant: Entrant) -> Creature {
  if @open.has(entrant.name) or @hidden.has(entrant.name) { fail Refusal.name_taken }
  if @open.creatures.size + @hidden.creatures.size >= max_creatures {
    fail Refusal.too_many_creatures
  }

  Creature(entrant, @open.round_to_join())
}

fn Fight.remove(edit self, name: Name, edit report: Report) {
  claim if succeeds { follows_rules(old self, self, :remove(name)) }
  claim if succeeds { reports(old self, self, :remove(name), old report, report) }

  if @hidden.has(name) { return report.whisper(@hidden.remove(name)) }
  @check_nothing_hidden_is_pending()
  report.show(@open.remove(name))
}

fn Fight.change(edit self, name: Name, change: Change, edit report: Report) {
  claim if succeeds { follows_rules(old self, self, :change(name, change)) }
  claim if succeeds {
    reports(old self, self, :change(name, change), old report, report)
  }

  if @hidden.has(name) {
    return report.whisper(@hidden.change(name, change, @open.as_backdrop()))
  }

  @check_nothing_hidden_is_pending()
  report.show(@open.change(name, change))
}

// To the players, this is just like a removal.
fn Fight.hide(edit self, name: Name, edit report: Report) {
  claim if succeeds { follows_rules(old self, self, :hide(name)) }
  claim if succeeds { reports(old self, self, :hide(name), old report, report) }

  if @hidden.has(name) { fail Refusal.already_hidden }
  @check_nothing_hidden_is_pending()
  creature = @open.creature(name)
  has_turn = @open.turn == name
  report.show(@open.remove(name))
  report.whisper(@hidden.admit(creature, has_turn))
}

fn Fight.reveal(edit self, name: Name, is_forced: Bool, edit report: Report) {
  claim if succeeds { follows_rules(old self, self, :reveal(name, is_forced)) }
  claim if succeeds {
    reports(old self, self, :reveal(name, is_forced), old report, report)
  }

  if @open.has(name) { fail Refusal.not_hidden }
  @check_nothing_hidden_is_pending()
  var creature = @hidden.creature(name)
  if creature.bears_trace(@open.round) and not is_forced { fail Refusal.would_tell }
  has_turn = @hidden.turn == name

  dropped = drop_unseen(edit creature, @open)
  report.whisper(dropped.map(reaction => Notice { event: :dropped(name, reaction) }))
  report.whisper(@hidden.remove(name))
  report.show(@open.admit(creature, has_turn))
}

// A revealed creature's player is shown its triggers, so they mustn't name one that's still hidden.
fn drop_unseen(edit creature: Creature, open: Scene) -> List<Reaction> {
  claim watches_only_visible(creature, open)
  claim creature.has_same_turn_and_controller(old creature)
    and creature.has_same_traces(old creature)
  claim creature.reacted_in == old creature.reacted_in and creature.passes == old creature.passes

  name = creature.name
  creature.drop_reactions(
    reaction => not reaction.trigger.names().all(other => other == name or open.has(other))
  )
}

// ## Turns and actions

fn Fight.begin_turn(edit self, edit report: Report) {
  claim if moves_fight_on(old self, :next_turn) { succeeds }
  claim if succeeds { follows_rules(old self, self, :next_turn) }
  claim if succeeds { reports(old self, self, :next_turn, old report, report) }

  if @open.turn is not none or @hidden.turn is not none { fail Refusal.turn_in_progress }

  // Hidden creatures can't go through rounds alone, or the players' round numbers would skip.
  visible = @open.creatures[@open.next_due() else fail Refusal.no_creatures]
  if @hidden.next_due() is some(at) and @hidden.creatures[at].is_due_before(visible) {
    report.whisper(@hidden.begin_turn())
  } else {
    report.show(@open.begin_turn())
  }
}

fn Fight.play(edit self, name: Name, move: Move, edit report: Report) {
  claim if moves_fight_on(old self, :play(name, move)) { succeeds }
  claim if succeeds { follows_rules(old self, self, :play(name, move)) }
  claim if succeeds {
    reports(old self, self, :play(name, move), old report, report)
  }

  if @hidden.has(name) {
    report.whisper(@hidden.play(:gm, name, move, @open.as_backdrop()))

    // Each creature stays at its position, which saves a long search for it.
    prove every at, was in (old self).hidden.creatures {
      carries_over(was, @hidden.creatures[at], self, :play(name, move))
        and remembers_passes(was, @hidden.creatures[at], old self, :play(name, move))
        and keeps_square(was, @hidden.creatures[at], old self, self, :play(name, move))
        and changes_only_as_commanded(was, @hidden.creatures[at], self, :play(name, move))
    }
  } else {
    @play_in_open(:gm, name, move, edit report)
  }
}

fn Fight.play_in_open(edit self, seat: Seat, name: Name, move: Move, edit report: Report) {
  claim if succeeds { follows_rules(old self, self, :play(name, move)) }
  claim if succeeds {
    reports(old self, self, :play(name, move), old report, report)
  }

  claim if succeeds { (old self).hidden.stack.is_empty() }

  report.show(@open.play(seat, name, move))
  prove keeps_creatures(old self, self, :play(name, move))  // This shortens the search.
}

fn Fight.advance(edit self, id: ActionId, limit: StepCount) {
  claim succeeds == moves_fight_on(old self, :advance(id, limit))
  claim if succeeds { follows_rules(old self, self, :advance(id, limit)) }

  innermost = @hidden.stack.innermost() else @open.stack.innermost()
  if innermost?.id != id { fail Refusal.not_innermost }
  cue = @ruling_due() else fail Refusal.window_open
  if cue.steps_left.is_empty() { fail Refusal.no_steps }

  // To the open scene, a stop for a hidden creature is the game master asking for fewer steps.
  count = @hidden.steps_to_offer(cue, min(limit, cue.steps_left.size))
  if id.is_hidden {
    @hidden.take_steps(count)
  } else {
    @open.take_steps(@open.steps_to_offer(cue, count))
  }
}

fn Fight.rule(edit self, ruling: Ruling, edit report: Report) {
  claim if moves_fight_on(old self, :rule(ruling)) { succeeds }
  claim if succeeds { follows_rules(old self, self, :rule(ruling)) }
  claim if succeeds { reports(old self, self, :rule(ruling), old report, report) }

  if ruling.id.is_hidden { return @rule_on_hidden(ruling, edit report) }
  if not @hidden.stack.is_empty() { fail Refusal.not_innermost }
  if ruling.verdict is not :cancel and @hidden_offer() is not none { fail Refusal.window_open }
  report.show(@open.rule(ruling))
}

// If a hidden reaction counters a visible action, players see the game master cancel that action.
fn Fight.rule_on_hidden(edit self, ruling: Ruling, edit report: Report) {
  interrupted = @hidden.stack.innermost()?.interrupts
  report.whisper(@hidden.rule(ruling))
  if ruling.verdict is :counter and interrupted is some(id) and not id.is_hidden {
    report.show(@open.rule(Ruling { id, verdict: :cancel }))
  }
}

// ## Looking

// The offer that a player has to answer. The game master is never hurried.
pub fn Fight.offer_to_player(self) -> Offer? {
  standing = try @open.offer()
  if standing.controller is :player(_) { standing } else { none }
}

fn Fight.hidden_offer(self) -> Offer? { @hidden.offer(@open.as_backdrop()) }

fn Fight.ruling_due(self) -> Cue? { @hidden.unopposed_cue(@open.as_backdrop()) }

pub fn Fight.describe(self) -> Report {
  claim every notice in result.shown { @open.is_rightly_addressed(notice) }
  claim @open.hides_progress(result.shown)

  // A player who joins or looks is only sent the names of creatures that are visible now.
  claim every notice in result.shown {
    every name: Name {
      if notice.event.mentions(name) { @open.has(name) }
    }
  }

  var report = Report()
  report.show([Notice { event: :round(@open.round) }])
  report.show_redacted(@open.describe(), @open.names())
  report.whisper(@hidden.describe(@open.as_backdrop()))
  if @ruling_due() is some(cue) { report.ask_for_ruling(cue.action.id, cue.reached()) }
  report
}
