// The terms that claims about one creature use. None of this runs.
part of creature

// ## What it should be offered

// Specifies `kinds_to_offer`. It may choose a reaction of this kind, if it has one to spend.
pub spec fn Creature.should_offer_kind(self, cue: Cue, kind: Name) -> Bool {
  not @has_declined(cue.action.id, kind)
    and ((@readied is some(readied) and readied.kind == kind and @trigger_matches(readied, cue))
      or any reaction in @reactions { reaction.kind == kind and @trigger_matches(reaction, cue) })
}

// Specifies `needs_offer`. It has its reaction, and some kind to choose.
pub spec fn Creature.should_get_offer(self, cue: Cue) -> Bool {
  @reacted_in < cue.action.round
    and ((@readied is some(readied)
        and @trigger_matches(readied, cue)
        and not @has_declined(cue.action.id, readied.kind))
      or any reaction in @reactions {
        @trigger_matches(reaction, cue) and not @has_declined(cue.action.id, reaction.kind)
      })
}

// ## What a command leaves alone

// The two are one creature, in the same hands and at the same point in the order of turns.
pub spec fn Creature.has_same_turn_and_controller(self, other: Creature) -> Bool {
  @entrant() == other.entrant()
    and @controller == other.controller
    and @next_round == other.next_round
}

pub spec fn Creature.has_only_moved(self, was: Creature) -> Bool {
  self == Creature { ..was, square: @square }
}

pub spec fn Creature.has_only_readied(self, was: Creature, reaction: Reaction) -> Bool {
  self == Creature { ..was, readied: reaction }
}

pub spec fn Creature.has_only_passed(self, was: Creature) -> Bool {
  self == Creature { ..was, passes: @passes }
}

pub spec fn Creature.has_same_traces(self, other: Creature) -> Bool {
  @reacted_to_hidden_in == other.reacted_to_hidden_in
    and @lost_readied_to_hidden == other.lost_readied_to_hidden
}

// ## What a command does to it

// It keeps its triggers. If the action `id` is hidden, all that the reaction costs becomes a trace.
pub spec fn Creature.shows_reaction(self, was: Creature, id: ActionId) -> Bool {
  @reactions == was.reactions
    and if id.is_hidden {
      @reacted_to_hidden_in == @reacted_in
        and @lost_readied_to_hidden == (was.lost_readied_to_hidden or @readied != was.readied)
    } else {
      @has_same_traces(was)
    }
}

// Its own move changes neither its controller nor its triggers, and only a reaction leaves a trace.
pub spec fn Creature.shows_move(self, was: Creature, move: Move) -> Bool {
  @controller == was.controller and @reactions == was.reactions and match move {
    :react(id, _, _) => @shows_reaction(was, id)
    :ready(reaction) => @has_same_traces(was) and @readied == reaction
    :act(_, _) | :walk(_) | :end_turn | :pass(_) | :time_out(_) =>
      @has_same_traces(was) and @readied == was.readied
  }
}

// The game master's change does what it says, and leaves the rest as it was.
pub spec fn Creature.shows_change(self, was: Creature, change: Change) -> Bool {
  @has_same_traces(was) and @readied == was.readied and match change {
    :assign(seat) => @controller == seat and @reactions == was.reactions
    :place(square) =>
      @square == square and @controller == was.controller and @reactions == was.reactions
    :add_trigger(added) => @controller == was.controller and every reaction: Reaction {
      @reactions.has(reaction) == (was.reactions.has(reaction) or reaction == added)
    }
    :remove_triggers(kind) => @controller == was.controller and every reaction: Reaction {
      @reactions.has(reaction) == (was.reactions.has(reaction) and reaction.kind != kind)
    }
  }
}

// For the action `id`, it has declined just what it had before and what `cue` offered it.
pub spec fn Creature.shows_pass(self, was: Creature, cue: Cue, id: ActionId) -> Bool {
  opaque
  every kind: Name {
    @has_declined(id, kind)
      == (was.has_declined(id, kind) or (id == cue.action.id and was.should_offer_kind(cue, kind)))
  }
}
