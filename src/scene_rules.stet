// The terms that claims about one scene use. None of this runs.
part of scene

// ## Turns

// Nobody is left behind in an earlier round, or passed over for a lower score in the same one.
// Names settle a tie.
pub spec fn may_go_before(creature: Creature, other: Creature) -> Bool {
  other.next_round > creature.next_round
    or (other.next_round == creature.next_round
      and (other.score < creature.score
        or (other.score == creature.score and other.name >= creature.name)))
}

// Each `turn` among the notices has set the announced round, and nothing else has changed it.
pub spec fn Scene.tracks_turns(self, was: Scene, notices: [Notice]) -> Bool {
  (every notice in notices {
    not (notice.event is :turn(_, round) and round != @announced_round)
  })
    and (@announced_round == was.announced_round
      or any notice in notices { notice.event is :turn(_, _) })
}

// ## Offers

pub spec fn Scene.is_offer_due(self, cue: Cue) -> Bool {
  any creature in @creatures { creature.should_get_offer(cue) }
}

// ## Who is told

// What concerns one creature is addressed to whoever controls it in this scene, and nobody else.
pub spec fn Scene.is_rightly_addressed(self, notice: Notice) -> Bool {
  match notice.event.concern() {
    :table_wide => notice.audience is :everyone
    :gm_only => false
    :player_asked => @offer() is some(offer) and notice.audience == :only(offer.controller)
    :player_of(name) => any creature in @creatures {
      creature.name == name and notice.audience == :only(creature.controller)
    }
  }
}

// A scene doesn't store its offer, so it's never the one to withdraw it.
pub spec fn Scene.may_send(self, notices: [Notice]) -> Bool {
  every notice in notices {
    notice.event is not :withdrawn(_, _) and @is_rightly_addressed(notice)
  }
}

// ## Looking

// The notices don't tell how far a walker has got since that was last announced.
pub spec fn Scene.hides_progress(self, notices: [Notice]) -> Bool {
  walk = @walk else return true
  every notice in notices {
    not (notice.event is :at(name, square)
      and name == walk.walker
      and square != walk.last_announced)
  }
}

// The event describes one of this scene's creatures, though its trigger or target may name any.
pub spec fn Scene.is_described_by(self, event: Event) -> Bool {
  match event {
    :creature(entrant, _) => @has(entrant.name)
    :at(name, _) | :trigger(name, _) | :readied(name, _) | :spent(name) | :offer(_, name, _) =>
      @has(name)
    :turn(name, _) => @turn == name
    :pending(action) => @has(action.deed.actor.name)
    :path(_, _) | :reached(_, _) => true
    else => false
  }
}
