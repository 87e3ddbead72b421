// The rules of the whole fight, in the terms that the claims in fight.stet use.
part of fight

// ## How the two scenes fit together

spec fn share_no_name(open: Scene, hidden: Scene) -> Bool {
  every visible in open.creatures {
    every unseen in hidden.creatures { visible.name != unseen.name }
  }
}

// Each creature is due in the current round or the next.
spec fn keeps_pace(scene: Scene, round: Int) -> Bool {
  every creature in scene.creatures { round <= creature.next_round <= scene.round + 1 }
}

// The open scene is a round behind if only hidden creatures have had a turn in this one.
spec fn share_rounds(open: Scene, hidden: Scene) -> Bool {
  round = max(open.round, hidden.round)
  0 <= open.round
    and round <= open.round + 1
    and keeps_pace(open, round)
    and keeps_pace(hidden, round)
}

// The turn belongs to a creature of this scene, and counts as its turn for the round.
spec fn holds_turn(scene: Scene, round: Int) -> Bool {
  scene.round == round and any creature in scene.creatures {
    scene.turn == creature.name and creature.next_round == round + 1
  }
}

spec fn share_one_turn(open: Scene, hidden: Scene) -> Bool {
  round = max(open.round, hidden.round)
  (open.turn is none or hidden.turn is none)
    and (open.turn is none or holds_turn(open, round))
    and (hidden.turn is none or holds_turn(hidden, round))
}

// If the scene has actions, the outermost is one that was declared on the current turn.
spec fn starts_from_turn(scene: Scene) -> Bool {
  outermost = scene.stack.actions.first() else return true
  outermost.interrupts is none and scene.turn == outermost.deed.actor.name
}

// Hidden actions sit on top of the visible ones, and only once no visible creature is left to ask.
spec fn share_one_stack(open: Scene, hidden: Scene) -> Bool {
  round = max(open.round, hidden.round)
  (every action in open.stack.actions { action.round == round })
    and (every action in hidden.stack.actions { action.round == round })
    and starts_from_turn(open)
    and if open.stack.actions.last() is some(below)
        and hidden.stack.actions.first() is some(above) {
          above.interrupts == below.id
            and every creature in open.creatures { not creature.is_eligible(below) }
        } else {
          starts_from_turn(hidden)
        }
}

// ## The fight as a whole

spec fn Fight.pending(self) -> [Action] { @open.stack.actions + @hidden.stack.actions }
