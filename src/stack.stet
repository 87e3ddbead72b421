// The actions that haven't settled yet. Each one interrupts the one before it, so all but the last
// are suspended.
import ./action { Action, ActionId, Deed }
import ./command { Ruling }
import ./event { Event }

pub type Stack {
  pub readonly actions: List<Action> = [],
  pub readonly is_hidden: Bool,
  pub readonly declared_count: Int = 0,
}
  claim every action in @actions {
    action.id.is_hidden == @is_hidden and action.id.number <= @declared_count
  }
  claim every at in 1..@actions.size { @actions[at].interrupts == @actions[at - 1].id }
  claim every at in 1..@actions.size { @actions[at].round == @actions[at - 1].round }
  claim every at in 1..@actions.size { @actions[at].id != @actions[0].id }

pub fn Stack.new(is_hidden: Bool) -> Stack { Stack { is_hidden } }

pub fn Stack.is_empty(self) -> Bool { @actions.is_empty() }

pub fn Stack.innermost(self) -> read Action? { @actions.last() }

pub fn Stack.has_actor(self, name: Str) -> Bool {
  @actions.any(action => action.deed.actor.name == name)
}

pub fn Stack.ids(self) -> List<ActionId> { @actions.map(action => action.id) }

// Starts the action that a creature takes on its turn.
pub fn Stack.declare(edit self, deed: Deed, round: Int) -> List<Event> {
  proved require @actions.is_empty()

  [:declared(@push(deed, round, none))]
}

// Starts a reaction to `action`. If this stack is empty, that's on the other scene's.
pub fn Stack.interrupt(edit self, action: Action, deed: Deed) -> List<Event> {
  proved require if @actions.last() is some(innermost) { innermost == action }

  claim result.size == 2 and result[0] == :suspended(action.id)
  claim result[1] is :declared(reaction)
    and reaction.interrupts == action.id
    and @actions == old @actions + [reaction]

  [:suspended(action.id), :declared(@push(deed, action.round, action.id))]
}

fn Stack.push(edit self, deed: Deed, round: Int, interrupts: ActionId?) -> Action {
  proved require if @actions.last() is some(innermost) {
    interrupts == innermost.id and round == innermost.round
  }

  @declared_count += 1
  id = ActionId { number: @declared_count, is_hidden: @is_hidden }
  action = Action { id, deed, round, interrupts }
  @actions.push(action)
  action
}

// Ends the innermost action, and resumes the one that it interrupted. If it counters an
// action on the other scene's stack, the caller has to cancel that one.
pub fn Stack.settle(edit self, ruling: Ruling) -> List<Event> {
  proved require not @actions.is_empty()

  spec ending_count = if ruling.verdict is :counter { min(2, old @actions.size) } else { 1 }

  // Actions end from the innermost out, and the rest stay as they were.
  claim @actions == (old @actions)[..old @actions.size - ending_count]
  claim result.size >= ending_count

  // The innermost action ends as the verdict says, and a counter cancels the one that it answered.
  spec ruled = (old @actions)[old @actions.size - 1]
  claim result[0] == match ruling.verdict {
    :resolve | :counter => Event.resolved(ruled.id, ruling.outcome)
    :cancel => Event.canceled(ruled.id, ruling.outcome)
  }

  claim if ending_count == 2 { result[1] is :canceled(id, "") and id == ruled.interrupts }

  // The action that's now innermost resumes once, after those endings. Nothing else does.
  claim if @actions.last() is some(innermost) { result[ending_count..] == [:resumed(innermost.id)] }

  // If none is left, that's all, unless an action on the other scene's stack was interrupted and
  // hasn't been countered.
  spec counters_other_scene = ruling.verdict is :counter and ending_count == 1
  claim if @actions.is_empty() {
    if (old @actions)[0].interrupts is some(id) and not counters_other_scene {
      result[ending_count..] == [:resumed(id)]
    } else {
      result.size == ending_count
    }
  }

  action = @actions.pop() else panic("there's an action to settle")
  match ruling.verdict {
    :resolve => resuming(:resolved(action.id, ruling.outcome), action)
    :cancel => resuming(:canceled(action.id, ruling.outcome), action)
    :counter => {
      resolved: List<Event> = [:resolved(action.id, ruling.outcome)]
      countered = @actions.pop() else return resolved
      resolved + resuming(:canceled(countered.id, ""), countered)
    }
  }
}

fn resuming(ending: Event, ended: Action) -> List<Event> {
  id = ended.interrupts else return [ending]
  [ending, :resumed(id)]
}
