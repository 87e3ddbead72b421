// The actions that haven't settled yet. Each one interrupts the one before it, so all but the last
// are suspended.
import ./action { Action, ActionId, Deed }
import ./command { Ruling }
import ./event { Event }

pub type Stack { pub readonly actions: List<Action> = [], is_hidden: Bool, declared_count: Int = 0 }

pub fn Stack.new(is_hidden: Bool) -> Stack { Stack { is_hidden } }

pub fn Stack.is_empty(self) -> Bool { @actions.is_empty() }

pub fn Stack.innermost(self) -> read Action? { @actions.last() }

pub fn Stack.has_actor(self, name: Str) -> Bool {
  @actions.any(action => action.deed.actor.name == name)
}

pub fn Stack.ids(self) -> List<ActionId> { @actions.map(action => action.id) }

// Starts the action that a creature takes on its turn.
pub fn Stack.declare(edit self, deed: Deed, round: Int) -> List<Event> {
  [:declared(@push(deed, round, none))]
}

// Starts a reaction to `action`. If this stack is empty, that's on the other scene's.
pub fn Stack.interrupt(edit self, action: Action, deed: Deed) -> List<Event> {
  [:suspended(action.id), :declared(@push(deed, action.round, action.id))]
}

fn Stack.push(edit self, deed: Deed, round: Int, interrupts: ActionId?) -> Action {
  @declared_count += 1
  id = ActionId { number: @declared_count, is_hidden: @is_hidden }
  action = Action { id, deed, round, interrupts }
  @actions.push(action)
  action
}

// Ends the innermost action, and resumes the one that it interrupted. If it counters an
// action on the other scene's stack, the caller has to cancel that one.
pub fn Stack.settle(edit self, ruling: Ruling) -> List<Event> {
  action = @actions.pop() else panic("there's an action to settle")
  match ruling.verdict {
    :resolve => resuming(:resolved(action.id, ruling.outcome), action)
    :cancel => resuming(:canceled(action.id, ruling.outcome), action)
    :counter => {
      resolved: List<Event> = [:resolved(action.id, ruling.outcome)]
      countered = @actions.pop() else return resolved
      resolved + resuming(:canceled(countered.id, ""), countered)
    }
  }
}

fn resuming(ending: Event, ended: Action) -> List<Event> {
  id = ended.interrupts else return [ending]
  [ending, :resumed(id)]
}
