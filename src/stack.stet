// The actions that haven't settled yet.
import ./action { Action, ActionId, Deed }
import ./command { Ruling }
import ./event { Event }

pub type Stack { pub readonly actions: List<Action> = [], declared_count: Int = 0 }

pub fn Stack.new() -> Stack { Stack {} }

pub fn Stack.is_empty(self) -> Bool { @actions.is_empty() }

pub fn Stack.innermost(self) -> read Action? { @actions.last() }

pub fn Stack.has_actor(self, name: Str) -> Bool {
  @actions.any(action => action.deed.actor.name == name)
}

pub fn Stack.declare(edit self, deed: Deed, round: Int) -> List<Event> {
  @declared_count += 1
  action = Action { id: ActionId { number: @declared_count }, deed, round }
  @actions.push(action)
  [:declared(action)]
}

// Ends the innermost action.
pub fn Stack.settle(edit self, ruling: Ruling) -> List<Event> {
  action = @actions.pop() else panic("there's an action to settle")
  match ruling.verdict {
    :resolve => [:resolved(action.id, ruling.outcome)]
    :cancel => [:canceled(action.id, ruling.outcome)]
  }
}
