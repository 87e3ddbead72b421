// Something that a creature has declared, and that the game master has yet to rule on.
import ./words { Name }

// Hidden actions are numbered apart, so they leave no gaps in the numbers that players see.
pub data ActionId { number: Int, is_hidden: Bool }

pub fn ActionId.word(self) -> Text {
  if @is_hidden { "h{@number}" } else { "{@number}" }
}

// A creature as it was when the action was declared.
pub data Party { name: Name, side: Name }

pub data Deed { actor: Party, kind: Name, target: Party? }

pub data Action { id: ActionId, deed: Deed, round: Int, interrupts: ActionId? }
