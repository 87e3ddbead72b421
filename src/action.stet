// Something that a creature has declared, and that the game master has yet to rule on.
import ./words { Name }

pub data ActionId { number: Int }

pub fn ActionId.word(self) -> Text { "{@number}" }

// A creature as it was when the action was declared.
pub data Party { name: Name, side: Name }

pub data Deed { actor: Party, kind: Name, target: Party? }

pub data Action { id: ActionId, deed: Deed, round: Int, interrupts: ActionId? }
