// A question to one creature: does it react to this action?
import ./action { ActionId }
import ./event { Notice }
import ./words { Name, Seat }

pub data Offer { id: ActionId, creature: Name, controller: Seat, kinds: List<Name> }

pub fn Offer.notice(self) -> Notice {
  Notice { event: :offer(@id, @creature, @kinds), audience: :only(@controller) }
}

// What to tell the table when a command changes the standing offer from `before` to `after`.
pub fn announce(before: Offer?, after: Offer?, was_answered: Bool) -> List<Notice> {
  var notices = List<Notice>()
  if before == after { return notices }
  if before is some(offer) and not was_answered {
    notices.push(Notice {
      event: :withdrawn(offer.id, offer.creature),
      audience: :only(offer.controller),
    })
  }

  if after is some(offer) { notices.push(offer.notice()) }
  notices
}
