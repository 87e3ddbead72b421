// A question to one creature: does it react to this action?
import ./action { ActionId }
import ./event { Notice, flow_of }
import ./square { Square }
import ./words { Name, Seat }

pub data Offer {
  id: ActionId,
  creature: Name,
  controller: Seat,
  kinds: List<Name>,
  reached: Square?,
}

pub fn Offer.notices(self) -> List<Notice> {
  question = Notice { event: :offer(@id, @creature, @kinds), audience: :only(@controller) }
  square = @reached else return [question]
  [Notice { event: :reached(@id, square), audience: question.audience }, question]
}

// What to tell the table when a command changes the standing offer from `before` to `after`.
pub fn announce(before: Offer?, after: Offer?, was_answered: Bool) -> List<Notice> {
  claim flow_of(result).is_empty()

  var notices = List<Notice>()
  if before == after { return notices }
  if before is some(offer) and not was_answered {
    notices.push(Notice {
      event: :withdrawn(offer.id, offer.creature),
      audience: :only(offer.controller),
    })
  }

  if after is some(offer) { notices.append(offer.notices()) }
  notices
}
