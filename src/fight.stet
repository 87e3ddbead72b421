// The whole fight. Nothing here waits or uses a port.
import ./action { ActionId }
import ./command { Command, Entrant }
import ./creature { Creature }
import ./event { Notice }
import ./offer { Offer }
import ./refusal { Refusal }
import ./report { Report }
import ./scene { Scene }
import ./words { Seat }

const max_creatures = 200

pub type Fight { open: Scene = Scene() }

pub fn Fight.new() -> Fight { Fight {} }

// If this fails, discard the fight, since it may be half changed.
pub fn Fight.apply(edit self, seat: Seat, command: Command) -> Report fails Refusal {
  offer_before = @open.offer()
  ruling_before = @ruling_due()
  var report = Report()
  @carry_out(seat, command, edit report)
  report.show(offer.announce(offer_before, @open.offer(), command.answers_offer()))
  if @ruling_due() is some(id) and id != ruling_before { report.ask_for_ruling(id) }
  report
}

// The offer that a player has to answer. The game master is never hurried.
pub fn Fight.offer_to_player(self) -> Offer? {
  standing = try @open.offer()
  if standing.controller is :player(_) { standing } else { none }
}

fn Fight.ruling_due(self) -> ActionId? { @open.unopposed_action()?.id }

fn Fight.carry_out(edit self, seat: Seat, command: Command, edit report: Report) {
  match command {
    :play(name, move) => report.show(@open.play(seat, name, move))
    _ if seat is not :gm => fail Refusal.gm_only
    :add(entrant) => report.show(@open.admit(@newcomer(entrant)))
    :remove(name) => report.show(@open.remove(name))
    :change(name, change) => report.show(@open.change(name, change))
    :next_turn => report.show(@open.begin_turn())
    :rule(ruling) => report.show(@open.rule(ruling))
  }
}

// A creature that joins partway through a round waits for the next one.
fn Fight.newcomer(self, entrant: Entrant) -> Creature {
  if @open.has(entrant.name) { fail Refusal.name_taken }
  if @open.creatures.size >= max_creatures { fail Refusal.too_many_creatures }
  Creature(entrant, @open.round + 1)
}

pub fn Fight.describe(self) -> Report {
  var report = Report()
  report.show([Notice { event: :round(@open.round) }])
  report.show(@open.describe())
  if @ruling_due() is some(id) { report.ask_for_ruling(id) }
  report
}
