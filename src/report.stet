// Collects what one command has to tell the table, and works out each seat's lines.
import ./action { ActionId }
import ./event { Event, Notice, flow_of }
import ./square { Square }
import ./words { Name, Seat }

data Entry { event: Event, is_hidden: Bool }

// Players' lines come from `shown` alone. The game master's come from `log`, which has everything.
pub type Report { pub readonly shown: List<Notice> = [], log: List<Entry> = [] }

pub fn Report.new() -> Report { Report {} }

// What the game master is told about the pending actions, in order.
pub spec fn Report.flow(self) -> [Event] {
  opaque
  @log.map(entry => entry.event).filter(event => event.is_flow())
}

// Adds notices from the open scene.
pub fn Report.show(edit self, notices: [Notice]) {
  claim @flow() == (old self).flow() + flow_of(notices)

  @shown.extend(notices)
  @log.append(notices.map(notice => Entry { event: notice.event, is_hidden: false }))
}

// As `show`, but only the game master is told of triggers and targets that aren't in `visible`.
pub fn Report.show_redacted(edit self, notices: [Notice], visible: Set<Name>) {
  @shown.append(notices.filter_map(notice => notice.redacted(visible)))
  @log.append(notices.map(notice => Entry { event: notice.event, is_hidden: false }))
}

// Adds notices from the hidden scene. No player gets them, whatever their audience says.
pub fn Report.whisper(edit self, notices: [Notice]) {
  claim @flow() == (old self).flow() + flow_of(notices)

  @log.append(notices.map(notice => Entry { event: notice.event, is_hidden: true }))
}

// Players mustn't learn when a window closes, since hidden creatures can keep it open.
pub fn Report.ask_for_ruling(edit self, id: ActionId, reached: Square?) {
  claim @flow() == (old self).flow()

  if reached is some(square) {
    @log.push(Entry { event: :reached(id, square), is_hidden: id.is_hidden })
  }

  @log.push(Entry { event: :ruling_due(id), is_hidden: id.is_hidden })
}

pub fn Report.lines_for(self, seat: Seat) -> List<Text> {
  match seat {
    :gm => @log.map(entry => "{if entry.is_hidden { "hidden " } else { "" }}{entry.event.line()}")
    :player(player) =>
      @shown.filter(notice => notice.is_for(player)).map(notice => notice.event.line())
  }
}

pub proof fn players_get_only_what_is_shown(a: Report, b: Report, player: Name) {
  require a.shown == b.shown

  claim a.lines_for(:player(player)) == b.lines_for(:player(player))
}

// A player gets the line of each shown notice that's for everyone or for them, and no other.
pub proof fn players_get_what_is_addressed_to_them(report: Report, player: Name) {
  claim report.lines_for(:player(player))
    == report.shown
      .filter(notice => notice.audience is :everyone or notice.audience == :only(:player(player)))
      .map(notice => notice.event.line())
}
