// Collects what one command has to tell the table, and works out each seat's lines.
import ./action { ActionId }
import ./event { Notice }
import ./words { Seat }

pub type Report { pub readonly shown: List<Notice> = [] }

pub fn Report.new() -> Report { Report {} }

pub fn Report.show(edit self, notices: [Notice]) { @shown.extend(notices) }

pub fn Report.ask_for_ruling(edit self, id: ActionId) {
  @shown.push(Notice { event: :ruling_due(id), audience: :only(:gm) })
}

pub fn Report.lines_for(self, seat: Seat) -> List<Text> {
  match seat {
    :gm => @shown.map(notice => notice.event.line())
    :player(player) =>
      @shown.filter(notice => notice.is_for(player)).map(notice => notice.event.line())
  }
}
