// A member's own part in each board's journey.
import server/backend { Now, User }
import ../share/calendar { Day }
import ../share/lateness { Lateness }
import ./account { name_of }
import ./board { Board, Revision, Shipment, Stay }
import ./handover { Label, label_for }
import ./itinerary { Stop, stops_in_line }
import ./loan { Remark }
import ./returns { Question, question_about }
import ./state { State }

// `days_left` doesn't count today. `label` is there once it's time to pack the board.
pub data Holding {
  last_day: Day,
  revision: Revision,
  days_left: Int,
  mail_on: Day,
  is_overdue: Bool,
  packing_from: Day,
  next: Stop?,
  label: Label?,
}

// Only the sender gets the label.
pub data Parcel {
  sender: Text,
  sent_on: Day,
  due_on: Day,
  tracking: Remark,
  days: Int,
  label: Label?,
  question: Question?,
}

pub data Waiting { stop: Stop, ahead: Int, lateness: Lateness? }
pub type Part = holding(Holding) | expecting(Parcel) | mailed(Parcel) | waiting(Waiting)

pub data Duty {
  board_id: Text,
  board_name: Text,
  is_retired: Bool,
  is_missing: Bool,
  today: Day,
  part: Part,
}

// What a member can act on comes first.
table Part.rank(self) -> Int {
  :holding(_)   => 0
  :expecting(_) => 1
  :waiting(_)   => 2
  :mailed(_)    => 3
}

// privacy.stet can follow an address through a list's `map`, but not through a loop.
export query mine(user: User, db: State, now: Now) -> List<Duty> {
  in_order(db.boards.all().to_list().map(((id, board)) => duties_for(db, user, id, board, now)))
}

fn in_order(by_board: [List<Duty>]) -> List<Duty> {
  by_board.flat_map(duties => duties).sorted_by(duty => duty.part.rank())
}

pub fn duties_for(db: State, user: User, board_id: Str, board: Board, now: Moment) -> List<Duty> {
  duties_of(parts_in(db, user, board, now), board_id, board, db.today_for(board, now))
}

fn duties_of(parts: [Part], board_id: Str, board: Board, today: Day) -> List<Duty> {
  parts.map(part => Duty {
    board_id,
    board_name: board.listing.name,
    is_retired: board.is_retired,
    is_missing: board.is_missing,
    today,
    part,
  })
}

// Someone who has mailed a board may be in line for it again, and so have two parts.
fn parts_in(db: State, user: User, board: Board, now: Moment) -> List<Part> {
  line = stops_in_line(db, user, board, now)
  label = label_for(db, user, board, now)
  today = db.today_for(board, now)
  var parts = List<Part>()
  match board.custody {
    :held(stay) if stay.holder_id == user.id => {
      parts.push(:holding(holding_of(board, stay, today, line.first(), label)))
    }
    :shipped(shipment) if shipment.loan.borrower_id == user.id =>
      parts.push(:expecting(parcel_of(db, shipment, none)))
    :shipped(shipment) if shipment.sender_id == user.id =>
      parts.push(:mailed(parcel_of(db, shipment, label)))
    else => {}
  }

  lateness = board.lateness(today)
  for ahead, stop in line {
    if stop.is_mine { parts.push(:waiting(Waiting { stop, ahead, lateness })) }
  }

  parts
}

fn holding_of(board: Board, stay: Stay, today: Day, next: Stop?, label: Label?) -> Holding {
  Holding {
    last_day: stay.last_day,
    revision: stay.revision(),
    days_left: stay.week.count_after(today, stay.last_day),
    mail_on: if board.line.first() is some(loan) { stay.mail_on_for(loan) } else { stay.mail_on() },
    is_overdue: board.lateness(today) is not none,
    packing_from: stay.packing_from(),
    next,
    label,
  }
}

fn parcel_of(db: State, shipment: Shipment, label: Label?) -> Parcel {
  Shipment { sender_id, loan, sent_on, due_on, tracking, .. } = shipment
  Parcel {
    sender: name_of(db, sender_id),
    sent_on,
    due_on,
    tracking,
    days: loan.days,
    label,
    question: question_about(db, shipment),
  }
}
