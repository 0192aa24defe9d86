// A board's journey, as the page shows it to any member.
import json { Json }
import server/backend { User }
import server/members { Members }
import ../share/calendar { Day, Week }
import ../share/lateness { Lateness }
import ./access
import ./account { name_of }
import ./board { Board, Listing, Stay }
import ./journey { Visit }
import ./loan { Loan }
import ./returns { Question, question_about }
import ./state { State, holdup_of }

pub type Status =
  | available
  | on_loan
  | to_be_mailed
  | in_transit
  | late_in_transit
  | reporter_disabled
  | missing
  | retired

// Callers know that case as "held_up", though a missing board is held up too.
pub Status is Json { reporter_disabled as "held_up" }

// Someone who has the board, or is going to. `mailed_on` is none for the person who has it.
pub data Stop {
  key id: Text,
  person: Text,
  region: Text,
  is_mine: Bool,
  mailed_on: Day?,
  arrives_on: Day,
  last_day: Day,
  days: Int,
  saves: Int,
  week: Week,
  finish_by: Day? = none,
  purpose: Text = "",
  may_cancel: Bool = false,
}

// `current` is the holder or the recipient, and `today` is by their calendar.
pub data Itinerary {
  key id: Text,
  listing: Listing,
  status: Status,
  lateness: Lateness?,
  today: Day,
  current: Stop,
  line: List<Stop>,
  borrowing_refusal: Text?,
  question: Question?,
  may_answer: Bool,
}

pub fn itinerary_of(
  db: State,
  accounts: Members,
  user: User,
  id: Str,
  board: Board,
  now: Moment,
) -> Itinerary {
  today = db.today_for(board, now)
  Itinerary {
    id,
    listing: board.listing,
    status: status_of(board, accounts, today),
    lateness: board.lateness(today),
    today,
    current: match board.custody {
      :held(stay) => stop_for_stay(db, user, stay)
      :shipped(shipment) => stop_for_loan(db, user, shipment.loan, shipment.visit(today))
    },
    line: stops_in_line(db, user, board, now),
    borrowing_refusal: access.borrowing_refusal(db, accounts, user, board),
    question: if board.custody is :shipped(shipment) { question_about(db, shipment) } else { none },
    may_answer: board.custody is :shipped(shipment) and access.may_answer(user, shipment),
  }
}

pub fn stops_in_line(db: State, user: User, board: Board, now: Moment) -> List<Stop> {
  var line = List<Stop>()
  for i, visit in db.plan_for(board, now).visits() {
    loan = board.line[i]
    line.push(Stop {
      ..stop_for_loan(db, user, loan, visit),
      may_cancel: access.may_cancel(user, loan),
    })
  }

  line
}

fn status_of(board: Board, accounts: Members, today: Day) -> Status {
  if board.is_retired { return :retired }
  match (holdup_of(board, accounts), board.custody) {
    (some(:missing), _) => :missing
    (some(:reporter_disabled), _) => :reporter_disabled
    (none, :shipped(sent)) => if today > sent.due_on { :late_in_transit } else { :in_transit }
    (none, :held(stay)) if today <= stay.last_day => :on_loan
    (none, :held(_)) => if board.line.is_empty() { :available } else { :to_be_mailed }
  }
}

fn stop_for_stay(db: State, user: User, stay: Stay) -> Stop {
  Stop {
    id: "holder",
    person: name_of(db, stay.holder_id),
    region: db.region_name(stay.region_id),
    is_mine: stay.holder_id == user.id,
    mailed_on: none,
    arrives_on: stay.since,
    last_day: stay.last_day,
    days: stay.week.count_after(stay.since, stay.last_day),
    saves: stay.saves,
    week: stay.week,
  }
}

fn stop_for_loan(db: State, user: User, loan: Loan, visit: Visit) -> Stop {
  Stop {
    id: loan.id,
    person: name_of(db, loan.borrower_id),
    region: db.region_name(loan.region_id),
    is_mine: loan.borrower_id == user.id,
    mailed_on: visit.mailed_on,
    arrives_on: visit.arrives_on,
    last_day: visit.last_day,
    days: loan.days,
    saves: loan.saves,
    week: loan.week,
    finish_by: loan.finish_by,
    purpose: loan.purpose,
  }
}
