// Changing a loan after it's booked.
import calls { Seen }
import server/backend { Tx, User }
import server/store
import ../share/calendar { Day, working_days_text }
import ./access
import ./account { name_of }
import ./board { Board }
import ./delay_rules
import ./loan { Loan, LoanDays }
import ./loans
import ./logbook
import ./notices
import ./planner { Plan }
import ./state { State }

export mutation cancel(user: User, edit db: State, edit tx: Tx, board_id: Text, loan_id: Text) {
  board = access.any_board(db, board_id)
  loan = access.loan_to_cancel(user, board, loan_id)
  db.boards.put(board_id, board.without(loan))
  announce_canceling(edit db, edit tx, board_id, board, loan)
}

// Someone who can't sign in could never report a board received.
pub fn cancel_all_for(edit db: State, edit tx: Tx, borrower_id: Str) {
  for (board_id, board) in db.boards.all().to_list() {
    if board.loan_of(borrower_id) is some(loan) {
      announce_canceling(edit db, edit tx, board_id, board, loan)
    }
  }

  remove_loans(edit db.boards, borrower_id)
}

// The claim spares the proofs of `State.rules` this loop.
fn remove_loans(edit boards: store.Table<Text, Board>, borrower_id: Str) {
  claim every id: Text {
    has_lost_loan((old boards).row(id), boards.row(id), borrower_id)
  }

  for id in boards.all().keys() {
    board = boards.get(id) else never
    if board.loan_of(borrower_id) is some(loan) { boards.put(id, board.without(loan)) }
  }
}

spec fn has_lost_loan(old_board: Board?, new_board: Board?, borrower_id: Str) -> Bool {
  was = old_board else return new_board is none
  now = new_board else return false
  loan = was.loan_of(borrower_id) else return identical(now, was)
  identical(now, was.without(loan))
}

// `board` is as it was with the loan still in line.
pub fn announce_canceling(edit db: State, edit tx: Tx, board_id: Str, board: Board, loan: Loan) {
  whose = if loan.borrower_id == tx.user_id { "their" } else { "{name_of(db, loan.borrower_id)}'s" }
  logbook.record(edit db, edit tx, board_id, "canceled {whose} loan")
  if loan.borrower_id != tx.user_id {
    text = "{name_of(db, tx.user_id)} has canceled it."
    notices.tell(edit tx, loan.borrower_id, board_id, "Your loan of {board.listing.name}", text)
  }

  if board.is_being_packed(db.today_for(board, tx.now)) and board.line[0] == loan {
    text =
      "{name_of(db, loan.borrower_id)}'s loan has been canceled, so please don't mail it to them."
    notices.tell(edit tx, board.reporter_id(), board_id, "Hold on to {board.listing.name}", text)
  }
}

// Gives the holder more working days, within the same limits as any other request.
export mutation extend(
  user: User,
  edit db: State,
  edit tx: Tx,
  board_id: Text,
  last_day: Seen<Day>,
  days: LoanDays,
) {
  board = access.any_board(db, board_id)
  stay = access.own_stay(user, board)
  last_day.check_unchanged(stay.last_day)
  if board.is_retired { fail calls.invalid("This board has been retired.") }

  today = db.today_for(board, tx.now)
  longer = stay.extended(days, today)
  if longer.week.count_after(today, longer.last_day) > board.listing.longest_loan {
    limit = working_days_text(board.listing.longest_loan)
    fail calls.invalid("You can have up to {limit} ahead of you.", field: "days")
  }

  var extended = Board { ..board, custody: :held(longer) }
  (plan, later) = (db.plan_for(board, tx.now), db.plan_for(extended, tx.now))
  (before, after) = (plan.visits(), later.visits())
  if planner.harm_to(board.line, before, after) is some(obstacle) {
    fail calls.invalid(loans.explain(db, board, obstacle), field: "days")
  }

  delays = planner.delays(before, after)
  notices.tell_delayed(edit tx, board_id, board, delays)
  extended.push_back(delays)
  proof delay_rules.extending_is_fair(plan, later, Plan { ..later, line: extended.line })
  db.boards.put(board_id, extended)
  logbook.record(edit db, edit tx, board_id, "added {working_days_text(days)}")
}
