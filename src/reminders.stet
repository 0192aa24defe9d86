// Tells each holder when it's time to pack a board, and each borrower who will miss their date.
import zone
import server/backend { Tx }
import server/jobs
import ../share/calendar { Day, date_of }
import ./account { name_of }
import ./board { Board }
import ./loan { Loan }
import ./notices { Email }
import ./state { Reminder, State, database, is_disabled }
import ./told_once { Topic }

pub fn watch_holders() {
  jobs.every(database, "packing reminders", 1h, remind_holders)
}

fn remind_holders(edit db: State, edit tx: Tx) {
  for board_id in db.boards.all().keys() { remind_holder(edit db, edit tx, board_id) }
}

fn remind_holder(edit db: State, edit tx: Tx, board_id: Str) {
  board = db.boards.get(board_id) else return
  :held(stay) = board.custody else return
  if not board.is_being_packed(db.today_for(board, tx.now)) { return }
  if is_disabled(tx.members, stay.holder_id) { return }

  next = board.line[0]
  reminder = Reminder { loan_id: next.id, mail_on: stay.mail_on_for(next) }
  topic = Topic.packing(board_id, reminder)
  if told_once.is_told(db, topic) { return }

  day = zone.format("%A %-d %B", date_of(reminder.mail_on).start_of_day())
  told_once.tell(edit db, edit tx, topic, stay.holder_id, Email {
    board_id,
    subject: "Time to pack {board.listing.name}",
    text: "It's due in the mail to {name_of(db, next.borrower_id)} on {day}. Their address is here:",
  })
}

// ## Dates to finish by
// A loan can go late while nobody does anything, so this looks at the lines and not at the changes.

pub fn watch_lines() { jobs.every(database, "late loans", 1h, warn_borrowers) }

fn warn_borrowers(edit db: State, edit tx: Tx) {
  for (board_id, board) in db.boards.all().to_list() {
    // A disabled recipient's warning waits until they're enabled.
    if board.custody is :shipped(sent) and not is_disabled(tx.members, sent.loan.borrower_id) {
      warn_recipient(edit db, edit tx, board_id, board, db.today_for(board, tx.now))
    }

    // A plan copies all the shipping days, so none is made for a line that can't need it.
    if board.line.all(loan => loan.finish_by is none or is_warned(db, loan)) { continue }
    for i, visit in db.plan_for(board, tx.now).visits() {
      warn_if_late(edit db, edit tx, board_id, board, board.line[i], visit.last_day)
    }
  }
}

// `board` is in the mail. Marking it sent or received calls this too, since its loan may have gone
// late after the last hourly look, and the next would see other dates or no loan. Each passes the
// day of its report.
pub fn warn_recipient(edit db: State, edit tx: Tx, board_id: Str, board: Board, today: Day) {
  :shipped(shipment) = board.custody else panic("only a parcel has a recipient")
  if board.is_retired { return }
  warn_if_late(edit db, edit tx, board_id, board, shipment.loan, shipment.visit(today).last_day)
}

fn warn_if_late(
  edit db: State,
  edit tx: Tx,
  board_id: Str,
  board: Board,
  loan: Loan,
  last_day: Day,
) {
  finish_by = loan.finish_by else return
  if last_day <= finish_by or is_warned(db, loan) { return }
  told_once.tell(edit db, edit tx, :late_loan(loan.id), loan.borrower_id, Email {
    board_id,
    subject: "{board.listing.name} is running late",
    text: "You asked to finish by {long_date(finish_by)}, but your last day is now expected on {long_date(last_day)}. Your loan keeps its place.",
  })
}

fn is_warned(db: State, loan: Loan) -> Bool { told_once.is_told(db, :late_loan(loan.id)) }

// A long line can run for years.
fn long_date(day: Day) -> Text { zone.format("%A %-d %B %Y", date_of(day).start_of_day()) }
