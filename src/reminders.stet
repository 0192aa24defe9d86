// Tells each holder when it's time to pack a board.
import zone
import server/backend { Tx }
import server/jobs
import ../share/calendar { date_of }
import ./account { name_of }
import ./notices
import ./state { Reminder, State, database }

pub fn run() {
  jobs.every(database, "packing reminders", 1h, remind_holders)
}

fn remind_holders(edit db: State, edit tx: Tx) {
  for board_id in db.boards.all().keys() { remind_holder(edit db, edit tx, board_id) }
}

fn remind_holder(edit db: State, edit tx: Tx, board_id: Str) {
  board = db.boards.get(board_id) else return
  :held(stay) = board.custody else return
  if not board.is_being_packed(db.today_for(board, tx.now)) { return }

  next = board.line[0]
  reminder = Reminder { loan_id: next.id, mail_on: stay.mail_on_for(next) }
  if db.reminders.get(board_id) == reminder { return }

  day = zone.format("%A %-d %B", date_of(reminder.mail_on).start_of_day())
  text = "It's due in the mail to {name_of(db, next.borrower_id)} on {day}. Their address is here:"
  notices.tell(edit tx, stay.holder_id, board_id, "Time to pack {board.listing.name}", text)
  db.reminders.put(board_id, reminder)
}
