// The emails that a member gets just once. Only this file uses the tables that remember them:
// `reminders` and `warnings` have what's been queued, and `withheld` has which of those never went.
import server/backend { Tx }
import ./notices { Email, Notice }
import ./state { Reminder, State }

// What such an email is about. A board's reminder is told again if its loan or its day changes.
pub type Topic = packing(board_id: Text, reminder: Reminder) | late_loan(loan_id: Text)

// These keys are saved, in `withheld` and with queued mail, so their wording can't change.
fn Topic.key(self) -> Text {
  match self {
    :packing(_, reminder) => "pack for {reminder.loan_id} by {reminder.mail_on}"
    :late_loan(loan_id) => loan_id
  }
}

pub fn is_told(db: State, topic: Topic) -> Bool {
  was_queued = match topic {
    :packing(board_id, reminder) => db.reminders.get(board_id) == reminder
    :late_loan(loan_id) => db.warnings.has(loan_id)
  }

  was_queued and not db.withheld.has(topic.key())
}

pub fn tell(edit db: State, edit tx: Tx, topic: Topic, user_id: Str, email: Email) {
  proved require not is_told(db, topic)

  notices.line_up(edit db.outbox, edit tx, Notice {
    ..email.notice_for(user_id, tx.now),
    once_key: topic.key(),
  })

  db.withheld.remove(topic.key())
  match topic {
    :packing(board_id, reminder) => db.reminders.put(board_id, reminder)
    :late_loan(loan_id) => if not db.warnings.has(loan_id) { db.warnings.insert(loan_id, tx.now) }
  }
}

// For any notice that didn't go because its member was disabled. If it was to be told once, it
// now counts as untold.
pub fn note_withheld(edit db: State, notice: Notice, now: Moment) {
  if notice.once_key is some(key) { db.withheld.put(key, now) }
}
