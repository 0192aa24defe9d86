// A parcel that comes back to its sender, or never left. It takes two people to say so.
import calls { Seen }
import server/backend { Tx, User }
import ../share/calendar { Day }
import ./access
import ./account { name_of }
import ./board { Board, Shipment, Stay }
import ./logbook
import ./missing
import ./notices { Email }
import ./state { State, is_disabled }

// The parcel that its sender says is back with them.
pub data Question { loan_id: Text, sender: Text, recipient: Text, sent_on: Day }

pub fn question_about(db: State, shipment: Shipment) -> Question? {
  if not shipment.is_said_back { return none }
  Question {
    loan_id: shipment.loan.id,
    sender: name_of(db, shipment.sender_id),
    recipient: name_of(db, shipment.loan.borrower_id),
    sent_on: shipment.sent_on,
  }
}

export mutation say_back(user: User, edit db: State, edit tx: Tx, board_id: Text) {
  board = access.any_board(db, board_id)
  shipment = access.parcel_to_take_back(user, board)
  db.boards.put(board_id, Board {
    ..board,
    custody: :shipped(Shipment { ..shipment, is_said_back: true }),
  })

  logbook.record(edit db, edit tx, board_id, "said that it's back with them")
  notices.tell(edit db.outbox, edit tx, board.reporter_id(), Email {
    board_id,
    subject: "Is {board.listing.name} back with its sender?",
    text: "{name_of(db, user.id)} says that it's back with them, or never left. Please agree or decline.",
  })
}

export mutation decline(
  user: User,
  edit db: State,
  edit tx: Tx,
  board_id: Text,
  seen: Seen<Question>,
) {
  board = access.any_board(db, board_id)
  shipment = access.parcel_to_answer_for(user, board)
  seen.check_unchanged(question_about(db, shipment) else never)
  db.boards.put(board_id, board.without_question())

  deed = "declined its return to {seen.value.sender}"
  logbook.record(edit db, edit tx, board_id, deed)
  notices.tell_each(edit db.outbox, edit tx, board.party_ids(), Email {
    board_id,
    subject: "{board.listing.name} is still in the mail",
    text: "{name_of(db, user.id)} {deed}, so it still counts as in the mail.",
  })
}

export mutation agree(
  user: User,
  edit db: State,
  edit tx: Tx,
  board_id: Text,
  seen: Seen<Question>,
) {
  board = access.any_board(db, board_id)
  shipment = access.parcel_to_answer_for(user, board)
  seen.check_unchanged(question_about(db, shipment) else never)
  Shipment { sender_id, loan, .. } = shipment

  // No call saves such a parcel, but the rules' proofs start from any rows at all. To them, giving
  // it to its sender would be a receipt by someone else, so this rules it out.
  if sender_id == loan.borrower_id { panic("nobody is in line for a board that they hold") }

  // Someone who can't sign in could never report the board received.
  loan_ends = is_disabled(tx.members, loan.borrower_id)
  stay = Stay.idle(sender_id, db.region_of(sender_id), db.today_at_home(sender_id, tx.now))
  db.boards.put(board_id, board.taken_back(stay, if loan_ends { none } else { some(loan) }))
  announce_agreeing(edit db, edit tx, board_id, board, seen.value, loan_ends)
  missing.announce_if_found(edit db, edit tx, board_id, board)
}

fn announce_agreeing(
  edit db: State,
  edit tx: Tx,
  board_id: Str,
  was: Board,
  question: Question,
  loan_ends: Bool,
) {
  Question { sender, recipient, .. } = question
  outcome = if loan_ends { "{recipient}'s loan has ended" } else { "{recipient} is next again" }
  deed = "agreed that it's back with {sender}, so {outcome}"
  logbook.record(edit db, edit tx, board_id, deed)
  notices.tell_each(edit db.outbox, edit tx, was.party_ids(), Email {
    board_id,
    subject: "{was.listing.name} is back with its sender",
    text: "{name_of(db, tx.user_id)} {deed}.",
  })
}
