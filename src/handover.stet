// What borrowers report as a board passes from one to the next.
import calls { Edit, Seen }
import server/backend { Tx, User }
import server/private_rows
import ./access
import ./account { name_of }
import ./board { Board, Revision }
import ./board_rules { has_one_loan_each }
import ./loan { Remark }
import ./logbook
import ./missing
import ./notices { Email }
import ./reminders
import ./state { State }

// What to write on a parcel.
pub data Label { loan_id: Text, person: Text, address: Text }

pub fn label_for(db: State, user: User, board: Board, now: Moment) -> Label? {
  (loan, address) = try access.addressee(db, user, board, now)
  Label { loan_id: loan.id, person: name_of(db, loan.borrower_id), address }
}

// The holder gives up the rest of their days, so that the board can move on.
export mutation finish(
  user: User,
  edit db: State,
  edit tx: Tx,
  board_id: Text,
  seen: Seen<Revision>,
) {
  claim never uses private_rows.read_as

  board = access.any_board(db, board_id)
  stay = access.stay_to_change(user, board, seen)
  today = db.today_for(board, tx.now)
  if stay.last_day < today { fail calls.invalid("Your days with it are already over.") }

  finished = Board { ..board, custody: :held(stay.finished(today)) }
  db.boards.put(board_id, db.with_days_given_back(board, finished, tx.now))
  logbook.record(edit db, edit tx, board_id, "finished with it")
}

export mutation mark_sent(
  user: User,
  edit db: State,
  edit tx: Tx,
  board_id: Text,
  seen: Seen<Label>,
  tracking: Remark,
) {
  var board = access.any_board(db, board_id)
  stay = access.own_stay(user, board)
  if board.line.is_empty() {
    fail calls.invalid("Nobody is in line now, so please keep the board.")
  }

  label = label_for(db, user, board, tx.now) else fail calls.invalid(
    "It isn't due in the mail yet. To send it early, first say that you're done."
  )
  seen.check_unchanged(label)

  (was, today) = (copy board, db.today_for(board, tx.now))
  board.send(stay, today, db.shipping(), tracking)
  prove if has_one_loan_each(was) { has_one_loan_each(board) }
  db.boards.put(board_id, board)
  logbook.record(edit db, edit tx, board_id, "mailed it to {label.person}")
  missing.announce_if_found(edit db, edit tx, board_id, was)
  notices.tell(edit db.outbox, edit tx, board.reporter_id(), Email {
    board_id,
    subject: "{board.listing.name} is on its way",
    text: "{name_of(db, user.id)} has mailed it. Please mark it received when it arrives.",
  })

  reminders.warn_recipient(edit db, edit tx, board_id, board, today)
}

export mutation set_tracking(
  user: User,
  edit db: State,
  board_id: Text,
  change: Edit<Remark>,
) -> Remark {
  claim never uses private_rows.read_as

  board = access.any_board(db, board_id)
  var shipment = access.own_outgoing(user, board)
  shipment.tracking = change.over(shipment.tracking)
  db.boards.put(board_id, Board { ..board, custody: :shipped(shipment) })
  shipment.tracking
}

export mutation mark_received(
  user: User,
  edit db: State,
  edit tx: Tx,
  board_id: Text,
  condition: Remark,
) {
  claim never uses private_rows.read_as

  board = access.any_board(db, board_id)
  shipment = access.own_incoming(user, board)
  today = db.today_for(board, tx.now)
  stay = shipment.arrive(today, db.region_of(user.id))
  db.boards.put(board_id, Board { ..board, custody: :held(stay), is_missing: false })
  logbook.record(edit db, edit tx, board_id, "received it", condition)
  missing.announce_if_found(edit db, edit tx, board_id, board)
  notices.tell(edit db.outbox, edit tx, shipment.sender_id, Email {
    board_id,
    subject: "{board.listing.name} has arrived",
    text: "{name_of(db, user.id)} has received it. Thank you for sending it on.",
  })

  reminders.warn_recipient(edit db, edit tx, board_id, board, today)
}
