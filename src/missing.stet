// A board that nobody can find. Unlike one that's retired, it keeps its line.
import calls { Seen }
import server/backend { Staff, Tx }
import ./access
import ./account { name_of }
import ./board { Board }
import ./loan { Remark }
import ./logbook
import ./notices { Email }
import ./state { State }

// Who has a board, or whom it's on its way to. If that has changed, it has just turned up.
pub data Whereabouts { person: Text, is_in_mail: Bool }

export mutation mark_missing(
  _: Staff,
  edit db: State,
  edit tx: Tx,
  board_id: Text,
  seen: Seen<Whereabouts>,
  remark: Remark,
) {
  board = access.any_board(db, board_id)
  access.check_not_retired(board)
  if board.is_missing { fail calls.invalid("It has already been marked missing.") }
  seen.check_unchanged(Whereabouts {
    person: name_of(db, board.reporter_id()),
    is_in_mail: board.custody is :shipped(_),
  })

  db.boards.put(board_id, Board { ..board, is_missing: true })
  logbook.record(edit db, edit tx, board_id, "marked it missing", remark)
  notices.tell_each(edit db.outbox, edit tx, everyone_concerned(board), Email {
    board_id,
    subject: "{board.listing.name} is missing",
    text: "{name_of(db, tx.user_id)} has marked it missing. Everyone in line keeps their place.",
  })
}

export mutation mark_found(_: Staff, edit db: State, edit tx: Tx, board_id: Text) {
  board = access.any_board(db, board_id)
  db.boards.put(board_id, Board { ..board, is_missing: false })
  announce_if_found(edit db, edit tx, board_id, board)
}

// Call this whenever a board changes hands, with the board as it was before.
pub fn announce_if_found(edit db: State, edit tx: Tx, board_id: Str, was: Board) {
  if not was.is_missing { return }
  logbook.record(edit db, edit tx, board_id, "marked it found")
  notices.tell_each(edit db.outbox, edit tx, everyone_concerned(was), Email {
    board_id,
    subject: "{was.listing.name} has been found",
    text: "It has been found.",
  })
}

fn everyone_concerned(board: Board) -> List<Text> {
  board.party_ids() + board.line.map(loan => loan.borrower_id)
}
