// Who may see and do what. Queries and mutations ask these functions, and don't test the user
// themselves.
import calls
import server/backend { User }
import server/private_rows
import ./board { Board }
import ./state { State }

// Every member may see every board.
pub fn any_board(db: State, id: Str) -> Board {
  db.boards.get(id) else fail calls.not_found("There's no such board.")
}

// That's years of loans. It bounds the work of a quote, which plans the whole line for each place.
const max_line_size = 100

// Returns why the user may not get in line for a board, or none if they may.
pub fn borrowing_refusal(db: State, user: User, board: Board) -> Text? {
  if board.is_retired { return "This board has been retired." }
  if not db.homes.has(user.id) { return "Add your address to your account first." }
  if board.reporter_id() == user.id {
    return "It's with you, or on its way. You can ask again once you've mailed it on."
  }

  if board.line.any(loan => loan.borrower_id == user.id) {
    return "You're already in line for this board."
  }

  if board.line.size >= max_line_size { return "The line for this board is full." }
  none
}

pub fn own_address(db: State, user: User) -> Text? {
  stored = try db.addresses.get(user.id)
  stored.read(private_rows.read_as(user.id))?.lines
}
