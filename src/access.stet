// Who may see and do what. Queries and mutations ask these functions, and don't test the user
// themselves.
import calls
import server/backend { User }
import server/private_rows
import ./board { Board }
import ./state { State }

// Every member may see every board.
pub fn any_board(db: State, id: Str) -> Board {
  db.boards.get(id) else fail calls.not_found("There's no such board.")
}

pub fn own_address(db: State, user: User) -> Text? {
  stored = try db.addresses.get(user.id)
  stored.read(private_rows.read_as(user.id))?.lines
}
