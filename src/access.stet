// Who may see and do what. Queries and mutations ask these functions, and don't test the user
// themselves.
import server/backend { User }
import server/private_rows
import ./state { State }

pub fn own_address(db: State, user: User) -> Text? {
  stored = try db.addresses.get(user.id)
  stored.read(private_rows.read_as(user.id))?.lines
}
