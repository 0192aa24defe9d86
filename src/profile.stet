// A member's own details, which they need before they can hold a board.
import calls { Edit }
import tzdata
import server/backend { User }
import server/private_rows { Private }
import server/store
import ./access
import ./account
import ./board { Board, Stay }
import ./state { Address, AddressLines, Home, State, UserName }

pub data Profile { name: UserName, region_id: Text, time_zone: Text, address: AddressLines }

export query mine(user: User, db: State) -> Profile? { saved_profile(db, user) }

fn saved_profile(db: State, user: User) -> Profile? {
  Home { region_id, time_zone } = try db.homes.get(user.id)
  address = try access.own_address(db, user)
  Profile { name: account.name_of(db, user.id), region_id, time_zone, address }
}

export query time_zones(_user: User) -> List<Text> {
  claim never uses private_rows.read_as

  tzdata.names()
}

export mutation save(user: User, edit db: State, change: Edit<Profile?>) -> Profile? {
  profile = change.over(saved_profile(db, user)) else fail calls.invalid("Fill in your details.")
  Profile { name, region_id, time_zone, address } = profile
  if not db.regions.has(region_id) { fail calls.invalid("Choose a region.", field: "region_id") }
  if tzdata.load(time_zone) is none {
    fail calls.invalid("Choose a time zone.", field: "time_zone")
  }

  if db.homes.get(user.id)?.region_id != region_id { move_boards(edit db.boards, user, region_id) }
  db.names.put(user.id, name)
  db.homes.put(user.id, Home { region_id, time_zone })
  db.addresses.put(user.id, Private(user.id, Address { lines: address }))
  profile
}

// The boards that a member holds move with them. A loan that's still to come was placed for their
// old region, so it stops the move.
fn move_boards(edit boards: store.Table<Text, Board>, user: User, region_id: Str) {
  claim if succeeds {
    every id: Text {
      has_moved((old boards).row(id), boards.row(id), user.id, region_id)
    }
  }

  for id in boards.all().keys() {
    board = boards.get(id) else never
    if board.is_coming_to(user.id) {
      reason =
        "{board.listing.name} is coming to your old region. Cancel that loan or receive it first."
      fail calls.invalid(reason, field: "region_id")
    }

    if board.custody is :held(stay) and stay.holder_id == user.id {
      boards.put(id, Board { ..board, custody: :held(Stay { ..stay, region_id }) })
    }
  }
}

// What a move does to one board.
spec fn has_moved(old_board: Board?, new_board: Board?, user_id: Str, region_id: Str) -> Bool {
  was = old_board else return new_board is none
  now = new_board else return false
  not was.is_coming_to(user_id) and match was.custody {
    :held(stay) if stay.holder_id == user_id =>
      identical(now, Board { ..was, custody: :held(Stay { ..stay, region_id }) })
    else => identical(now, was)
  }
}
