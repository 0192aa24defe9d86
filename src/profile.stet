// A member's own details, which they need before they can hold a board.
import calls { Edit }
import tzdata
import server/backend { User }
import server/private_rows { Private }
import ./access
import ./account
import ./state { Address, AddressLines, Home, State, UserName }

pub data Profile { name: UserName, region_id: Text, time_zone: Text, address: AddressLines }

export query mine(user: User, db: State) -> Profile? { saved_profile(db, user) }

fn saved_profile(db: State, user: User) -> Profile? {
  Home { region_id, time_zone } = try db.homes.get(user.id)
  address = try access.own_address(db, user)
  Profile { name: account.name_of(db, user.id), region_id, time_zone, address }
}

export query time_zones(_user: User) -> List<Text> { tzdata.names() }

export mutation save(user: User, edit db: State, change: Edit<Profile?>) -> Profile? {
  profile = change.over(saved_profile(db, user)) else fail calls.invalid("Fill in your details.")
  Profile { name, region_id, time_zone, address } = profile
  if not db.regions.has(region_id) { fail calls.invalid("Choose a region.", field: "region_id") }
  if tzdata.load(time_zone) is none {
    fail calls.invalid("Choose a time zone.", field: "time_zone")
  }

  db.names.put(user.id, name)
  db.homes.put(user.id, Home { region_id, time_zone })
  db.addresses.put(user.id, Private(user.id, Address { lines: address }))
  profile
}
