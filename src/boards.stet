// The collective's boards, which stewards list and every member can follow.
import calls { Edit, Seen }
import unicode
import server/backend { Now, Staff, Tx, User }
import server/http
import ./access
import ./account { name_of }
import ./amendments
import ./board { Board, Listing, Stay }
import ./itinerary { Itinerary, itinerary_of }
import ./logbook
import ./state { State, database, holdup_of }

// Retired boards come last.
export query list(request: http.Request, user: User, now: Now) -> List<Itinerary> {
  accounts = database.members()
  database.read(request, db => {
    all = db.boards.all().map(row => itinerary_of(db, accounts, user, row.key(), row.value(), now))
    all.sorted_by(it => it.status is :retired)
  })
}

export query one(request: http.Request, user: User, now: Now, id: Text) -> Itinerary {
  accounts = database.members()
  database.read(request, db => itinerary_of(db, accounts, user, id, access.any_board(db, id), now))
}

// For the desk. `desk.mine` can't say, since privacy.stet needs it to take `db`, and a query that
// does can't read the accounts.
export query held_up_ids(request: http.Request, _user: User) -> List<Text> {
  accounts = database.members()
  database.read(request, db => {
    db.boards.all().to_list().filter_map(((id, board)) => holdup_of(board, accounts).map(_ => id))
  })
}

pub data Keeper { key id: Text, name: Text, email: Text, region: Text }

// The people who could have a new board to begin with. Two of them may have the same name.
export query keepers(_: Staff) -> List<Keeper> {
  db = database.state()
  database.members().list().items.filter(member => not member.disabled).filter_map(member => {
    home = try db.homes.get(member.id)
    some(Keeper {
      id: member.id,
      name: name_of(db, member.id),
      email: member.name,
      region: db.region_name(home.region_id),
    })
  })
}

export mutation add(
  _: Staff,
  edit db: State,
  edit tx: Tx,
  listing: Listing,
  holder_id: Text,
) -> Text {
  id = tx.new_id()
  check_name_is_free(db, id, listing.name)
  home = db.homes.get(holder_id)
    else fail calls.invalid("Choose someone who has saved their address.", field: "holder_id")
  if tx.members.get(holder_id)?.disabled != false {
    fail calls.invalid("Their account has been disabled.", field: "holder_id")
  }

  stay = Stay.idle(holder_id, home.region_id, db.today_at_home(holder_id, tx.now))
  db.boards.insert(id, Board { listing, custody: :held(stay) })
  logbook.record(edit db, edit tx, id, "listed it as held by {name_of(db, holder_id)}")
  id
}

export mutation update(_: Staff, edit db: State, id: Text, change: Edit<Listing>) -> Listing {
  saved = access.any_board(db, id)
  listing = change.over(saved.listing)
  check_name_is_free(db, id, listing.name)
  db.boards.put(id, Board { ..saved, listing })
  listing
}

// For a board that's lost, broken or superseded. It stays where it is, and its line is canceled.
export mutation retire(
  _: Staff,
  edit db: State,
  edit tx: Tx,
  id: Text,
  loan_ids: Seen<List<Text>>,
) {
  saved = access.any_board(db, id)
  if saved.is_retired { return }
  loan_ids.check_unchanged(saved.line.map(loan => loan.id))
  for loan in saved.line {
    amendments.announce_canceling(edit db, edit tx, id, saved, loan)
  }

  db.boards.put(id, Board {
    ..saved.without_question(),
    line: [],
    is_retired: true,
    is_missing: false,
  })

  logbook.record(edit db, edit tx, id, "retired it")
}

export mutation restore(_: Staff, edit db: State, edit tx: Tx, id: Text) {
  var board = access.any_board(db, id)
  if not board.is_retired { return }

  // Its recipient may have moved while it was lost.
  if edit board.custody is :shipped(shipment) {
    shipment.loan.region_id = db.region_of(shipment.loan.borrower_id)
  }

  db.boards.put(id, Board { ..board, is_retired: false })
  logbook.record(edit db, edit tx, id, "brought it back")
}

fn check_name_is_free(db: State, id: Str, name: Str) {
  for row in db.boards.all() {
    if row.key() != id and unicode.name_key(row.value().listing.name) == unicode.name_key(name) {
      fail calls.invalid("Another board has that name. Add its serial number.", field: "name")
    }
  }
}
